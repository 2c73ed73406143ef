// What the heading of a table's column says.

// "Track ID (px)" has the name "track_id", and "px" in brackets. Both are in lower case.
pub type Heading {
  pub readonly written: Text,
  name: Text,
  bracketed: Text?,
  has_square_brackets: Bool,
}

pub fn Heading.new(written: Str) -> Heading {
  lower = written.lower_ascii().replace("]", ")")
  rounded = lower.replace("[", "(")
  (words, rest) = rounded.cut('(')
  Heading {
    written,
    name: words.trim().replace(" ", "_"),
    bracketed: rest.map(it => Text(it.cut(')').0)),
    has_square_brackets: lower[words.size..].starts_with("["),
  }
}

// A unit in round brackets is passed over, so "X (px)" is named x. "X [px]" isn't.
pub fn Heading.is_named(self, name: Str) -> Bool { @name == name and not @has_square_brackets }

// The unit of a heading such as "Time (ms)", "Time [ms]", "time_ms" or "Time ms". It's seconds if
// none is given, and none if the heading isn't a time's.
fn Heading.time_unit(self) -> Text? {
  words = spaced(@name)
  (first, rest) = words.cut(' ')
  if first is not "time" | "seconds" | "t" { return none }
  last = (rest else "s").trim()
  unit = @bracketed else return last
  if last == "s" { spaced(unit) } else { none }
}

fn spaced(words: Str) -> Text { words.replace("_", " ").trim() }

pub fn Heading.is_time(self) -> Bool { @time_unit() is not none }

// This takes in a heading such as "timestamp", whose unit isn't guessed.
pub fn Heading.seems_timed(self) -> Bool { @is_time() or @written.lower_ascii().contains("time") }

// The seconds in a time's unit, if that's known.
pub fn Heading.seconds_each(self) -> F64? {
  match try @time_unit() {
    "ms" | "msec" | "millisecond" | "milliseconds" => 0.001
    "s" | "sec" | "secs" | "second" | "seconds" => 1.0
    "min" | "mins" | "minute" | "minutes" => 60.0
    "h" | "hr" | "hour" | "hours" => 3600.0
    else => none
  }
}
