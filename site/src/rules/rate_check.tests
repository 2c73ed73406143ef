import ./helpers { complaint, points_in }
import ./reading { read }
import ./thousandths { to_float }

fn is_mistimed(text: Str, rate: FrameRate) -> Bool {
  _ = read(text, rate, 1) catch e {
    expect e.message.ends_with(mistimed.message)
    return true
  }

  false
}

test "a minute at 30 frames a second isn't read at 25" {
  rows = List.filled_by(1801, frame => "{frame},{(F64(frame) / 30.0).to_fixed(3)},a,0,0")
  text = "frame,time,id,x,y\n{rows.join("\n")}"
  expect is_mistimed(text, 25)
  recording = read(text, 30, 1).recording
  expect recording.seconds(recording.last_frame()) == 60.0
}

test "four hours of video may drift by 0.014 s at 29.97 frames a second" {
  rows = List.filled_by(14_400, i => "{30 * i},{(F64(i) * 1.001).to_fixed(4)},a,0,0")
  expect not is_mistimed("frame,time,id,x,y\n{rows.join("\n")}", 29.97)
}

test "beside frames, a time that isn't a number is ignored, and the others aren't" {
  text = "frame,time,id,x,y\n0,06:00:00,a,0,0\n1,1799000000.5,a,0,0\n2,NaN,a,0,0\n3,,a,0,0"
  expect not is_mistimed(text, 1) and not is_mistimed("{text}\n4,1799000003.5,a,0,0", 1)
  expect is_mistimed("{text}\n4,1799000003.6,a,0,0", 1) and is_mistimed("{text}\n4,1e300,a,0,0", 1)
}

type Slip = Int where -9 <= it <= 9  // In milliseconds.

// Each row is in its own fragment, and its time is within a few milliseconds of its frame's.
test "a table opens just if the rate changes no time between two rows by over the allowance" (
  drawn: List<(u8, Slip)>,
  rate: FrameRate,
  has_frames: Bool,
) {
  if drawn.is_empty() { return }
  times = drawn.map(((frame, slip)) => max(0, 1_000_000 * Int(frame) / rate.units + slip))
  rows = List.filled_by(drawn.size, i => "{drawn[i].0},{F64(times[i]) / 1000.0},{i},0,0")
  text = "{if has_frames { "frame" } else { "note" }},time,id,x,y\n{rows.join("\n")}"

  // The times are in milliseconds, and the rate is in thousandths.
  frames = if has_frames {
    drawn.map(row => Int(row.0))
  } else {
    times.map(time => (F64(time) / 1000.0 * to_float(rate)).round().to_int_clamped())
  }

  var is_allowed = true
  for i in 0..times.size {
    for j in 0..i {
      written = times[i] - times[j]
      change = (1_000_000 * (frames[i] - frames[j]) - written * rate.units).abs()
      if 1000 * change > (11_000 + written.abs()) * rate.units { is_allowed = false }
    }
  }

  expect is_mistimed(text, rate) == not is_allowed
}

test "the allowance is 0.011 s and 0.1%, either way, between any two rows, and no more" {
  for (frame, time, is_allowed) in [
    (1012, "1", true), (1012, "0.999999", false), (988, "1", true), (988, "1.000001", false),
    (100_111, "100", true), (100_112, "100", false), (11, "0", true), (12, "0", false),
  ] {
    // A row that's far off has a wide allowance, which mustn't excuse these two.
    rows = ["9000000,9000,z,0,0", "{frame},{time},b,0,0", "0,0,a,0,0"]
    expect is_mistimed("frame,time,id,x,y\n{rows.join("\n")}", 1000) == not is_allowed
  }
}

test "beside frames, times in milliseconds, minutes or hours have to fit the rate too" {
  for (unit, six_minutes) in [("s", "360"), ("ms", "360000"), ("Min", "6"), ("hours", "0.1")] {
    text = "frame,Time ({unit}),id,x,y\n0,0,a,0,0\n10800,{six_minutes},a,0,0"
    expect is_mistimed(text, 25) and not is_mistimed(text, 30)
  }

  expect not is_mistimed("frame,Time (ticks),id,x,y\n0,0,a,0,0\n1,7,a,0,0", 25)
}

table Unit | word: Str | each_hour: Int {
  seconds  | "Sec"     | 3600
  milli    | "ms"      | 3_600_000
  minutes  | "minutes" | 60
  hours    | "h"       | 1
}

table Spelling | before: Str | after: Str {
  round        | " ("        | ")"
  square       | " ["        | "]"
  tight        | "["         | "]"
  underscore   | "_"         | ""
  space        | " "         | ""
}

table TimeWord | word: Str {
  lower        | "time"
  upper        | "TIME"
  short        | "t"
}

// A column beside the frames. Only the first kind has times that can check a rate.
type Beside =
  | timed(TimeWord, Spelling, Unit)
  | ticks(Spelling)
  | time_of_day(TimeWord)
  | first_row_only(Spelling)
  | timestamp
  | time_spent
  | note

// The column's heading, and its cells in two rows that are an hour apart.
fn Beside.cells(self) -> (Text, Text, Text) {
  match self {
    :timed(name, way, unit) =>
      ("{name.word}{way.before}{unit.word}{way.after}", "0", "{unit.each_hour}")
    :ticks(way) => ("Time{way.before}ticks{way.after}", "0", "7")
    :time_of_day(name) => (name.word, "06:00", "07:00")
    :first_row_only(way) => ("time{way.before}s{way.after}", "0", "")
    :timestamp => ("Unix Timestamp", "0", "7")
    :time_spent => ("time spent (s)", "0", "7")
    :note => ("note_ms", "0", "7")
  }
}

test "a wrong rate is refused, or else she's told of every column of times that couldn't check it" (
  beside: List<Beside>,
) {
  columns = beside.map(column => column.cells())
  text = [
    "frame,id,x,y{columns.map(it => ",{it.0}").join("")}",
    "0,a,0,0{columns.map(it => ",{it.1}").join("")}",
    "3600,a,0,0{columns.map(it => ",{it.2}").join("")}",
  ].join("\n")
  can_check = beside.any(column => column is :timed(_, _, _))
  expect is_mistimed(text, 25) == can_check
  untold = beside.filter(column => not can_check and column != :note)
  expect read(text, 1, 1).unchecked == untold.map(column => column.cells().0)
}

test "with no frames, a unit means the same however it's written" (
  name: TimeWord,
  way: Spelling,
  unit: Unit,
) {
  (heading, _, hour) = Beside.timed(name, way, unit).cells()
  text = "{heading},id,x,y\n{hour},a,0,0"
  if unit == :seconds {
    expect points_in(text) == ["36000 a 0 0"]
  } else {
    expect complaint(text).ends_with("“{heading}” has another unit.")
  }
}
