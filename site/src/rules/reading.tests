import ./helpers { complaint, points_in }
import ./herd { Herd }

expect points_in("frame,id,x,y\n1,a,1.5,-2\n0,b,0.0014,3\n") == ["0 b 1 3000", "1 a 1500 -2000"]
expect points_in("Y (m),Track ID,note,X (m),Frame\r\n2,7,ok,1,3.0") == ["3 7 1000 2000"]
expect points_in("0,a,1,2\n1,a,3,4") == ["0 a 1000 2000", "1 a 3000 4000"]
expect points_in("time\tid\tx\ty\n0.3\ta\t1\t2") == ["3 a 1000 2000"]
expect points_in("time;id;x;y\n0,5;a;1,25;2") == ["5 a 1250 2000"]
expect points_in("\u{feff}frame, id, x, y\n\n,,,\n 2, a, 50, 25", scale: 100) == ["2 a 500 250"]
expect points_in("frame,id,x,y\n0,a,712345.678,9876543.21") == ["0 a 712345678 9876543210"]

test "rows with no position are counted, and aren't points" {
  reading = read("frame,id,x,y\n0,a,1,1\n1,a,NaN,NaN\n2,a,,\n3,a,2,2", 10, 1)
  expect reading.recording.points.size == 2 and reading.blank_rows == 2
}

test "a mistake is reported with its line" {
  expect complaint("frame,id,x,y\n0,a,1,1\n\n1,a,east,1") == "Line 4: “east” isn't a number."
  expect complaint("frame,id,x,y\n0,a,1,") == "Line 2: “” isn't a number."
  expect complaint("frame,id,x,y\n0,a,1,5,2,5")
    == "Line 2: it has 6 cells, and the first line has 4."
  expect complaint("frame,id,x,y\n0,\"a,1,1") == "Line 2: a quote isn't closed."
  expect complaint("frame,id,x,y\n0,a,1e99,1").starts_with("Line 2: a position can't be")
  expect complaint("frame,id,x,y\n0.5,a,1,1").starts_with("Line 2: a frame has to be")
  expect complaint("frame,id,x,y\n-1,a,1,1").starts_with("Line 2: a frame has to be")
  expect complaint("time,id,x,y\n1799000000,a,1,1").starts_with("Line 2: a time has to be")
  expect complaint("time,id,x,y\n0,a,1,1\n0.04,a,1,1").starts_with("Line 3: two of one fragment's")
}

test "a table needs its columns, and a position" {
  expect complaint("frame,x,y\n0,1,1")
    == "The first line has to name a column id, as in frame,id,x,y."
  expect complaint("0,a,1,1,1").starts_with("Add a first line")
  expect complaint("") == no_positions.message and complaint("frame,id,x,y") == no_positions.message
}

test "too many fragments are refused" {
  rows = List.filled_by(5001, i => "{i},f{i},0,0")
  expect complaint(rows[..5000].join("\n")) == "none"
  expect complaint(rows.join("\n")) == "There are 5,001 fragments, and the page can take 5,000."
}

test "the point after the 200,000th is refused, and not dropped" {
  rows = List.filled_by(200_001, i => "{i},a,0,0")
  expect complaint(rows.join("\n")) == "Line 200001: the page can't take more than 200,000 points."
}

type Few = Int where 0 <= it <= 3

test "every row becomes a point, even one that's repeated" (rows: List<(Few, Few, i32, i32)>) {
  if rows.is_empty() { return }
  expected = rows.map(((frame, id, x, y)) => Point { frame, x, y, fragment: "a".repeat(id) })
  text = expected.map(it => "{it.frame},{it.fragment},{it.x},{it.y}").join("\n")
  reading = read("frame,id,x,y\n{text}", 10, 1000)
  expect reading.recording.points == expected.sorted_by(point => point.frame)
  expect reading.fragments == Set.of(Herd(Frozen.of(reading.recording)).tracks).size
}

test "any text is read or refused" (text: Text) { _ = complaint(text) }

test "a time in milliseconds isn't taken for seconds" {
  expect complaint("Time (ms),id,x,y\n0,a,0,0\n100,a,0,0")
    == "Times have to be in seconds, and the column “Time (ms)” has another unit."
}

test "a table that numbers both its spots and its tracks is read by track" {
  expect points_in("ID,TRACK_ID,POSITION_X,POSITION_Y,FRAME\n100,7,0,0,0\n101,7,1,0,1")
    == ["0 7 0 0", "1 7 1000 0"]
}

test "under any headings, in any order, a point has its true time and track, or is refused" {
  units = [("", 1), (" (s)", 1), ("(Sec)", 1), (" (seconds)", 1), (" (min)", 60), (" (h)", 3600)]
  for (unit, seconds) in units {
    for track in ["Track", "Track ID", "tracklet"] {
      columns = [("Time{unit}", "2"), (Text(track), "7"), ("ID", "100"), ("x", "1"), ("y", "3")]
      for first in 0..columns.size {
        turned = columns[first..].list() + columns[..first].list()
        text = "{turned.map(it => it.0).join(",")}\n{turned.map(it => it.1).join(",")}"
        if seconds != 1 and complaint(text) != "none" { continue }
        expect points_in(text) == ["{20 * seconds} 7 1000 3000"]
      }
    }
  }
}

test "points whose id is NA aren't taken for one animal" {
  expect read("frame,id,x,y\n0,NA,0,0\n1,NA,30,0\n200,NA,0,1", 10, 1).fragments == 3
}

test "a table means the same, however it spells a missing value" (rows: List<(Few, Few?, Few?)>) {
  readings = ["", "NA", "NaN", "null"].map(missing => {
    lines = rows.map(((frame, id, place)) => {
      cells = [id, place, place].map(cell => cell.map(it => "{it}") else Text(missing))
      "{frame},{cells.join(",")}"
    })

    read("frame,id,x,y\n0,a,0,0\n{lines.join("\n")}", 10, 1)
  })

  expect readings.all(reading => reading == readings[0])
}

fn is_mistimed(text: Str, rate: FrameRate) -> Bool {
  _ = read(text, rate, 1) catch e {
    expect e.message.ends_with(mistimed.message)
    return true
  }

  false
}

test "a minute at 30 frames a second isn't read at 25" {
  rows = List.filled_by(1801, frame => "{frame},{(F64(frame) / 30.0).to_fixed(3)},a,0,0")
  text = "frame,time,id,x,y\n{rows.join("\n")}"
  expect is_mistimed(text, 25)
  recording = read(text, 30, 1).recording
  expect recording.seconds(recording.last_frame()) == 60.0
}

test "four hours of video may drift by 0.014 s at 29.97 frames a second" {
  rows = List.filled_by(14_400, i => "{30 * i},{(F64(i) * 1.001).to_fixed(4)},a,0,0")
  expect not is_mistimed("frame,time,id,x,y\n{rows.join("\n")}", 29.97)
}

test "beside frames, a time that isn't a number is ignored, and the others aren't" {
  text = "frame,time,id,x,y\n0,06:00:00,a,0,0\n1,1799000000.5,a,0,0\n2,NaN,a,0,0\n3,,a,0,0"
  expect not is_mistimed(text, 1) and not is_mistimed("{text}\n4,1799000003.5,a,0,0", 1)
  expect is_mistimed("{text}\n4,1799000003.6,a,0,0", 1) and is_mistimed("{text}\n4,1e300,a,0,0", 1)
}

type Jitter = Int where -9 <= it <= 9

// Each row is in its own fragment, and its time is within a few milliseconds of its frame's.
test "a table opens just if the rate changes no time between two rows by over the allowance" (
  drawn: List<(u8, Jitter)>,
  rate: FrameRate,
  has_frames: Bool,
) {
  if drawn.is_empty() { return }
  times = drawn.map(((frame, jitter)) => max(0, 1_000_000 * Int(frame) / rate.units + jitter))
  rows = List.filled_by(drawn.size, i => "{drawn[i].0},{F64(times[i]) / 1000.0},{i},0,0")
  text = "{if has_frames { "frame" } else { "note" }},time,id,x,y\n{rows.join("\n")}"

  // The times are in milliseconds, and the rate is in thousandths.
  frames = if has_frames {
    drawn.map(row => Int(row.0))
  } else {
    times.map(time => (F64(time) / 1000.0 * to_float(rate)).round().to_int_clamped())
  }

  var is_allowed = true
  for i in 0..times.size {
    for j in 0..i {
      written = times[i] - times[j]
      change = (1_000_000 * (frames[i] - frames[j]) - written * rate.units).abs()
      if 1000 * change > (11_000 + written.abs()) * rate.units { is_allowed = false }
    }
  }

  expect is_mistimed(text, rate) == not is_allowed
}

test "the allowance is 0.011 s and 0.1%, either way, between any two rows, and no more" {
  for (frame, time, is_allowed) in [
    (1012, "1", true), (1012, "0.999999", false), (988, "1", true), (988, "1.000001", false),
    (100_111, "100", true), (100_112, "100", false), (11, "0", true), (12, "0", false),
  ] {
    // A row that's far off has a wide allowance, which mustn't excuse these two.
    rows = ["9000000,9000,z,0,0", "{frame},{time},b,0,0", "0,0,a,0,0"]
    expect is_mistimed("frame,time,id,x,y\n{rows.join("\n")}", 1000) == not is_allowed
  }
}

expect points_in("time,id,x,y\n0,a,0,0\n0.033,a,0,0\n0.067,a,0,0", rate: 30)
  == ["0 a 0 0", "1 a 0 0", "2 a 0 0"]

// A table of one row has no time between rows to change, so it's read at any rate.
test "a time goes to its nearest frame" (milliseconds: u16, rate: FrameRate) {
  frame = read("time,id,x,y\n{F64(milliseconds) / 1000.0},a,0,0", rate, 1).recording.first_frame()
  expect (1_000_000 * frame - Int(milliseconds) * rate.units).abs() <= 500_000
}

test "beside frames, times in milliseconds, minutes or hours have to fit the rate too" {
  for (unit, six_minutes) in [("s", "360"), ("ms", "360000"), ("Min", "6"), ("hours", "0.1")] {
    text = "frame,Time ({unit}),id,x,y\n0,0,a,0,0\n10800,{six_minutes},a,0,0"
    expect is_mistimed(text, 25) and not is_mistimed(text, 30)
  }

  expect not is_mistimed("frame,Time (ticks),id,x,y\n0,0,a,0,0\n1,7,a,0,0", 25)
}

test "with no frames, a time is read only if it's in seconds, however its unit is written" {
  expect points_in("Time [s],id,x,y\n2,a,0,0") == ["20 a 0 0"]
  expect complaint("time_ms,id,x,y\n2000,a,0,0")
    == "Times have to be in seconds, and the column “time_ms” has another unit."
  for other in ["time_ms", "Time [s]"] {
    expect points_in("{other},time,id,x,y\n7000,2,a,0,0") == ["20 a 0 0"]
  }
}

table Unit | word: Str | each_hour: Int {
  seconds  | "Sec"     | 3600
  milli    | "ms"      | 3_600_000
  minutes  | "minutes" | 60
  hours    | "h"       | 1
}

table Spelling | before: Str | after: Str {
  round        | " ("        | ")"
  square       | " ["        | "]"
  tight        | "["         | "]"
  underscore   | "_"         | ""
  space        | " "         | ""
}

table TimeWord | word: Str {
  lower        | "time"
  upper        | "TIME"
  short        | "t"
}

// A column beside the frames. Only the first kind has times that can check a rate.
type Beside =
  | timed(TimeWord, Spelling, Unit)
  | ticks(Spelling)
  | time_of_day(TimeWord)
  | first_row_only(Spelling)
  | timestamp
  | time_spent
  | note

// The column's heading, and its cells in two rows that are an hour apart.
fn Beside.cells(self) -> (Text, Text, Text) {
  match self {
    :timed(name, way, unit) =>
      ("{name.word}{way.before}{unit.word}{way.after}", "0", "{unit.each_hour}")
    :ticks(way) => ("Time{way.before}ticks{way.after}", "0", "7")
    :time_of_day(name) => (name.word, "06:00", "07:00")
    :first_row_only(way) => ("time{way.before}s{way.after}", "0", "")
    :timestamp => ("Unix Timestamp", "0", "7")
    :time_spent => ("time spent (s)", "0", "7")
    :note => ("note_ms", "0", "7")
  }
}

test "a wrong rate is refused, or else she's told of every column of times that couldn't check it" (
  beside: List<Beside>,
) {
  columns = beside.map(column => column.cells())
  text = [
    "frame,id,x,y{columns.map(it => ",{it.0}").join("")}",
    "0,a,0,0{columns.map(it => ",{it.1}").join("")}",
    "3600,a,0,0{columns.map(it => ",{it.2}").join("")}",
  ].join("\n")
  can_check = beside.any(column => column is :timed(_, _, _))
  expect is_mistimed(text, 25) == can_check
  untold = beside.filter(column => not can_check and column != :note)
  expect read(text, 1, 1).unchecked == untold.map(column => column.cells().0)
}

test "with no frames, a unit means the same however it's written" (
  name: TimeWord,
  way: Spelling,
  unit: Unit,
) {
  (heading, _, hour) = Beside.timed(name, way, unit).cells()
  text = "{heading},id,x,y\n{hour},a,0,0"
  if unit == :seconds {
    expect points_in(text) == ["36000 a 0 0"]
  } else {
    expect complaint(text).ends_with("“{heading}” has another unit.")
  }
}

// A row for each note, under a line of headings.
fn noted(notes: [Str], separator: Str = ",", line_end: Str = "\n") -> Text {
  rows = List.filled_by(notes.size, i => ["{i}", "a", "{i}", "0", Text(notes[i])].join(separator))
  "{["frame", "id", "x", "y", "note"].join(separator)}{line_end}{rows.join(line_end)}"
}

test "a quoted cell that runs past its line stops the paste, and doesn't swallow rows" {
  for separator in [",", "\t"] {
    expect complaint(noted(["drinking", "\"", "\"", ""], separator: separator))
      == "Line 3: a quote isn't closed."
  }

  expect complaint(noted(["\"big one", "", "", "horn 12\""])) == "Line 2: a quote isn't closed."
  expect points_in(noted(["", `"left, then ""right"""`, "", ""])).size == 4
}

// `opens` is whether it begins a quoted cell that it doesn't end.
table Note | written: Str | opens: Bool | is_sound: Bool {
  empty    | ""           | false       | true
  words    | "at rest"    | false       | true
  quoted   | `"a, ""b"""` | false       | true
  ditto    | `"`          | true        | false
  opening  | `"big one`   | true        | false
  doubled  | `"a ""b""`   | true        | false
  inches   | `horn 12"`   | false       | false
}

table Separator | written: Str {
  comma         | ","
  tab           | "\t"
  semicolon     | ";"
}

table LineEnd | written: Str {
  unix        | "\n"
  windows     | "\r\n"
  old_mac     | "\r"
}

test "whatever its notes, each line is a point, or the paste stops at the first that isn't a row" (
  notes: List<Note>,
  separator: Separator,
  line_end: LineEnd,
) {
  if notes.is_empty() { return }
  text =
    noted(notes.map(note => note.written), separator: separator.written, line_end: line_end.written)
  match notes.find_where(note => not note.is_sound) {
    none => expect points_in(text) == List.filled_by(notes.size, i => "{i} a {1000 * i} 0")
    some(i) if notes[i].opens => expect complaint(text) == "Line {i + 2}: a quote isn't closed."
    some(i) => expect complaint(text) == "Line {i + 2}: an unquoted cell contains a quote."
  }
}

test "a heading, or a row that looks blank, can't run past its line either" {
  expect complaint("frame,id,x,y,\"\n0,a,0,0,\"\n1,a,1,0,") == "Line 1: a quote isn't closed."
  expect complaint("frame,id,x,y\n\n0,a,0,0\n\n\"\n\"\n1,a,1,0") == "Line 5: a quote isn't closed."
  expect complaint("frame,id,x,y\n\n0,\"a,0,0\n1,\"b\",1,0") == "Line 3: a quote isn't closed."
}
