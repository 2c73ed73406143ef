import ./helpers { complaint, points_in }
import ./herd { Herd }

expect points_in("frame,id,x,y\n1,a,1.5,-2\n0,b,0.0014,3\n") == ["0 b 1 3000", "1 a 1500 -2000"]
expect points_in("Y (m),Track ID,note,X (m),Frame\r\n2,7,ok,1,3.0") == ["3 7 1000 2000"]
expect points_in("0,a,1,2\n1,a,3,4") == ["0 a 1000 2000", "1 a 3000 4000"]
expect points_in("time\tid\tx\ty\n0.3\ta\t1\t2") == ["3 a 1000 2000"]
expect points_in("time;id;x;y\n0,5;a;1,25;2") == ["5 a 1250 2000"]
expect points_in("\u{feff}frame, id, x, y\n\n,,,\n 2, a, 50, 25", scale: 100) == ["2 a 500 250"]
expect points_in("frame,id,x,y\n0,a,712345.678,9876543.21") == ["0 a 712345678 9876543210"]

test "rows with no position are counted, and aren't points" {
  reading = read("frame,id,x,y\n0,a,1,1\n1,a,NaN,NaN\n2,a,,\n3,a,2,2", 10, 1)
  expect reading.recording.points.size == 2 and reading.blank_rows == 2
}

test "a mistake is reported with its line" {
  expect complaint("frame,id,x,y\n0,a,1,1\n\n1,a,east,1") == "Line 4: “east” isn't a number."
  expect complaint("frame,id,x,y\n0,a,1,") == "Line 2: “” isn't a number."
  expect complaint("frame,id,x,y\n0,a,1,5,2,5")
    == "Line 2: it has 6 cells, and the first line has 4."
  expect complaint("frame,id,x,y\n0,\"a,1,1") == "Line 2: a quote isn't closed."
  expect complaint("frame,id,x,y\n0,a,1e99,1").starts_with("Line 2: a position can't be")
  expect complaint("frame,id,x,y\n0.5,a,1,1").starts_with("Line 2: a frame has to be")
  expect complaint("frame,id,x,y\n-1,a,1,1").starts_with("Line 2: a frame has to be")
  expect complaint("time,id,x,y\n1799000000,a,1,1").starts_with("Line 2: a time has to be")
  expect complaint("time,id,x,y\n0,a,1,1\n0.04,a,1,1").starts_with("Line 3: two of one fragment's")
}

test "a table needs its columns, and a position" {
  expect complaint("frame,x,y\n0,1,1")
    == "The first line has to name a column id, as in frame,id,x,y."
  expect complaint("0,a,1,1,1").starts_with("Add a first line")
  expect complaint("") == no_positions.message and complaint("frame,id,x,y") == no_positions.message
}

test "too many fragments are refused" {
  rows = List.filled_by(5001, i => "{i},f{i},0,0")
  expect complaint(rows[..5000].join("\n")) == "none"
  expect complaint(rows.join("\n")) == "There are 5,001 fragments, and the page can take 5,000."
}

test "the point after the 200,000th is refused, and not dropped" {
  rows = List.filled_by(200_001, i => "{i},a,0,0")
  expect complaint(rows.join("\n")) == "Line 200001: the page can't take more than 200,000 points."
}

type Few = Int where 0 <= it <= 3

test "every row becomes a point, even one that's repeated" (rows: List<(Few, Few, i32, i32)>) {
  if rows.is_empty() { return }
  expected = rows.map(((frame, id, x, y)) => Point { frame, x, y, fragment: "a".repeat(id) })
  text = expected.map(it => "{it.frame},{it.fragment},{it.x},{it.y}").join("\n")
  reading = read("frame,id,x,y\n{text}", 10, 1000)
  expect reading.recording.points == expected.sorted_by(point => point.frame)
  expect reading.fragments == Set.of(Herd(Frozen.of(reading.recording)).tracks).size
}

test "any text is read or refused" (text: Text) { _ = complaint(text) }

test "points whose id is NA aren't taken for one animal" {
  expect read("frame,id,x,y\n0,NA,0,0\n1,NA,30,0\n200,NA,0,1", 10, 1).fragments == 3
}

test "a table means the same, however it spells a missing value" (rows: List<(Few, Few?, Few?)>) {
  readings = ["", "NA", "NaN", "null"].map(missing => {
    lines = rows.map(((frame, id, place)) => {
      cells = [id, place, place].map(cell => cell.map(it => "{it}") else Text(missing))
      "{frame},{cells.join(",")}"
    })

    read("frame,id,x,y\n0,a,0,0\n{lines.join("\n")}", 10, 1)
  })

  expect readings.all(reading => reading == readings[0])
}

expect points_in("time,id,x,y\n0,a,0,0\n0.033,a,0,0\n0.067,a,0,0", rate: 30)
  == ["0 a 0 0", "1 a 0 0", "2 a 0 0"]

// A table of one row has no time between rows to change, so it's read at any rate.
test "a time goes to its nearest frame" (milliseconds: u16, rate: FrameRate) {
  frame = read("time,id,x,y\n{F64(milliseconds) / 1000.0},a,0,0", rate, 1).recording.first_frame()
  expect (1_000_000 * frame - Int(milliseconds) * rate.units).abs() <= 500_000
}

// A row for each note, under a line of headings.
fn noted(notes: [Str], separator: Str = ",", line_end: Str = "\n") -> Text {
  rows = List.filled_by(notes.size, i => ["{i}", "a", "{i}", "0", Text(notes[i])].join(separator))
  "{["frame", "id", "x", "y", "note"].join(separator)}{line_end}{rows.join(line_end)}"
}

test "a quoted cell that runs past its line stops the paste, and doesn't swallow rows" {
  for separator in [",", "\t"] {
    expect complaint(noted(["drinking", "\"", "\"", ""], separator: separator))
      == "Line 3: a quote isn't closed."
  }

  expect complaint(noted(["\"big one", "", "", "horn 12\""])) == "Line 2: a quote isn't closed."
  expect points_in(noted(["", `"left, then ""right"""`, "", ""])).size == 4
}

// `opens` is whether it begins a quoted cell that it doesn't end.
table Note | written: Str | opens: Bool | is_sound: Bool {
  empty    | ""           | false       | true
  words    | "at rest"    | false       | true
  quoted   | `"a, ""b"""` | false       | true
  ditto    | `"`          | true        | false
  opening  | `"big one`   | true        | false
  doubled  | `"a ""b""`   | true        | false
  inches   | `horn 12"`   | false       | false
}

table Separator | written: Str {
  comma         | ","
  tab           | "\t"
  semicolon     | ";"
}

table LineEnd | written: Str {
  unix        | "\n"
  windows     | "\r\n"
  old_mac     | "\r"
}

test "whatever its notes, each line is a point, or the paste stops at the first that isn't a row" (
  notes: List<Note>,
  separator: Separator,
  line_end: LineEnd,
) {
  if notes.is_empty() { return }
  text =
    noted(notes.map(note => note.written), separator: separator.written, line_end: line_end.written)
  match notes.find_where(note => not note.is_sound) {
    none => expect points_in(text) == List.filled_by(notes.size, i => "{i} a {1000 * i} 0")
    some(i) if notes[i].opens => expect complaint(text) == "Line {i + 2}: a quote isn't closed."
    some(i) => expect complaint(text) == "Line {i + 2}: an unquoted cell contains a quote."
  }
}

test "a heading, or a row that looks blank, can't run past its line either" {
  expect complaint("frame,id,x,y,\"\n0,a,0,0,\"\n1,a,1,0,") == "Line 1: a quote isn't closed."
  expect complaint("frame,id,x,y\n\n0,a,0,0\n\n\"\n\"\n1,a,1,0") == "Line 5: a quote isn't closed."
  expect complaint("frame,id,x,y\n\n0,\"a,0,0\n1,\"b\",1,0") == "Line 3: a quote isn't closed."
}
