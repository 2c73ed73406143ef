// Reads a tracker's table of timed positions.
import csv
import ./capacity { count_fragments, most_fragments, most_points }
import ./numerals { Numerals }
import ./recording { Frame, FrameRate, Millimeters, Point, Recording, Thousandths, to_float }
import ./timing { Stamp }
import ./unreadable { Unreadable }

// How many of the table's units make a meter, as when positions are in pixels.
pub type Scale = Thousandths where 0.001 <= it <= 1_000_000, "Give from 0.001 to 1,000,000 units."

// `blank_rows` counts those with no position, which trackers write while an animal is lost. The
// rows that this page filled in, when it wrote the table, have no observed position either.
// If no times could check the rate, `unchecked` has the headings that seem to be of times.
pub data Reading { recording: Recording, fragments: Int, blank_rows: Int, unchecked: List<Text> }

type Timing = frames(column: Size) | seconds(column: Size)

// A column of times whose unit is known, with those that have been read from it.
type TimeColumn {
  column: Size,
  seconds_each: F64,
  first_time: F64? = none,
  stamps: List<Stamp> = [],  // Their times are from the first, which may be far from zero.
}

type Columns {
  timing: Timing,
  fragment: Size,
  x: Size,
  y: Size,
  times: List<TimeColumn> = [],    // A table that's timed by frames may have some too.
  time_headings: List<Text> = [],  // Beside frames, all that seem to be of times.
  source: Size? = none,
}

fn Timing.column(self) -> Size {
  match self {
    :frames(column) | :seconds(column) => column
  }
}

// Either every row with a position becomes a point, or this fails and says which line is at fault.
pub fn read(text: Str, rate: FrameRate, scale: Scale) -> Reading fails Unreadable {
  separator = csv.guess_separator(text)
  repaired = csv.repair(text, separator)
  var rows = csv.reader(repaired, separator)
  var sheet: Sheet? = none
  while next_row(edit rows) {
    if rows.row.all(cell => cell.is_blank()) { continue }
    if sheet is none {
      has_header = rows.row.count(cell => cell.trim().to_float() is not none) < 2
      columns = if has_header { columns_named(rows.row) } else { usual_columns(rows.row) }
      sheet = Sheet { columns, rate, scale, width: rows.row.size, numerals: Numerals(separator) }

      if has_header { continue }
    }

    if edit sheet is some(started) {
      started.add(rows.row, rows.line) catch e {
        fail Unreadable { message: "Line {rows.line}: {e.message}" }
      }
    }
  }

  (sheet else fail no_positions).finish()
}

const no_positions = Unreadable { message: "There are no positions here yet." }

const mistimed = Unreadable {
  message: "This frame rate changes the table's times. Give the recording's rate. If the times are uneven or coarse, use 1,000 frames a second, or drop one of the frame and time columns.",
}

fn next_row(edit rows: csv.Reader) -> Bool fails Unreadable {
  has_row = rows.next() catch e {
    keep_to_line(rows)
    fail Unreadable { message: "Line {e.line}: {e.kind.message()}." }
  }

  keep_to_line(rows)
  has_row
}

// CSV lets a quoted cell run on over later lines, but here those are sightings.
fn keep_to_line(rows: csv.Reader) fails Unreadable {
  if rows.row.any(cell => cell.has('\n') or cell.has('\r')) {
    fail Unreadable { message: "Line {rows.line}: a quote isn't closed." }
  }
}

fn usual_columns(row: [Text]) -> Columns fails Unreadable {
  if row.size != 4 {
    fail Unreadable { message: "Add a first line that names the columns, such as frame,id,x,y." }
  }

  Columns { timing: :frames(0), fragment: 1, x: 2, y: 3 }
}

fn columns_named(header: [Text]) -> Columns fails Unreadable {
  names = header.map(plain_name)
  frames = find_column(names, "frame frames frame_idx frame_index")
  headed = headed_as_times(header)
  known = headed.filter_map(column => time_column(header, column))
  timing: Timing = if frames is some(column) {
    :frames(column)
  } else if known.first_where(time => time.seconds_each == 1.0) is some(time) {
    :seconds(time.column)
  } else {
    column = headed.first() else fail missing("frame or time")
    fail Unreadable {
      message: "Times have to be in seconds, and the column “{header[column].first_bytes(30)}” has another unit.",
    }
  }

  // Beside a track, a plain id numbers the sightings.
  Columns {
    timing,
    fragment: find_column(names, "track_id track tracklet id animal individual identity fragment")
      else fail missing("id"),
    x: find_column(names, "x pos_x position_x x_m") else fail missing("x"),
    y: find_column(names, "y pos_y position_y y_m") else fail missing("y"),
    times: known.filter(time => frames is not none or time.column == timing.column()),
    time_headings: header.filter(heading => frames is not none and seems_timed(heading)),
    source: find_column(names, "source"),
  }
}

// "Track ID" becomes "track_id", and "X (px)" becomes "x".
fn plain_name(heading: Text) -> Text { heading.cut('(').0.trim().lower_ascii().replace(" ", "_") }

// The unit of a heading such as "Time (ms)", "Time [ms]", "time_ms" or "Time ms". It's seconds if
// none is given, and none if the heading isn't a time's.
fn time_unit(heading: Str) -> Text? {
  spelled = heading.lower_ascii().replace("[", "(").replace("]", ")").replace("_", " ")
  (words, bracketed) = spelled.cut('(')
  (name, rest) = words.trim().cut(' ')
  if name is not "time" | "seconds" | "t" { return none }
  last = (rest else "s").trim()
  unit = bracketed else return last
  if last == "s" { unit.cut(')').0.trim() } else { none }
}

fn seems_timed(heading: Text) -> Bool {
  heading.lower_ascii().contains("time") or time_unit(heading) is not none
}

// The columns that are headed as times, with the usual headings first.
fn headed_as_times(header: [Text]) -> List<Size> {
  usual: List<Text> = ["time", "seconds", "t", "time_s"]
  List
    .filled_by(header.size, column => Size(column))
    .filter(column => time_unit(header[column]) is not none)
    .sorted_by(column => usual.find(plain_name(header[column])) else usual.size)
}

fn time_column(header: [Text], column: Size) -> TimeColumn? {
  TimeColumn { column, seconds_each: try seconds_in_unit(try time_unit(header[column])) }
}

fn seconds_in_unit(unit: Str) -> F64? {
  match unit {
    "ms" | "msec" | "millisecond" | "milliseconds" => 0.001
    "s" | "sec" | "secs" | "second" | "seconds" => 1.0
    "min" | "mins" | "minute" | "minutes" => 60.0
    "h" | "hr" | "hour" | "hours" => 3600.0
    else => none
  }
}

fn find_column(names: [Text], choices: Str) -> Size? {
  for choice in choices.words() {
    if names.find_where(name => name == choice) is some(column) { return column }
  }

  none
}

fn missing(name: Str) -> Unreadable {
  Unreadable { message: "The first line has to name a column {name}, as in frame,id,x,y." }
}

// A table that has been read as far as some row.
type Sheet {
  columns: Columns,
  width: Size,
  rate: FrameRate,
  scale: Scale,
  numerals: Numerals,
  points: List<Point> = [],
  blank_rows: Int = 0,
  times: Map<(Text, Int), F64> = Map(),  // The time that each fragment has in each frame.
}

fn Sheet.add(edit self, row: [Text], line: Size) fails Unreadable {
  // A stray separator would shift the cells, and put the animal somewhere else.
  if row.size != @width {
    fail Unreadable {
      message: "it has {row.size.with_noun("cell", "cells")}, and the first line has {@width}.",
    }
  }

  (x, y) = (row[@columns.x], row[@columns.y])
  is_filled = @columns.source is some(source) and row[source].trim() == "filled"
  if is_filled or (is_missing(x) and is_missing(y)) {
    @blank_rows += 1
    return
  }

  if @points.size == most_points {
    fail Unreadable { message: "the page can't take more than {most_points.with_commas()} points." }
  }

  id = row[@columns.fragment]
  fragment: Text = if is_missing(id) { "" } else { id.trim() }
  frame = match @columns.timing {
    :frames(column) => @frame_numbered(row[column])
    :seconds(column) => @frame_timed(row[column], fragment)
  }

  @points.push(Point { frame, x: @coordinate(x), y: @coordinate(y), fragment })
  @keep_times(frame, row)
  @numerals.see(row, [@columns.timing.column(), @columns.x, @columns.y], line)
}

fn Sheet.keep_times(edit self, frame: Frame, row: [Text]) fails Unreadable {
  for i in 0..@columns.times.size {
    // Beside frames, a time needn't be a number. It may be the time of day.
    time = @numerals.read(row[@columns.times[i].column]) else continue
    @columns.times[i].keep(frame, time)
  }
}

fn TimeColumn.keep(edit self, frame: Frame, time: F64) fails Unreadable {
  seconds = @seconds_each * time
  first = @first_time else seconds
  @first_time = first

  // No two frames are so far apart, at any rate, that an Int can't hold their microseconds.
  microseconds = ((seconds - first) * 1_000_000.0).round().to_int() else fail mistimed
  @stamps.push(Stamp { frame, microseconds })
}

// Holds the rate to the first column that can check it, which takes times in two frames. Returns
// false if there's no such column.
fn Sheet.check_rate(self) -> Bool fails Unreadable {
  for time in @columns.times {
    if not timing.fits(time.stamps, @rate) { fail mistimed }
    if time.stamps.any(stamp => stamp.frame != time.stamps[0].frame) { return true }
  }

  false
}

fn is_missing(cell: Str) -> Bool { cell.trim().lower_ascii() is "" | "na" | "nan" | "null" }

fn Sheet.number(self, cell: Str) -> F64 fails Unreadable {
  @numerals.read(cell) else fail Unreadable { message: "“{cell.first_bytes(30)}” isn't a number." }
}

fn Sheet.coordinate(self, cell: Str) -> Millimeters fails Unreadable {
  Millimeters.of((@number(cell) * 1000.0 / to_float(@scale)).round().to_int_clamped())
    else fail Unreadable { message: "a position can't be more than 10,000 km from zero." }
}

fn Sheet.frame_numbered(self, cell: Str) -> Frame fails Unreadable {
  number = @number(cell)
  if number == number.round() and Frame.of(number.to_int_clamped()) is some(frame) { return frame }
  fail Unreadable {
    message: "a frame has to be a whole number from 0 to a billion. For seconds, name the column time.",
  }
}

fn Sheet.frame_timed(edit self, cell: Str, fragment: Str) -> Frame fails Unreadable {
  seconds = @number(cell)
  frame = Frame.of((seconds * to_float(@rate)).round().to_int_clamped())
    else fail Unreadable { message: "a time has to be in seconds from the start of the recording." }
  if fragment != "" and @times.get_or_insert((fragment, frame), seconds) != seconds {
    fail Unreadable {
      message: "two of one fragment's times fall in one frame. Raise the frames a second.",
    }
  }

  frame
}

fn Sheet.finish(take self) -> Reading fails Unreadable {
  @numerals.settle()
  fragments = count_fragments(@points)
  if fragments > most_fragments {
    fail Unreadable {
      message: "There are {fragments.with_commas()} fragments, and the page can take {most_fragments.with_commas()}.",
    }
  }

  unchecked: List<Text> = if @check_rate() { [] } else { @columns.time_headings }
  blank_rows = @blank_rows
  Reading {
    recording: Recording.of(@points, @rate) else fail no_positions,
    fragments,
    blank_rows,
    unchecked,
  }
}
