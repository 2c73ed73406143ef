// Reads the rows of a tracker's table as points. layout.stet finds the columns, numerals.stet reads
// the numbers, and rate_check.stet holds her frame rate to the table's times.
import csv
import ./capacity { count_fragments, most_fragments, most_points }
import ./layout { Layout }
import ./numerals { Numerals }
import ./point { Frame, FrameRate, Millimeters, Point }
import ./rate_check { RateCheck }
import ./recording { Recording }
import ./thousandths { Thousandths, to_float }
import ./unreadable { Unreadable }

// How many of the table's units make a meter, as when positions are in pixels.
pub type Scale = Thousandths where 0.001 <= it <= 1_000_000, "Give from 0.001 to 1,000,000 units."

// `blank_rows` counts those with no position, which trackers write while an animal is lost. The
// rows that this page filled in, when it wrote the table, have no observed position either.
// If no times could check the rate, `unchecked` has the headings that seem to be of times.
pub data Reading { recording: Recording, fragments: Int, blank_rows: Int, unchecked: List<Text> }

// Either every row with a position becomes a point, or this fails and says which line is at fault.
pub fn read(text: Str, rate: FrameRate, scale: Scale) -> Reading fails Unreadable {
  separator = csv.guess_separator(text)
  repaired = csv.repair(text, separator)
  var rows = csv.reader(repaired, separator)
  var so_far: PartialReading? = none
  while next_row(edit rows) {
    if rows.row.all(cell => cell.is_blank()) { continue }
    if so_far is none {
      (found, is_header) = layout.of_first_row(rows.row)
      so_far = PartialReading {
        layout: found,
        rate,
        scale,
        numerals: Numerals(separator),
        rate_check: RateCheck(found.timing),
      }

      if is_header { continue }
    }

    if edit so_far is some(started) {
      started.add(rows.row, rows.line) catch e {
        fail Unreadable { message: "Line {rows.line}: {e.message}" }
      }
    }
  }

  (so_far else fail no_positions).finish()
}

const no_positions = Unreadable { message: "There are no positions here yet." }

fn next_row(edit rows: csv.Reader) -> Bool fails Unreadable {
  has_row = rows.next() catch e {
    keep_to_line(rows)
    fail Unreadable { message: "Line {e.line}: {e.kind.message()}." }
  }

  keep_to_line(rows)
  has_row
}

// CSV lets a quoted cell run on over later lines, but here those are sightings.
fn keep_to_line(rows: csv.Reader) fails Unreadable {
  if rows.row.any(cell => cell.has('\n') or cell.has('\r')) {
    fail Unreadable { message: "Line {rows.line}: a quote isn't closed." }
  }
}

// A table that has been read as far as some row.
type PartialReading {
  layout: Layout,
  rate: FrameRate,
  scale: Scale,
  numerals: Numerals,
  rate_check: RateCheck,
  points: List<Point> = [],
  blank_rows: Int = 0,

  // With no frames, the time that put each fragment in each of its frames.
  seconds_in_frame: Map<(Text, Int), F64> = Map(),
}

fn PartialReading.add(edit self, row: [Text], line: Size) fails Unreadable {
  // A stray separator would shift the cells, and put the animal somewhere else.
  if row.size != @layout.width {
    fail Unreadable {
      message: "it has {row.size.with_noun("cell", "cells")}, and the first line has {@layout.width}.",
    }
  }

  (x, y) = (row[@layout.x], row[@layout.y])
  is_filled = @layout.source is some(source) and row[source].trim() == "filled"
  if is_filled or (is_missing(x) and is_missing(y)) {
    @blank_rows += 1
    return
  }

  if @points.size == most_points {
    fail Unreadable { message: "the page can't take more than {most_points.with_commas()} points." }
  }

  id = row[@layout.fragment]
  fragment: Text = if is_missing(id) { "" } else { id.trim() }
  frame = match @layout.timing {
    :frames(column, _) => @frame_numbered(row[column])
    :seconds(times) => @frame_timed(row[times.column], fragment)
  }

  @points.push(Point { frame, x: @coordinate(x), y: @coordinate(y), fragment })
  @rate_check.see(frame, row, @numerals)
  @numerals.see(row, [@layout.timing.column(), @layout.x, @layout.y], line)
}

fn is_missing(cell: Str) -> Bool { cell.trim().lower_ascii() is "" | "na" | "nan" | "null" }

fn PartialReading.number(self, cell: Str) -> F64 fails Unreadable {
  @numerals.read(cell) else fail Unreadable { message: "“{cell.first_bytes(30)}” isn't a number." }
}

fn PartialReading.coordinate(self, cell: Str) -> Millimeters fails Unreadable {
  Millimeters.of((@number(cell) * 1000.0 / to_float(@scale)).round().to_int_clamped())
    else fail Unreadable { message: "a position can't be more than 10,000 km from zero." }
}

fn PartialReading.frame_numbered(self, cell: Str) -> Frame fails Unreadable {
  number = @number(cell)
  if number == number.round() and Frame.of(number.to_int_clamped()) is some(frame) { return frame }
  fail Unreadable {
    message: "a frame has to be a whole number from 0 to a billion. For seconds, name the column time.",
  }
}

fn PartialReading.frame_timed(edit self, cell: Str, fragment: Str) -> Frame fails Unreadable {
  seconds = @number(cell)
  frame = Frame.of((seconds * to_float(@rate)).round().to_int_clamped())
    else fail Unreadable { message: "a time has to be in seconds from the start of the recording." }
  if fragment != "" and @seconds_in_frame.get_or_insert((fragment, frame), seconds) != seconds {
    fail Unreadable {
      message: "two of one fragment's times fall in one frame. Raise the frames a second.",
    }
  }

  frame
}

fn PartialReading.finish(take self) -> Reading fails Unreadable {
  @numerals.settle()
  fragments = count_fragments(@points)
  if fragments > most_fragments {
    fail Unreadable {
      message: "There are {fragments.with_commas()} fragments, and the page can take {most_fragments.with_commas()}.",
    }
  }

  unchecked = @rate_check.settle(@rate)
  blank_rows = @blank_rows
  Reading {
    recording: Recording.of(@points, @rate) else fail no_positions,
    fragments,
    blank_rows,
    unchecked,
  }
}
