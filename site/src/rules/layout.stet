// Which of a table's columns has what, going by its first line.
import ./heading { Heading }
import ./unreadable { Unreadable }

// `source` is the paths file's column that says whether a row was seen or filled in.
pub data Layout { width: Size, timing: Timing, fragment: Size, x: Size, y: Size, source: Size? }

// What says when each row was. Beside frames, there may be columns that seem to be of times.
pub type Timing = frames(column: Size, beside: List<TimeColumn>) | seconds(TimeColumn)

pub data TimeColumn { column: Size, heading: Heading }

pub fn Timing.column(self) -> Size {
  match self {
    :frames(column, _) => column
    :seconds(times) => times.column
  }
}

// Returns the layout, and whether the row was of headings rather than a sighting.
pub fn of_first_row(row: [Text]) -> (Layout, Bool) fails Unreadable {
  is_header = row.count(cell => cell.trim().to_float() is not none) < 2
  (if is_header { headed(row.map(cell => Heading(cell))) } else { unheaded(row.size) }, is_header)
}

fn unheaded(width: Size) -> Layout fails Unreadable {
  if width != 4 {
    fail Unreadable { message: "Add a first line that names the columns, such as frame,id,x,y." }
  }

  Layout { width, timing: :frames(0, []), fragment: 1, x: 2, y: 3, source: none }
}

fn headed(header: [Heading]) -> Layout fails Unreadable {
  Layout {
    width: header.size,
    timing: timing_of(header),

    // Beside a track, a plain id numbers the sightings.
    fragment: find_column(header, "track_id track tracklet id animal individual identity fragment")
      else fail missing("id"),
    x: find_column(header, "x pos_x position_x x_m") else fail missing("x"),
    y: find_column(header, "y pos_y position_y y_m") else fail missing("y"),
    source: find_column(header, "source"),
  }
}

fn timing_of(header: [Heading]) -> Timing fails Unreadable {
  times = time_columns(header)
  if find_column(header, "frame frames frame_idx frame_index") is some(column) {
    return :frames(column, times)
  }

  if times.first_where(it => it.heading.seconds_each() == 1.0) is some(it) { return :seconds(it) }
  other = times.first_where(it => it.heading.is_time()) else fail missing("frame or time")
  fail Unreadable {
    message: "Times have to be in seconds, and the column “{other.heading.written.first_bytes(30)}” has another unit.",
  }
}

// The columns that seem to be of times, with the usual headings first.
fn time_columns(header: [Heading]) -> List<TimeColumn> {
  usual = ["time", "seconds", "t", "time_s"]
  List
    .filled_by(header.size, column => TimeColumn { column, heading: header[column] })
    .filter(it => it.heading.seems_timed())
    .sorted_by(it => usual.find_where(name => it.heading.is_named(name)) else usual.size)
}

// The first column with the best of these names.
fn find_column(header: [Heading], names: Str) -> Size? {
  for name in names.words() {
    if header.find_where(heading => heading.is_named(name)) is some(column) { return column }
  }

  none
}

fn missing(name: Str) -> Unreadable {
  Unreadable { message: "The first line has to name a column {name}, as in frame,id,x,y." }
}
