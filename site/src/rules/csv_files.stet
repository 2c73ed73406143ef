// The three CSV files that she takes away: the times, the visits and the paths.
import csv
import ./herd { Herd, Track }
import ./paths { Path }
import ./point { Point }
import ./recording { PointId, Recording }
import ./results { Total, visit_rows }
import ./study
import ./vector { Vector }
import ./visits { Survey }
import ./waters { Waters }

// A straight line across a longer gap would be fiction, and could make the file enormous.
const most_filled_strides = 1000

// Below the heading. A browser's tab may crash in making a much longer file.
pub const most_path_rows = 1_000_000

pub fn times_csv(all: [Total]) -> Text {
  var out = csv.Writer.for_people(',', [:words], line_ending: :lf)
  out.write_row([
    "animal", "seconds_at_water", "of_which_unseen", "seconds_tracked", "seconds_left_out",
    "visits", "seconds_passing",
  ])
  for total in all {
    out.write_row([
      total.name,
      decimal(total.at_water),
      decimal(total.unseen),
      decimal(total.tracked),
      decimal(total.left_out),
      "{total.visits}",
      decimal(total.passing),
    ])
  }

  with_byte_order_mark(out.take_text())
}

pub fn visits_csv(herd: Herd, paths: Map<Track, Path>, survey: Survey, waters: Waters) -> Text {
  var out = csv.Writer.for_people(',', [:words], line_ending: :lf)
  out.write_row([
    "animal", "water", "arrival", "departure", "seconds_at_water", "of_which_unseen", "cut_short",
  ])
  for track in study.lanes(herd) {
    for visit in visit_rows(paths[track], survey, waters, none) {
      out.write_row([
        herd.animals[track].name,
        visit.water,
        decimal(visit.arrival),
        decimal(visit.departure),
        decimal(visit.at_water),
        decimal(visit.unseen),
        if visit.is_cut_short { "yes" } else { "no" },
      ])
    }
  }

  with_byte_order_mark(out.take_text())
}

pub data PathsFile { text: Text, is_left_unfilled: Bool }

// Every observed point is here once, marked "seen". The animals' gaps have rows marked "filled",
// unless those would take the file over `most_rows`. The pile comes last, with no animal's name.
pub fn paths_csv(
  herd: Herd,
  paths: Map<Track, Path>,
  most_rows: Int = most_path_rows,
) -> PathsFile {
  recording = herd.recording
  filled = study.lanes(herd).sum(track => rows_to_fill(recording, paths[track]))
  is_left_unfilled = filled > 0 and recording.points.size + filled > most_rows
  var out = csv.Writer.for_people(',', [:words], line_ending: :lf)
  out.write_row(["animal", "frame", "seconds", "x_m", "y_m", "source", "fragment"])
  for track in study.lanes(herd) {
    (name, path) = (herd.animals[track].name, paths[track])
    for i, id in path {
      if i > 0 and not is_left_unfilled {
        write_gap(edit out, recording, name, herd.point(path[i - 1]), herd.point(id))
      }

      write_point(edit out, recording, name, herd.point(id))
    }
  }

  for id, track in herd.tracks {
    if not herd.is_animal(track) { write_point(edit out, recording, "", herd.point(id)) }
  }

  PathsFile { text: with_byte_order_mark(out.take_text()), is_left_unfilled }
}

// A spreadsheet may need a byte-order mark to read Zoé, and other programs may trip over one.
fn with_byte_order_mark(take file: Text) -> Text {
  if file.bytes.is_ascii() { file } else { "\u{feff}{file}" }
}

fn write_point(edit out: csv.Writer, recording: Recording, name: Str, point: Point) {
  out.write_row(first_cells(recording, name, point.frame, point.place()) + ["seen", point.fragment])
}

fn rows_to_fill(recording: Recording, path: [PointId]) -> Int {
  var rows = 0
  for i in 1..path.size {
    rows += rows_in_step(
      recording,
      recording.points[path[i]].frame - recording.points[path[i - 1]].frame,
    )
  }

  rows
}

// How many rows are filled in between two sightings that are so many frames apart.
fn rows_in_step(recording: Recording, frames: Int) -> Int {
  if not recording.is_gap(frames) or frames > most_filled_strides * recording.stride { return 0 }
  (frames - 1) / recording.stride
}

fn write_gap(edit out: csv.Writer, recording: Recording, name: Str, from: Point, to: Point) {
  frames = to.frame - from.frame
  for row in 1..=rows_in_step(recording, frames) {
    passed = row * recording.stride
    place = from.place() + (to.place() - from.place()) * (F64(passed) / F64(frames))
    out.write_row(first_cells(recording, name, from.frame + passed, place) + ["filled", ""])
  }
}

fn first_cells(recording: Recording, name: Str, frame: Int, place: Vector) -> List<Text> {
  [name, "{frame}", decimal(recording.seconds(frame)), decimal(place.x), decimal(place.y)]
}

fn decimal(number: F64) -> Text { "{number.round_to(3)}" }
