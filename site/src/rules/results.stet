// What she takes away: each animal's continuous path, its time at the water and its visits.
import csv
import fields
import ./herd { Herd, Track }
import ./paths { Path }
import ./point { Frame, Point }
import ./recording { PointId, Recording }
import ./study
import ./vector { Vector }
import ./visits { Choice, Stay, Survey }
import ./waters { Waters }

// A straight line across a longer gap would be fiction, and could make the file enormous.
const most_filled_strides = 1000

// Below the heading. A browser's tab may crash in making a much longer file.
pub const most_path_rows = 1_000_000

// The times are in seconds. `tracked` runs from the first sighting to the last.
pub data Total {
  track: Track,
  name: Text,
  at_water: F64,
  unseen: F64,
  tracked: F64,
  left_out: F64,
  visits: Int,
  passing: F64,
}

pub Total is fields.Fields

pub fn totals(herd: Herd, paths: Map<Track, Path>, survey: Survey, choice: Choice) -> List<Total> {
  // Each animal has one row, with its own name and its own path's times.
  claim is_permutation(result.map(total => total.track), herd.animals.keys())
  claim every total in result {
    is_total_of(herd, paths[total.track], survey.stay(paths[total.track], choice), total)
  }

  recording = herd.recording
  study.lanes(herd).map(track => {
    (stay, span) = (survey.stay(paths[track], choice), recording.span_of(paths[track]))
    Total {
      track,
      name: herd.animals[track].name,
      at_water: recording.seconds(stay.frames),
      unseen: recording.seconds(stay.unseen),
      tracked: recording.seconds(span.last - span.first),
      left_out: recording.seconds(stay.left_out),
      visits: stay.visits.size,
      passing: recording.seconds(stay.passing),
    }
  })
}

spec fn is_total_of(herd: Herd, path: Path, stay: Stay, total: Total) -> Bool {
  recording = herd.recording
  tracked = herd.point(path[path.size - 1]).frame - herd.point(path[0]).frame
  total.name == herd.animals[total.track].name
    and is_in_seconds(total.at_water, stay.frames, recording)
    and is_in_seconds(total.unseen, stay.unseen, recording)
    and is_in_seconds(total.tracked, tracked, recording)
    and is_in_seconds(total.left_out, stay.left_out, recording)
    and total.visits == stay.visits.size
    and is_in_seconds(total.passing, stay.passing, recording)
}

// The rate is kept in thousandths of a frame a second.
spec fn is_in_seconds(seconds: F64, frames: Int, recording: Recording) -> Bool {
  identical(seconds, F64(frames) / (F64(recording.rate.units) / 1000.0))
}

// The seconds at the water that no animal has yet been given. Passing time is kept, since a
// fragment is only a piece of a visit.
pub fn left_in_pile(herd: Herd, paths: Map<Track, Path>, survey: Survey, choice: Choice) -> F64 {
  spec frames = paths.keys()
    .filter(track => not herd.animals.has(track))
    .sum(track => survey.frames_counted(paths[track], choice))
  claim is_in_seconds(result, frames, herd.recording)

  loose = paths.keys().filter(track => not herd.is_animal(track))
  herd.recording.seconds(loose.sum(track => {
    stay = survey.stay(paths[track], choice)
    stay.frames + stay.passing
  }))
}

pub fn water_csv(all: [Total]) -> Text {
  var out = csv.Writer.for_people(',', [:words], line_ending: :lf)
  out.write_row([
    "animal", "seconds_at_water", "of_which_unseen", "seconds_tracked", "seconds_left_out",
    "visits", "seconds_passing",
  ])
  for total in all {
    out.write_row([
      total.name,
      decimal(total.at_water),
      decimal(total.unseen),
      decimal(total.tracked),
      decimal(total.left_out),
      "{total.visits}",
      decimal(total.passing),
    ])
  }

  marked(out.take_text())
}

// `frame` is that of the arrival, and the times are in seconds.
pub data VisitRow {
  water: Text,
  frame: Frame,
  arrival: F64,
  departure: F64,
  at_water: F64,
  unseen: F64,
  is_cut_short: Bool,
}

pub VisitRow is fields.Fields

pub fn visit_rows(
  path: [PointId],
  survey: Survey,
  waters: Waters,
  choice: Choice,
) -> List<VisitRow> {
  recording = survey.recording
  survey.stay(path, choice).visits.map(visit => {
    span = recording.span_of(path[visit.first..=visit.last])
    VisitRow {
      water: waters.all[visit.water].name,
      frame: span.first,
      arrival: recording.seconds(span.first),
      departure: recording.seconds(span.last),
      at_water: recording.seconds(visit.frames),
      unseen: recording.seconds(visit.unseen),
      is_cut_short: survey.is_cut_short(path, visit),
    }
  })
}

pub fn visits_csv(herd: Herd, paths: Map<Track, Path>, survey: Survey, waters: Waters) -> Text {
  var out = csv.Writer.for_people(',', [:words], line_ending: :lf)
  out.write_row([
    "animal", "water", "arrival", "departure", "seconds_at_water", "of_which_unseen", "cut_short",
  ])
  for track in study.lanes(herd) {
    for visit in visit_rows(paths[track], survey, waters, none) {
      out.write_row([
        herd.animals[track].name,
        visit.water,
        decimal(visit.arrival),
        decimal(visit.departure),
        decimal(visit.at_water),
        decimal(visit.unseen),
        if visit.is_cut_short { "yes" } else { "no" },
      ])
    }
  }

  marked(out.take_text())
}

pub data PathsFile { text: Text, is_left_unfilled: Bool }

// Every observed point is here once, marked "seen". The animals' gaps have rows marked "filled",
// unless those would take the file over `most_rows`. The pile comes last, with no animal's name.
pub fn paths_csv(
  herd: Herd,
  paths: Map<Track, Path>,
  most_rows: Int = most_path_rows,
) -> PathsFile {
  recording = herd.recording
  filled = study.lanes(herd).sum(track => rows_to_fill(recording, paths[track]))
  is_left_unfilled = filled > 0 and recording.points.size + filled > most_rows
  var out = csv.Writer.for_people(',', [:words], line_ending: :lf)
  out.write_row(["animal", "frame", "seconds", "x_m", "y_m", "source", "fragment"])
  for track in study.lanes(herd) {
    (name, path) = (herd.animals[track].name, paths[track])
    for i, id in path {
      if i > 0 and not is_left_unfilled {
        write_gap(edit out, recording, name, herd.point(path[i - 1]), herd.point(id))
      }

      write_point(edit out, recording, name, herd.point(id))
    }
  }

  for id, track in herd.tracks {
    if not herd.is_animal(track) { write_point(edit out, recording, "", herd.point(id)) }
  }

  PathsFile { text: marked(out.take_text()), is_left_unfilled }
}

// A spreadsheet may need a byte-order mark to read Zoé, and other programs may trip over one.
fn marked(take file: Text) -> Text {
  if file.bytes.is_ascii() { file } else { "\u{feff}{file}" }
}

fn write_point(edit out: csv.Writer, recording: Recording, name: Str, point: Point) {
  out.write_row(first_cells(recording, name, point.frame, point.place()) + ["seen", point.fragment])
}

fn rows_to_fill(recording: Recording, path: [PointId]) -> Int {
  var rows = 0
  for i in 1..path.size {
    rows += rows_in_step(
      recording,
      recording.points[path[i]].frame - recording.points[path[i - 1]].frame,
    )
  }

  rows
}

// How many rows are filled in between two sightings that are so many frames apart.
fn rows_in_step(recording: Recording, frames: Int) -> Int {
  if not recording.is_gap(frames) or frames > most_filled_strides * recording.stride { return 0 }
  (frames - 1) / recording.stride
}

fn write_gap(edit out: csv.Writer, recording: Recording, name: Str, from: Point, to: Point) {
  frames = to.frame - from.frame
  for row in 1..=rows_in_step(recording, frames) {
    passed = row * recording.stride
    place = from.place() + (to.place() - from.place()) * (F64(passed) / F64(frames))
    out.write_row(first_cells(recording, name, from.frame + passed, place) + ["filled", ""])
  }
}

fn first_cells(recording: Recording, name: Str, frame: Int, place: Vector) -> List<Text> {
  [name, "{frame}", decimal(recording.seconds(frame)), decimal(place.x), decimal(place.y)]
}

fn decimal(number: F64) -> Text { "{number.round_to(3)}" }
