// Each animal's time at the water and its visits, in seconds, as Results and the files give them.
import fields
import ./herd { Herd, Track }
import ./paths { Path }
import ./point { Frame }
import ./recording { PointId, Recording }
import ./study
import ./visits { Choice, Stay, Survey }
import ./waters { Waters }

// The times are in seconds. `tracked` runs from the first sighting to the last.
pub data Total {
  track: Track,
  name: Text,
  at_water: F64,
  unseen: F64,
  tracked: F64,
  left_out: F64,
  visits: Int,
  passing: F64,
}

pub Total is fields.Fields

pub fn totals(herd: Herd, paths: Map<Track, Path>, survey: Survey, choice: Choice) -> List<Total> {
  // Each animal has one row, with its own name and its own path's times.
  claim is_permutation(result.map(total => total.track), herd.animals.keys())
  claim every total in result {
    is_total_of(herd, paths[total.track], survey.stay(paths[total.track], choice), total)
  }

  recording = herd.recording
  study.lanes(herd).map(track => {
    (stay, span) = (survey.stay(paths[track], choice), recording.span_of(paths[track]))
    Total {
      track,
      name: herd.animals[track].name,
      at_water: recording.seconds(stay.frames),
      unseen: recording.seconds(stay.unseen),
      tracked: recording.seconds(span.last - span.first),
      left_out: recording.seconds(stay.left_out),
      visits: stay.visits.size,
      passing: recording.seconds(stay.passing),
    }
  })
}

spec fn is_total_of(herd: Herd, path: Path, stay: Stay, total: Total) -> Bool {
  recording = herd.recording
  tracked = herd.point(path[path.size - 1]).frame - herd.point(path[0]).frame
  total.name == herd.animals[total.track].name
    and is_in_seconds(total.at_water, stay.frames, recording)
    and is_in_seconds(total.unseen, stay.unseen, recording)
    and is_in_seconds(total.tracked, tracked, recording)
    and is_in_seconds(total.left_out, stay.left_out, recording)
    and total.visits == stay.visits.size
    and is_in_seconds(total.passing, stay.passing, recording)
}

// The rate is kept in thousandths of a frame a second.
spec fn is_in_seconds(seconds: F64, frames: Int, recording: Recording) -> Bool {
  identical(seconds, F64(frames) / (F64(recording.rate.units) / 1000.0))
}

// The seconds at the water that no animal has yet been given. Passing time is kept, since a
// fragment is only a piece of a visit.
pub fn left_in_pile(herd: Herd, paths: Map<Track, Path>, survey: Survey, choice: Choice) -> F64 {
  spec frames = paths.keys()
    .filter(track => not herd.animals.has(track))
    .sum(track => survey.frames_counted(paths[track], choice))
  claim is_in_seconds(result, frames, herd.recording)

  loose = paths.keys().filter(track => not herd.is_animal(track))
  herd.recording.seconds(loose.sum(track => {
    stay = survey.stay(paths[track], choice)
    stay.frames + stay.passing
  }))
}

// `frame` is that of the arrival, and the times are in seconds.
pub data VisitRow {
  water: Text,
  frame: Frame,
  arrival: F64,
  departure: F64,
  at_water: F64,
  unseen: F64,
  is_cut_short: Bool,
}

pub VisitRow is fields.Fields

pub fn visit_rows(
  path: [PointId],
  survey: Survey,
  waters: Waters,
  choice: Choice,
) -> List<VisitRow> {
  recording = survey.recording
  survey.stay(path, choice).visits.map(visit => {
    span = recording.span_of(path[visit.first..=visit.last])
    VisitRow {
      water: waters.all[visit.water].name,
      frame: span.first,
      arrival: recording.seconds(span.first),
      departure: recording.seconds(span.last),
      at_water: recording.seconds(visit.frames),
      unseen: recording.seconds(visit.unseen),
      is_cut_short: survey.is_cut_short(path, visit),
    }
  })
}
