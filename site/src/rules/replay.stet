// Where each track is at a moment of the replay. A moment is a frame number with a fraction.
import ./paths { count_before }
import ./recording { PointId, Recording }
import ./vector { Vector }

// Across a gap, the place is on a straight line between the two sightings, and `is_seen` is false.
pub data Pose { place: Vector, degrees: F64, is_seen: Bool }

// This is none before a path begins, and after it has ended.
pub fn pose_at(recording: Recording, path: [PointId], moment: F64) -> Pose? {
  frame = moment.floor().to_int_clamped()
  passed = count_before(recording, path, frame + 1)
  if passed == 0 { return none }
  latest = recording.points[path[passed - 1]]
  is_fresh = frame - latest.frame < recording.stride
  if passed == path.size and not is_fresh { return none }
  degrees = heading(recording, path, passed - 1)
  if passed == path.size {
    return Pose { place: latest.place(), degrees, is_seen: true }
  }

  next = recording.points[path[passed]]
  share = (moment - F64(latest.frame)) / F64(next.frame - latest.frame)
  place = latest.place() + (next.place() - latest.place()) * share
  Pose { place, degrees, is_seen: is_fresh or not recording.is_gap(next.frame - latest.frame) }
}

// A standing animal's points only wobble, so it faces the way that it last walked.
fn heading(recording: Recording, path: [PointId], at: Size) -> F64 {
  here = recording.points[path[at]].place()
  least_meters = 0.3 * recording.brisk_walk()
  if path[..at].last_items(500)
        .last_where(id => recording.points[id].place().distance_to(here) > least_meters)
      is some(id) {
    return (here - recording.points[id].place()).degrees()
  }

  ahead = path[at..].first_items(10).last() else panic("it has the point itself")
  (recording.points[ahead].place() - here).degrees()
}

// The part of a path from one frame up to another, including both.
pub fn between(recording: Recording, path: [PointId], first: Int, last: Int) -> [PointId] {
  path[count_before(recording, path, first)..count_before(recording, path, last + 1)]
}
