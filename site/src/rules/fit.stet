// How well one stretch of path carries on from another, going by speed and heading.
import ./paths { arriving_velocity, leaving_velocity }
import ./recording { PointId, Recording }
import ./vector { Vector }

// A point where a stretch of path stops or starts, and how it was moving there.
pub data End { id: PointId, velocity: Vector? }

pub fn leaving(recording: Recording, path: [PointId]) -> End {
  End { id: path[path.size - 1], velocity: leaving_velocity(recording, path) }
}

pub fn arriving(recording: Recording, path: [PointId]) -> End {
  End { id: path[0], velocity: arriving_velocity(recording, path) }
}

// How surprising it would be for one animal to leave one end and arrive at the other. A smooth step
// costs about 1, and each 1 more makes it roughly a third as likely.
pub fn surprise(recording: Recording, from: End, to: End) -> F64 {
  (start, end) = (recording.points[from.id], recording.points[to.id])
  seconds = recording.seconds(end.frame - start.frame)
  before = from.velocity else to.velocity else Vector {}
  after = to.velocity else before
  miss = (start.place() + (before + after) * (seconds / 2.0)).distance_to(end.place())

  // The longer an animal is out of sight, the further it may stray, and the less a match proves.
  (pace, beat) = (F64(recording.pace.brisk) / 1000.0, recording.seconds(recording.beat()))
  spread = 1.0 + 1.5 * seconds / beat
  penalty(miss / (0.12 * pace * beat * spread))
    + penalty(before.distance_to(after) / (pace * (0.3 + 0.05 * spread)))
    + 2.0 * spread.ln()
}

// This grows slowly for large errors, since animals do sometimes bolt or turn on the spot.
fn penalty(error: F64) -> F64 { 3.0 * (1.0 + error * error / 4.0).ln() }

// The change of heading in degrees, or none if the animal is all but still on either side.
pub fn turn(recording: Recording, from: End, to: End) -> F64? {
  (before, after) = (try from.velocity, try to.velocity)
  if min(before.length(), after.length()) < 0.2 * F64(recording.pace.brisk) / 1000.0 { return none }
  ((after.degrees() - before.degrees() + 180.0).floor_mod(360.0) - 180.0).abs()
}
