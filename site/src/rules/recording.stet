// What the tracker saw. Nothing that the biologist does changes a recording.
import ./pace { Pace, pace_of }
import ./point { Frame, FrameRate, Point }
import ./stride { Stride, usual_stride }
import ./thousandths { to_float }
import ./vector { Vector }

// A point's position in its recording's list.
pub type PointId = Size

pub data Span { first: Frame, last: Frame }

pub type Recording {
  pub readonly points: List<Point>,
  pub readonly rate: FrameRate,
  pub readonly stride: Stride,  // The usual number of frames from one sighting to the next.
  pub readonly pace: Pace,
}
  claim @points.size > 0
  claim is_in_order(@points)
  // The stride isn't saved, so it has to follow from what is.
  claim @stride == usual_stride(@points)

spec fn is_in_order(points: [Point]) -> Bool {
  every later in 0..points.size {
    every earlier in 0..later { points[earlier].frame <= points[later].frame }
  }
}

// Puts the points in order of time. Returns none if there aren't any.
pub fn Recording.of(take points: List<Point>, rate: FrameRate) -> Recording? {
  claim (result is none) == (old points).is_empty()
  claim if result is some(recording) {
    is_permutation(recording.points, old points) and recording.rate == rate
  }

  // A point is known by its place in the list, so points that were saved keep their order.
  claim if result is some(recording) and is_in_order(old points) { recording.points == old points }

  if points.is_empty() { return none }
  points.sort_by(point => point.frame)
  (stride, pace) = (usual_stride(points), pace_of(points, rate))
  Recording { points, rate, stride, pace }
}

pub fn Recording.first_frame(self) -> Frame { @points[0].frame }
pub fn Recording.last_frame(self) -> Frame { @points[@points.size - 1].frame }

pub fn Recording.seconds(self, frames: Int) -> F64 { F64(frames) / to_float(@rate) }

pub fn Recording.frames(self, seconds: F64) -> Int {
  (seconds * to_float(@rate)).round().to_int_clamped()
}

// The number of frames over which a heading is judged. That's a second, unless sightings are rarer.
pub fn Recording.beat(self) -> Int { max(@stride, @frames(1.0)) }

// Whether a step of so many frames missed a sighting. Times that were rounded to frames make some
// steps a little longer than the stride, and those aren't gaps.
pub fn Recording.is_gap(self, frames: Int) -> Bool { 2 * frames > 3 * @stride }

// The frames from the first of some points to the last.
pub fn Recording.span_of(self, ids: [PointId]) -> Span {
  Span { first: @points[ids[0]].frame, last: @points[ids[ids.size - 1]].frame }
}

// The top left and bottom right corners of the ground that was walked on.
pub fn Recording.bounds(self) -> (Vector, Vector) {
  var low = @points[0].place(), high = @points[0].place()
  for point in @points {
    place = point.place()
    low = Vector { x: min(low.x, place.x), y: min(low.y, place.y) }
    high = Vector { x: max(high.x, place.x), y: max(high.y, place.y) }
  }

  (low, high)
}

// The meters that an animal covers in a beat, at a brisk pace.
pub fn Recording.brisk_walk(self) -> F64 { @pace.walk(@seconds(@beat())) }
