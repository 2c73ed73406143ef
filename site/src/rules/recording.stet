// What the tracker saw. Nothing that the biologist does changes a recording.

pub type Frame = Int where 0 <= it <= 1_000_000_000

// Positions are whole millimeters, so that rules about distance are exact. The range has room for
// UTM coordinates.
pub type Millimeters = Int where -10_000_000_000 <= it <= 10_000_000_000

pub type Thousandths = Decimal(3)

pub type FrameRate = Thousandths
  where 0.001 <= it <= 1000, "Give from 0.001 to 1,000 frames a second."

// One sighting of one animal. `fragment` is the tracker's own name for what it was following.
pub data Point { frame: Frame, x: Millimeters, y: Millimeters, fragment: Text }

// A point's position in its recording's list.
pub type PointId = Size

pub type Recording { pub readonly points: List<Point>, pub readonly rate: FrameRate }
  claim @points.size > 0
  claim every later in 0..@points.size {
    every earlier in 0..later { @points[earlier].frame <= @points[later].frame }
  }

// Puts the points in order of time. Returns none if there aren't any.
pub fn Recording.of(take points: List<Point>, rate: FrameRate) -> Recording? {
  claim (result is none) == (old points).is_empty()
  claim if result is some(recording) { is_permutation(recording.points, old points) }

  if points.is_empty() { return none }
  points.sort_by(point => point.frame)
  Recording { points, rate }
}

pub fn Recording.first_frame(self) -> Frame { @points[0].frame }
pub fn Recording.last_frame(self) -> Frame { @points[@points.size - 1].frame }
