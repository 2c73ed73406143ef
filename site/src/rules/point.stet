// A sighting, and the units that its time and its place are in.
import ./thousandths { Thousandths }
import ./vector { Vector }

pub type Frame = Int where 0 <= it <= 1_000_000_000

// Positions are whole millimeters, so that rules about distance are exact. The range has room for
// UTM coordinates.
pub type Millimeters = Int where -10_000_000_000 <= it <= 10_000_000_000

pub fn millimeters(meters: F64) -> Millimeters {
  (meters * 1000.0).round().to_int_clamped(-10_000_000_000, 10_000_000_000)
}

pub type FrameRate = Thousandths
  where 0.001 <= it <= 1000, "Give from 0.001 to 1,000 frames a second."

// One sighting of one animal. `fragment` is the tracker's own name for what it was following.
pub data Point { frame: Frame, x: Millimeters, y: Millimeters, fragment: Text }

pub fn Point.place(self) -> Vector { Vector { x: F64(@x), y: F64(@y) } / 1000.0 }
