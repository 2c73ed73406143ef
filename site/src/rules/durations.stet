// The times that she sets, in seconds, and how a number of frames compares with one.
import ./point { FrameRate }
import ./thousandths { Thousandths }

pub const least_longest_gap: Thousandths = 0.001
pub const most_seconds: Thousandths = 86_400

pub type Seconds = Thousandths where 0 <= it <= most_seconds
pub type LongestGap = Thousandths where least_longest_gap <= it <= most_seconds

// The seconds and the rate are both kept in thousandths, so their product is in millionths of a
// frame, and nothing is rounded.
const millionths = 1_000_000

pub fn lasts_over(frames: Int, seconds: Seconds, rate: FrameRate) -> Bool {
  frames * millionths > seconds.units * rate.units
}

pub fn lasts_under(frames: Int, seconds: Seconds, rate: FrameRate) -> Bool {
  frames * millionths < seconds.units * rate.units
}

// At 29.97 frames a second, 100 s is just 2,997 frames.
expect not lasts_over(2997, 100, 29.97) and lasts_over(2997, 99.999, 29.97)
expect not lasts_under(2997, 100, 29.97) and lasts_under(2997, 100.001, 29.97)
