// Whether a frame rate fits a table's own times. It's tested in whole numbers, so that rounding
// can't move the edge of the allowance.
import ./recording { Frame, FrameRate }

// A row's frame, and the time that the table gives it.
pub data Stamp { frame: Frame, microseconds: Int }

// The rate may change the time between two rows by 0.011 s, plus 0.1% of that time. Times that are
// written to a hundredth of a second need the first, and a rate that's kept to three decimals needs
// the second.
pub fn fits(stamps: [Stamp], rate: FrameRate) -> Bool {
  claim result == every a in stamps {
    every b in stamps { keeps_time(a, b, rate) }
  }

  // From any row to a later one, the frames mustn't gain more than 0.011 s on a clock that's 0.1%
  // fast, or lose more than that to one that's 0.1% slow.
  in_order = stamps.sorted_by(stamp => stamp.microseconds)
  slack = i128(rate.units) * 11_000_000
  rises_at_most(in_order.map(stamp => lead(stamp, rate, 1001)), slack)
    and rises_at_most(in_order.map(stamp => -lead(stamp, rate, 999)), slack)
}

// Both times are in microseconds, multiplied by the rate, which is kept in thousandths.
spec fn keeps_time(a: Stamp, b: Stamp, rate: FrameRate) -> Bool {
  written = (b.microseconds - a.microseconds) * rate.units
  change = (b.frame - a.frame) * 1_000_000_000 - written
  1000 * max(change, -change) <= 1000 * 11_000 * rate.units + max(written, -written)
}

// How far a frame is ahead of a clock that runs at so many thousandths of the table's speed. It's
// in nanoseconds, multiplied by the rate's thousandths.
fn lead(stamp: Stamp, rate: FrameRate, speed: u16) -> i128 {
  i128(stamp.frame) * 1_000_000_000_000 - i128(stamp.microseconds) * rate.units * speed
}

fn rises_at_most(numbers: [i128], most: i128) -> Bool {
  proved require most >= 0
  claim result == every later in 0..numbers.size {
    every earlier in 0..later { numbers[later] - numbers[earlier] <= most }
  }

  var lowest = 0
  for i, number in numbers {
    if number < numbers[lowest] { lowest = i }
    if number - numbers[lowest] > most { return false }
  }

  true
}
