// Holds her frame rate to a table's own times. It's tested in whole numbers, so that rounding can't
// move the edge of the allowance.
import ./layout { TimeColumn, Timing }
import ./numerals { Numerals }
import ./point { Frame, FrameRate }
import ./unreadable { Unreadable }

const mistimed = Unreadable {
  message: "This frame rate changes the table's times. Give the recording's rate. If the times are uneven or coarse, use 1,000 frames a second, or drop one of the frame and time columns.",
}

// `logs` has the columns whose unit is known, the best first. `headings` are those to tell her of
// if none of them can check the rate.
pub type RateCheck { logs: List<TimeLog>, headings: List<Text> }

// The times that have been read from one column.
type TimeLog {
  column: Size,
  seconds_each: F64,
  first_time: F64? = none,
  stamps: List<Stamp> = [],  // Their times are from the first, which may be far from zero.
}

// A row's frame, and the time that the table gives it.
data Stamp { frame: Frame, microseconds: Int }

pub fn RateCheck.new(timing: Timing) -> RateCheck {
  match timing {
    :frames(_, beside) => RateCheck {
      logs: beside.filter_map(log_for),
      headings: beside.sorted_by(it => it.column).map(it => it.heading.written),
    }
    :seconds(times) => RateCheck { logs: [times].filter_map(log_for), headings: [] }
  }
}

fn log_for(times: TimeColumn) -> TimeLog? {
  TimeLog { column: times.column, seconds_each: try times.heading.seconds_each() }
}

pub fn RateCheck.see(edit self, frame: Frame, row: [Text], numerals: Numerals) fails Unreadable {
  for edit log in @logs {
    // Beside frames, a time needn't be a number. It may be the time of day.
    if numerals.read(row[log.column]) is some(time) { log.add(frame, time) }
  }
}

fn TimeLog.add(edit self, frame: Frame, time: F64) fails Unreadable {
  seconds = @seconds_each * time
  first = @first_time else seconds
  @first_time = first

  // No two frames are so far apart, at any rate, that an Int can't hold their microseconds.
  microseconds = ((seconds - first) * 1_000_000.0).round().to_int() else fail mistimed
  @stamps.push(Stamp { frame, microseconds })
}

// Holds the rate to the first column that can check it, which takes times in two frames. If there's
// no such column, this returns the headings that the rate wasn't checked against.
pub fn RateCheck.settle(self, rate: FrameRate) -> List<Text> fails Unreadable {
  for log in @logs {
    if not fits(log.stamps, rate) { fail mistimed }
    if log.stamps.any(stamp => stamp.frame != log.stamps[0].frame) { return [] }
  }

  @headings
}

// The rate may change the time between two rows by 0.011 s, plus 0.1% of that time. Times that are
// written to a hundredth of a second need the first, and a rate that's kept to three decimals needs
// the second.
fn fits(stamps: [Stamp], rate: FrameRate) -> Bool {
  claim result == every a in stamps {
    every b in stamps { keeps_time(a, b, rate) }
  }

  // From any row to a later one, the frames mustn't gain more than 0.011 s on a clock that's 0.1%
  // fast, or lose more than that to one that's 0.1% slow.
  in_order = stamps.sorted_by(stamp => stamp.microseconds)
  slack = i128(rate.units) * 11_000_000
  rises_at_most(in_order.map(stamp => lead(stamp, rate, 1001)), slack)
    and rises_at_most(in_order.map(stamp => -lead(stamp, rate, 999)), slack)
}

// Both times are in microseconds, multiplied by the rate, which is kept in thousandths.
spec fn keeps_time(a: Stamp, b: Stamp, rate: FrameRate) -> Bool {
  written = (b.microseconds - a.microseconds) * rate.units
  change = (b.frame - a.frame) * 1_000_000_000 - written
  1000 * max(change, -change) <= 1000 * 11_000 * rate.units + max(written, -written)
}

// How far a frame is ahead of a clock that runs at so many thousandths of the table's speed. It's
// in nanoseconds, multiplied by the rate's thousandths.
fn lead(stamp: Stamp, rate: FrameRate, speed: u16) -> i128 {
  i128(stamp.frame) * 1_000_000_000_000 - i128(stamp.microseconds) * rate.units * speed
}

fn rises_at_most(numbers: [i128], most: i128) -> Bool {
  proved require most >= 0
  claim result == every later in 0..numbers.size {
    every earlier in 0..later { numbers[later] - numbers[earlier] <= most }
  }

  var lowest = 0
  for i, number in numbers {
    if number < numbers[lowest] { lowest = i }
    if number - numbers[lowest] > most { return false }
  }

  true
}
