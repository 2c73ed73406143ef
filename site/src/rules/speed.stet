// The top speed, which is tested in whole numbers, so that rounding can't let a join through.
import ./point { FrameRate, Point }
import ./thousandths { Thousandths }

pub const least_top_speed: Thousandths = 0.001
pub const most_top_speed: Thousandths = 1000
pub const most_jitter: Thousandths = 100

// In meters a second.
pub type TopSpeed = Thousandths where least_top_speed <= it <= most_top_speed

// How far a tracker's wobble may lengthen a step, in meters.
pub type Jitter = Thousandths where 0 <= it <= most_jitter

// Whether an animal could get from one point to a later one without passing the top speed.
pub fn is_reachable(from: Point, to: Point, rate: FrameRate, top_speed: TopSpeed) -> Bool {
  claim never panics
  claim result == (from.frame < to.frame and keeps_to(from, to, rate, top_speed))

  not is_leap(from, to, rate, top_speed, 0)
}

// Whether a step is too fast, even with the tracker's jitter allowed for. One that takes no time
// is.
pub fn is_leap(
  from: Point,
  to: Point,
  rate: FrameRate,
  top_speed: TopSpeed,
  jitter: Jitter,
) -> Bool {
  claim never panics
  claim result == (to.frame <= from.frame or overshoots(from, to, rate, top_speed, jitter))

  // Wobble alone is never marked, however low the top speed and however quick the frames.
  claim if from.frame < to.frame
      and squared(to.x - from.x) + squared(to.y - from.y) <= squared(jitter.units) {
    not result
  }

  (dx, dy) = (i128(to.x - from.x), i128(to.y - from.y))
  per_frame = i128(rate.units)
  reach = i128(top_speed.units) * (to.frame - from.frame) * 1000 + per_frame * jitter.units
  to.frame <= from.frame or (dx * dx + dy * dy) * (per_frame * per_frame) > reach * reach
}

// This is distance ≤ speed × frames ÷ rate, with both sides multiplied by the rate and squared.
// Distances are in millimeters, and `units` are thousandths.
spec fn keeps_to(from: Point, to: Point, rate: FrameRate, top_speed: TopSpeed) -> Bool {
  squared(to.x - from.x) * squared(rate.units) + squared(to.y - from.y) * squared(rate.units)
    <= squared(top_speed.units * (to.frame - from.frame) * 1000)
}

// This is distance > speed × frames ÷ rate + jitter, worked in the same way.
spec fn overshoots(
  from: Point,
  to: Point,
  rate: FrameRate,
  top_speed: TopSpeed,
  jitter: Jitter,
) -> Bool {
  (squared(to.x - from.x) + squared(to.y - from.y)) * squared(rate.units)
    > squared(top_speed.units * (to.frame - from.frame) * 1000 + jitter.units * rate.units)
}

// More jitter never marks a step that less would pass, and a join that may be proposed isn't
// marked.
pub proof fn only_forgives(
  from: Point,
  to: Point,
  rate: FrameRate,
  top_speed: TopSpeed,
  less: Jitter,
  more: Jitter,
) {
  require less <= more
  claim if is_leap(from, to, rate, top_speed, more) { is_leap(from, to, rate, top_speed, less) }
  claim if is_reachable(from, to, rate, top_speed) { not is_leap(from, to, rate, top_speed, more) }
  claim is_leap(from, to, rate, top_speed, 0) == not is_reachable(from, to, rate, top_speed)

  if to.frame <= from.frame { return }
  reach = top_speed.units * (to.frame - from.frame) * 1000
  squares_grow(reach + less.units * rate.units, reach + more.units * rate.units)
}

proof fn squares_grow(small: Int, large: Int) {
  require 0 <= small <= large
  claim squared(small) <= squared(large)
}

spec fn squared(n: Int) -> Int { n * n }
