// How fast a recording's animals move. Everything that judges a join is scaled by that, so the same
// code suits ants and antelope. Speeds here are in millimeters a second.
import ./point { FrameRate, Point }
import ./thousandths { to_float }
import ./vector { Vector }

// A leg is a few steps of one fragment.
const shortest_leg = 3
const longest_leg = 8

// Fewer seconds of walking than this may be a passing bird's.
const shortest_walk = 10

// What's this many times slower than the fastest walking is only a standing animal's sway.
const sway_ratio = 30

// In a herd that mostly rests, an animal is standing if it's this many times slower than brisk.
const standing_ratio = 5.0

// `brisk` is a good walking speed for these animals. Only a herd that nearly always rests has
// `at_rest`. That's what its pace would be by all of its steps, which is little more than wobble.
pub data Pace { brisk: Int, at_rest: Int? = none }

// The meters that an animal covers in so many seconds, at a brisk pace.
pub fn Pace.walk(self, seconds: F64) -> F64 { F64(@brisk) / 1000.0 * seconds }

// An animal that moves less than this many meters, in so many seconds, is standing.
pub fn Pace.standing_reach(self, seconds: F64) -> F64 { @walk(seconds) / standing_ratio }

type Step { travel: Vector, seconds: F64 }

fn Step.speed(self) -> Int { (1000.0 * @travel.length() / @seconds).to_int_clamped() }

// The points have to be in order of time.
pub fn pace_of(points: [Point], rate: FrameRate) -> Pace {
  var by_name = Map<Text, List<Point>>()
  for point in points {
    if point.fragment != "" { by_name.get_or_insert(point.fragment, []).push(point) }
  }

  // Speeds are measured over a second or more, so that the tracker's wobble doesn't count.
  fragments = by_name.values()
  speeds = fragments.flat_map(it => steps_of(it, rate, 1.0).map(step => step.speed())).sorted()
  if speeds.is_empty() { return Pace { brisk: 1000 } }

  // It's the speed that's passed a fifth of the time. But a herd may stand and drink nearly all the
  // time, and then only the fastest moments are walking.
  overall = max(1, max(speeds[speeds.size * 4 / 5], speeds[speeds.size * 49 / 50] * 2 / 3))

  // After a long enough rest, even those are the tracker's wobble.
  walking = walking_speed(fragments, rate) else overall
  if overall < walking * 2 / 3 { return Pace { brisk: walking, at_rest: overall } }
  Pace { brisk: overall }
}

fn steps_of(fragment: [Point], rate: FrameRate, least_seconds: F64) -> List<Step> {
  var steps = List<Step>(), from = 0
  for i, point in fragment {
    seconds = F64(point.frame - fragment[from].frame) / to_float(rate)
    if seconds < least_seconds { continue }
    steps.push(Step { travel: point.place() - fragment[from].place(), seconds })
    from = i
  }

  steps
}

// The middle speed of the legs that go somewhere. A rest has none, so its length doesn't matter.
fn walking_speed(fragments: [List<Point>], rate: FrameRate) -> Int? {
  var speeds = List<Int>()
  for fragment in fragments {
    // In video, a fragment that's too short for a leg of whole seconds has one of shorter steps.
    seconds = F64(fragment[fragment.size - 1].frame - fragment[0].frame) / to_float(rate)
    steps = steps_of(fragment, rate, seconds.clamp(1.0, F64(longest_leg)) / F64(longest_leg))
    for leg in steps.chunks(longest_leg) {
      whole = walked(leg) else continue

      // It counts once for each second, or for each step if those are longer.
      speeds.grow_by(whole.seconds.to_int_clamped(0, leg.size), whole.speed())
    }
  }

  if speeds.size < shortest_walk { return none }
  speeds.sort()
  fastest = speeds[speeds.size - shortest_walk]
  walking = speeds.filter(speed => speed >= fastest / sway_ratio)
  walking[walking.size / 2]
}

// A leg as one step, if it's straight and steady. Wobble isn't straight, and a tracker's jump to
// another animal isn't steady.
fn walked(leg: [Step]) -> Step? {
  var whole = Step { travel: Vector {}, seconds: 0.0 }, length = 0.0
  for step in leg {
    whole = Step { travel: whole.travel + step.travel, seconds: whole.seconds + step.seconds }
    length += step.travel.length()
  }

  is_straight = whole.travel.length() > 0.9 * length
  is_steady = leg.all(step => step.travel.length() > length / F64(3 * leg.size))
  if leg.size >= shortest_leg and is_straight and is_steady { whole } else { none }
}
