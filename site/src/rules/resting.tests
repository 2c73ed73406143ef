// What's proposed for a herd that walks for a short while, and rests for a long one.
import random
import ./crossings
import ./helpers { herd_of, rest_at_water, walk, walk_to_water }
import ./herd { Herd }
import ./paths { paths_of }
import ./point { Point }
import ./proposals { Limits }
import ./recording { Recording }
import ./speed { TopSpeed }
import ./study { Study }

// The proposals for the walk. The fragments that begin in a rest have other names.
fn proposed(herd: Herd, top_speed: TopSpeed) -> List<Text> {
  joins = proposals.propose(herd, Limits { top_speed, longest_gap: 10 }).map(
    it => "{herd.point(it.join.from).fragment}>{herd.point(it.join.to).fragment} {it.verdict().name}"
  )
  swaps = crossings.doubtful(herd, paths_of(herd), top_speed).map(
    it => "{herd.point(it.a.to).fragment}×{herd.point(it.b.to).fragment} {if it.is_likely_swap() { "muddled" } else { "unsure" }}"
  )
  (joins + swaps).filter(it => not it.contains("rest")).sorted()
}

fn plain_mends() -> List<Text> {
  List.filled_by(12, i => if i % 2 == 0 {
    "{i / 2}a>{i / 2}b clear"
  } else {
    "{i / 2}b>{i / 2}c clear"
  }) + ["u×v muddled"]
}

test "a rest of ten minutes, half an hour or eight hours hides no join or muddle in the walk" {
  set_time_limit(120s)
  for last in [629, 1829, 30_029] {
    expect (last, proposed(herd_of([walk_to_water(), rest_at_water(last)]), 3))
      == (last, plain_mends())
  }
}

// What a tracker makes of an animal that's standing. It may now and then take something else for
// it.
type Stance = frozen | flickering | wobbling | drifting | swaying | glitching

type Wobble = Int where 1 <= it <= 80  // In millimeters.
type Seconds = Int where 0 <= it <= 2400
type Lifetime = Int where 8 <= it <= 2400  // Of a fragment.

fn rest(stance: Stance, wobble: Wobble, seconds: Int, lifetime: Int, seed: Int) -> List<Point> {
  var rng = random.new(seed), points = List<Point>()
  for animal in 0..6 {
    var x = 0, y = 0
    for second in 0..seconds {
      (dx, dy) = (rng.between(-wobble, wobble), rng.between(-wobble, wobble))
      (x, y) = match stance {
        :frozen => (0, 0)
        :flickering => (if rng.chance(0.01) { wobble } else { 0 }, 0)
        :wobbling => (dx, dy)
        :drifting => (x + dx / 2, y + dy / 2)
        :swaying => ((F64(wobble) * (F64(second) / 5.0).sin()).to_int_clamped(), 0)
        :glitching =>
          (dx + 20_000 * (second / 97 % 2) + (if rng.chance(0.002) { 9000 } else { 0 }), dy)
      }

      fragment = "rest {animal} {second / lifetime}"
      points.push(Point { frame: 50 + second, x: 36_000 + x, y: 5000 * animal + y, fragment })
    }
  }

  points
}

// The same holds for animals a tenth of the size, and at the top speed that the page first guesses.
fn expect_plain_mends(resting: [Point], is_rest_first: Bool, is_small: Bool) {
  (delay, shrink) = (if is_rest_first { 100_000 } else { 0 }, if is_small { 10 } else { 1 })
  points = walk_to_water().map(it => Point { ..it, frame: it.frame + delay }) + resting.list()
  herd = herd_of([points.map(it => Point { ..it, x: it.x / shrink, y: it.y / shrink })])
  expect proposed(herd, Study(herd.recording).limits.top_speed) == plain_mends()
}

test "however a herd rests, before its walk or after, the walk gets the same proposals" (
  stance: Stance,
  wobble: Wobble,
  shortfall: Seconds,
  lifetime: Lifetime,
  seed: u8,
  is_rest_first: Bool,
  is_small: Bool,
) {
  set_time_limit(120s)
  expect_plain_mends(
    rest(stance, wobble, 2400 - shortfall, lifetime, seed),
    is_rest_first,
    is_small,
  )
}

test "nor does any kind of rest hide them if it fills the largest table" {
  set_time_limit(120s)
  for stance in Stance.all {
    expect_plain_mends(rest(stance, 50, 33_000, 400, 1), false, false)
  }
}

test "in video, a walk is found even in fragments of under two seconds" {
  var rng = random.new(1), points = List<Point>()
  for frame in 0..30_000 {
    for animal in 0..6 {
      if frame < 500 and frame % 50 >= 45 { continue }
      (x, y) = (48 * min(frame, 500) + rng.between(-30, 30), 5000 * animal + rng.between(-30, 30))
      points.push(Point { frame, x, y, fragment: "{animal}-{min(frame, 500) / 50}" })
    }
  }

  all = proposed(Herd(Frozen.of(Recording.of(points, 25) else panic("there are points"))), 3)
  expect all.size == 60 and all.all(it => it.ends_with("clear") and it[0] == it[4])
}

test "a bird, a bolt or a tracker's jumps aren't taken for the herd's walk" {
  for (frames, speed) in [(20, 10.0), (60, 6.0), (15, 25.0)] {
    expect_plain_mends(
      rest_at_water(1829) + walk("rest", 99, 99 + frames, 0.0, 90.0, dx: speed),
      false,
      false,
    )
  }

  bird = walk("bird", 99, 107, 0.0, 90.0, dx: 10.0)
  expect herd_of([rest_at_water(1829), bird]).recording.pace.brisk == 20
  expect herd_of([rest(:glitching, 20, 2400, 2400, 1)]).recording.pace.brisk < 50
}

test "only a herd that nearly always rests has a pace at rest" {
  expect herd_of([walk_to_water()]).recording.pace.at_rest is none
  expect herd_of([walk_to_water(), rest_at_water(1829)]).recording.pace.at_rest == 20
}
