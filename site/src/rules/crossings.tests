import ./helpers { herd_of, muddled_cross, point_of, rest_at_water, spelled, walk, walk_to_water }
import ./paths { paths_of }
import ./point { Point }
import ./proposals { Limits }

fn found(herd: Herd, top_speed: TopSpeed = 5) -> List<Crossing> {
  doubtful(herd, paths_of(herd), top_speed)
}

test "two tracks that bounce off each other are found, and swapped to run straight" {
  var herd = muddled_cross()
  [crossing] = found(herd) else panic("they cross once")
  expect crossing.frame(herd) == 5 and crossing.is_likely_swap()
  expect swap(edit herd, crossing, 5)
  expect spelled(herd, 0) == "a0 a1 a2 a3 a4 b5 b6 b7 b8 b9"
  expect found(herd).is_empty()
  expect not swap(edit herd, crossing, 5)
}

test "two tracks that cross and carry straight on aren't doubted" {
  herd = herd_of([
    walk("a", 0, 9, 0.0, 0.0, dx: 1.0, dy: 0.5),
    walk("b", 0, 9, 0.0, 4.5, dx: 1.0, dy: -0.5),
  ])
  expect found(herd).is_empty()
}

test "a crossing that she has kept isn't asked about again" {
  var herd = muddled_cross()
  crossing = found(herd)[0]
  keep(edit herd, crossing)
  expect found(herd).is_empty() and not swap(edit herd, crossing, 5)
  expect herd.tracks == muddled_cross().tracks
}

test "a swap isn't proposed if it would pass the top speed" {
  expect found(muddled_cross(), top_speed: 1.119).size == 1
  expect found(muddled_cross(), top_speed: 1.118).is_empty()
}

test "a swap isn't proposed against a ruling, however far off its ends are" {
  var confirmed = muddled_cross(), forbidden = muddled_cross()
  confirmed.confirm(Join { from: point_of(confirmed, "a", 0), to: point_of(confirmed, "a", 9) })
  forbidden.forbid(Join { from: point_of(forbidden, "a", 0), to: point_of(forbidden, "b", 9) })
  expect found(confirmed).is_empty() and found(forbidden).is_empty()
}

test "a swap that she has taken is confirmed, so no proposal can swap it back" {
  var herd = muddled_cross()
  crossing = found(herd)[0]
  expect swap(edit herd, crossing, 5) and herd.confirmed == crossing.swapped().list()
  back = Crossing { a: crossing.swapped()[0], b: crossing.swapped()[1], gain: 9.0 }
  expect not swap(edit herd, back, 5)
}

// Two animals walk side by side for 40 frames, 0.8 m apart. The tracker takes each for the other
// at every one of `muddles`, and gives both a new id at `renamed`.
fn side_by_side(muddles: [Int], renamed: Int = 40) -> Herd {
  herd_of([0, 1].map(side => List.filled_by(40, frame => Point {
    frame,
    x: 1000 * frame,
    y: 800 * side,
    fragment: "{(side + muddles.count(it => it <= frame)) % 2} {frame >= renamed}",
  })))
}

fn accept_joins(edit herd: Herd) {
  for proposal in proposals.propose(herd, Limits { top_speed: 5, longest_gap: 10 }) {
    proposals.accept(edit herd, proposal.join, 5)
  }
}

fn muddled_frames(herd: Herd) -> List<Int> {
  found(herd).filter(it => it.is_likely_swap()).map(it => Int(it.frame(herd)))
}

test "two animals that stay close can be muddled twice" {
  expect muddled_frames(side_by_side([10, 30])) == [10, 30]
}

test "accepting the joins beside a muddle doesn't hide it" {
  var herd = side_by_side([10], renamed: 9)
  accept_joins(edit herd)
  expect herd.confirmed.size == 2 and muddled_frames(herd) == [10]
}

test "wherever a pair is muddled or lost, taking the proposals gives each its own path" {
  for first in 5..12 {
    for second in first + 3..18 {
      for renamed in 3..20 {
        var herd = side_by_side([first, second], renamed: renamed)
        accept_joins(edit herd)
        while found(herd).first_where(it => it.is_likely_swap()) is some(crossing) {
          expect swap(edit herd, crossing, 5)
        }

        sides = paths_of(herd).values().map(path => Set.of(path.map(id => herd.point(id).y)).size)
        expect (first, second, renamed, sides) == (first, second, renamed, [1, 1].list())
      }
    }
  }
}

test "in a long rest, neighbors are weighed only where they move, as when they're muddled" {
  (left, right) = (walk("p", 30, 999, 36.0, 80.0), walk("q", 30, 999, 36.5, 80.0))
  swapped = walk("p", 1000, 1829, 36.5, 80.0) + walk("q", 1000, 1829, 36.0, 80.0)
  herd = herd_of([walk_to_water(), rest_at_water(1829), left, right, swapped])
  expect muddled_frames(herd).size == 2 and muddled_frames(herd)[1] == 1000
  expect near_points(herd.recording, paths_of(herd)).size < 10
}
