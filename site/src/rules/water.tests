import ./helpers { herd_of, walk }
import ./paths { paths_of }

const hole = Ring { x: 10_000, y: 0, radius: 5000 }

fn stay_and_visits(
  fragments: [List<Point>],
  longest_gap: LongestGap = 10,
) -> (Stay, List<(Int, Int)>) {
  herd = herd_of(fragments)
  path = paths_of(herd)[0]
  (
    stay(herd.recording, path, hole, longest_gap),
    visits(herd.recording, path, hole, longest_gap).map(it => (Int(it.first), Int(it.last))),
  )
}

test "the edge is at the water, and a corner of the square round it isn't" {
  expect hole.contains(Point { frame: 0, x: 13_000, y: -4000, fragment: "" })
  expect not hole.contains(Point { frame: 0, x: 13_001, y: -4000, fragment: "" })
}

test "an animal that walks through and back visits twice" {
  there_and_back = [walk("a", 0, 20, 0.0, 0.0, dx: 1.0), walk("a", 21, 28, 19.0, 0.0, dx: -1.0)]
  expect stay_and_visits(there_and_back) == (Stay { frames: 13 }, [(5, 15), (25, 28)])
}

test "a gap counts only if the animal was at the water on both sides of it" {
  lost_there = [
    walk("a", 0, 2, 10.0, 0.0), walk("a", 6, 7, 11.0, 0.0), walk("a", 20, 22, 30.0, 0.0),
  ]
  expect stay_and_visits(lost_there) == (Stay { frames: 7, unseen: 3 }, [(0, 7)])
}

test "a step that missed no sighting counts, even if it's over the longest gap" {
  once_a_minute = [0, 60, 120, 210, 301].map(frame => walk("a", frame, frame, 10.0, 0.0))
  expect stay_and_visits(once_a_minute) == (Stay { frames: 210, left_out: 91 }, [(0, 210)])
}

test "one sighting at the water takes no time" {
  expect stay_and_visits([walk("a", 0, 2, 0.0, 0.0, dx: 10.0)]) == (Stay {}, [])
}

test "the visits add up to the stay" (steps: List<(u8, u8)>, seconds: u8) {
  var points = walk("a", 0, 0, 0.0, 0.0)
  for (gap, x) in steps {
    frame = points[points.size - 1].frame + 1 + gap
    points.append(walk("a", frame, frame, F64(x % 20), 0.0))
  }

  (total, spans) = stay_and_visits([points], LongestGap.units(1000 * seconds + 500))
  expect total.frames == spans.sum(((first, last)) => last - first)
}

test "the first guess is where an animal lingered" {
  herd = herd_of([walk("a", 0, 40, 0.0, 0.0, dx: 1.0), walk("b", 0, 40, 30.0, 12.0)])
  expect guess(herd.recording) == Ring { x: 30_000, y: 12_000, radius: 5000 }
}
