import ./helpers { herd_of, walk }

const hole = Ring { x: 10_000, y: 0, radius: 5000 }

test "the edge is at the water, and a corner of the square round it isn't" {
  expect hole.contains(Point { frame: 0, x: 13_000, y: -4000, fragment: "" })
  expect not hole.contains(Point { frame: 0, x: 13_001, y: -4000, fragment: "" })
}

test "the first guess is where an animal lingered" {
  herd = herd_of([walk("a", 0, 40, 0.0, 0.0, dx: 1.0), walk("b", 0, 40, 30.0, 12.0)])
  expect Ring.guess(herd.recording) == Ring { x: 30_000, y: 12_000, radius: 5000 }
}
