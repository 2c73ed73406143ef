import ./helpers { herd_of, name, point_of, spelled, track_of, walk }

fn side_by_side() -> Herd {
  herd_of([walk("a", 0, 3, 0.0, 0.0), walk("b", 0, 3, 0.0, 1.0)])
}

fn step(herd: Herd, from: (Str, Frame), to: (Str, Frame)) -> Join {
  Join { from: point_of(herd, from.0, from.1), to: point_of(herd, to.0, to.1) }
}

test "a fragment that's in two places at once loses neither point" {
  herd = herd_of([walk("a", 0, 2, 0.0, 0.0), walk("a", 1, 1, 9.0, 9.0)])
  expect herd.tracks == [0, 0, 1, 0]
}

test "points that have no fragment are each a track" {
  expect herd_of([walk("", 0, 2, 0.0, 0.0)]).tracks == [0, 1, 2]
}

test "a cut sends the tail to the pile, and forbids joining it again" {
  var herd = side_by_side()
  name(edit herd, 0, "Asha")
  tail = herd.cut(0, 2) else panic("there are points on both sides")
  expect spelled(herd, 0) == "a0 a1" and spelled(herd, tail) == "a2 a3"
  expect herd.is_animal(0) and not herd.is_animal(tail)
  expect herd.forbidden == [step(herd, ("a", 1), ("a", 2))]
}

test "a cut needs points on both sides" {
  var herd = side_by_side()
  expect herd.cut(0, 0) is none and herd.cut(0, 4) is none and herd.cut(7, 2) is none
  expect herd == side_by_side()
}

test "a swap trades tails, and confirms both new joins" {
  var herd = side_by_side()
  expect herd.swap_tails(0, 1, 2)
  expect spelled(herd, 0) == "a0 a1 b2 b3" and spelled(herd, 1) == "b0 b1 a2 a3"
  expect herd.confirmed == [step(herd, ("a", 1), ("b", 2)), step(herd, ("b", 1), ("a", 2))]
}

test "a swap can hand a tail to a track that has ended" {
  var herd = herd_of([walk("a", 0, 1, 0.0, 0.0), walk("b", 0, 3, 0.0, 1.0)])
  expect herd.swap_tails(0, 1, 2)
  expect spelled(herd, 0) == "a0 a1 b2 b3" and spelled(herd, 1) == "b0 b1"
}

test "a swap that would only rename two tracks, or empty one, is refused" {
  var herd = herd_of([walk("a", 0, 1, 0.0, 0.0), walk("b", 3, 4, 0.0, 1.0)])
  expect not herd.swap_tails(0, 1, 0) and not herd.swap_tails(0, 1, 2)
  expect not herd.swap_tails(0, 0, 1) and not herd.swap_tails(0, 7, 1)
}

test "her own swap withdraws the rulings that it contradicts, and no others" {
  var herd = side_by_side()
  (kept, broken) = (step(herd, ("a", 0), ("a", 1)), step(herd, ("a", 1), ("a", 2)))
  herd.confirm(kept)
  herd.confirm(broken)
  herd.forbid(step(herd, ("a", 1), ("b", 2)))
  herd.forbid(step(herd, ("a", 2), ("b", 3)))
  expect herd.swap_tails(0, 1, 2)
  expect herd.confirmed.has(kept) and not herd.confirmed.has(broken)
  expect herd.forbidden == [step(herd, ("a", 2), ("b", 3))]
}

test "a join keeps the animal, whichever side it's on" {
  var herd = herd_of([walk("a", 0, 1, 0.0, 0.0), walk("b", 3, 4, 0.0, 1.0)])
  name(edit herd, 1, "Asha")
  expect herd.join(0, 1) == 1
  expect spelled(herd, 1) == "a0 a1 b3 b4" and herd.is_animal(1)
  expect herd.confirmed == [step(herd, ("a", 1), ("b", 3))]
}

test "a fragment can fill a gap in a track" {
  var herd =
    herd_of([walk("a", 0, 0, 0.0, 0.0), walk("b", 2, 3, 0.0, 1.0), walk("a", 5, 5, 0.0, 0.0)])
  expect herd.join(0, 1) == 0 and spelled(herd, 0) == "a0 b2 b3 a5"
  expect herd.confirmed == [step(herd, ("a", 0), ("b", 2)), step(herd, ("b", 3), ("a", 5))]
}

test "tracks that share even one frame can't be joined" {
  var herd = herd_of([walk("a", 0, 2, 0.0, 0.0), walk("b", 2, 4, 0.0, 1.0)])
  expect herd.join(0, 1) is none and track_of(herd, "b", 2) == 1
}

test "a forbidden join can be allowed again" {
  var herd = side_by_side()
  join = step(herd, ("a", 1), ("b", 2))
  herd.forbid(join)
  herd.forbid(join)
  expect herd.forbidden == [join]
  herd.allow(join)
  expect herd.forbidden.is_empty()
}

test "a cut keeps her other rulings, and withdraws only a confirmed join that it runs through" {
  var herd = side_by_side()
  (early, across) = (step(herd, ("a", 0), ("a", 1)), step(herd, ("a", 0), ("a", 3)))
  (late, beside) = (step(herd, ("a", 2), ("a", 3)), step(herd, ("b", 1), ("b", 2)))
  for join in [early, across, late, beside] { herd.confirm(join) }
  apart = step(herd, ("b", 0), ("a", 3))
  herd.forbid(apart)
  expect herd.cut(0, 2) is not none
  expect herd.confirmed == [early, late, beside]
  expect herd.forbidden == [apart, step(herd, ("a", 1), ("a", 2))]
}
