import ./helpers { herd_of, name, point_of, spelled, track_of, walk }

const limits = Limits { top_speed: 5, longest_gap: 10 }

fn said(herd: Herd, proposals: [Proposal]) -> List<Text> {
  proposals.map(
    it => "{herd.point(it.join.from).fragment}>{herd.point(it.join.to).fragment} {it.verdict().name}"
  )
}

fn proposed(herd: Herd) -> List<Text> { said(herd, propose(herd, limits)) }

// One animal walks east at a meter a second, and is lost twice.
fn in_three_pieces() -> Herd {
  herd_of([
    walk("a", 0, 4, 0.0, 0.0, dx: 1.0),
    walk("b", 6, 9, 6.0, 0.0, dx: 1.0),
    walk("c", 11, 15, 11.0, 0.0, dx: 1.0),
  ])
}

test "each piece of a straight walk is joined to the next" {
  expect proposed(in_three_pieces()) == ["a>b clear", "b>c clear"]
}

test "heading decides between animals that cross behind cover, though the other is nearer" {
  herd = herd_of([
    walk("east", 0, 4, 0.0, 0.0, dx: 1.0),
    walk("west", 0, 4, 12.0, 0.5, dx: -1.0),
    walk("p", 8, 12, 4.0, 0.5, dx: -1.0),
    walk("q", 8, 12, 8.0, 0.0, dx: 1.0),
  ])
  expect proposed(herd) == ["east>q clear", "west>p clear"]
}

test "two that vanish side by side are a close call" {
  herd = herd_of([
    walk("a", 0, 4, 0.0, 0.0, dx: 1.0),
    walk("b", 0, 4, 0.0, 0.4, dx: 1.0),
    walk("p", 8, 12, 8.0, 0.0, dx: 1.0),
    walk("q", 8, 12, 8.0, 0.4, dx: 1.0),
  ])
  expect proposed(herd) == ["a>p close_call", "b>q close_call"]
}

test "an animal that comes back the way it went is a long shot" {
  herd = herd_of([walk("a", 0, 4, 0.0, 0.0, dx: 1.0), walk("b", 8, 12, 4.0, 0.0, dx: -1.0)])
  expect proposed(herd) == ["a>b long_shot"]
  expect propose(herd, limits)[0].turn == 180.0
}

test "a small turn is small when it's heading west too" {
  herd = herd_of([
    walk("a", 0, 4, 0.0, 0.0, dx: -1.0, dy: 0.1),
    walk("b", 6, 9, -6.0, 0.4, dx: -1.0, dy: -0.1),
  ])
  expect propose(herd, limits)[0].turn?.round() == 11.0
}

test "a join may need the top speed and the longest gap, but no more" {
  herd = in_three_pieces()
  expect propose(herd, Limits { top_speed: 1, longest_gap: 2 }).size == 2
  expect propose(herd, Limits { top_speed: 0.999, longest_gap: 2 }).is_empty()
  expect propose(herd, Limits { top_speed: 1, longest_gap: 1 }).is_empty()
  expect propose(herd, Limits { top_speed: 1, longest_gap: 1.5 }).is_empty()
}

test "a forbidden join gives way to the next best" {
  var herd = in_three_pieces()
  herd.forbid(Join { from: point_of(herd, "b", 9), to: point_of(herd, "c", 11) })
  herd.forbid(Join { from: point_of(herd, "a", 4), to: point_of(herd, "b", 6) })
  expect proposed(herd) == ["a>c clear"]
}

test "a forbidden join can't be made by way of a third fragment" {
  var herd = in_three_pieces()
  herd.forbid(Join { from: point_of(herd, "a", 4), to: point_of(herd, "c", 11) })
  [first, second] = propose(herd, limits) else panic("each is allowed by itself")
  expect accept(edit herd, first.join, 5)
  expect not accept(edit herd, second.join, 5)
  expect proposed(herd).is_empty()
}

test "nothing is proposed inside a confirmed join" {
  var herd = in_three_pieces()
  expect herd.join(track_of(herd, "a", 0), track_of(herd, "c", 11)) is not none
  expect proposed(herd).is_empty()
}

test "two animals are never proposed as one" {
  var herd = in_three_pieces()
  name(edit herd, 0, "Asha")
  name(edit herd, 1, "Bahati")
  expect proposed(herd) == ["b>c clear"]
}

test "a join is made once, however often it's accepted" {
  var herd = in_three_pieces()
  join = propose(herd, limits)[0].join
  expect accept(edit herd, join, 5) and not accept(edit herd, join, 5)
  expect spelled(herd, 0) == "a0 a1 a2 a3 a4 b6 b7 b8 b9" and herd.confirmed == [join]
}

test "a join that was proposed is refused once the top speed is lowered" {
  var herd = in_three_pieces()
  join = propose(herd, limits)[0].join
  expect not accept(edit herd, join, 0.999) and herd == in_three_pieces()
}
