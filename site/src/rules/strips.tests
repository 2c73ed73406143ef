import ./helpers { herd_of, walk }
import ./herd { Join }
import ./paths { paths_of }

fn strips(herd: Herd) -> List<Strip> { strips_of(herd, paths_of(herd), 2, 0).values() }

test "a strip breaks at a gap and at a confirmed join, and marks a leap" {
  var herd = herd_of([walk("a", 0, 5, 0.0, 0.0, dx: 2.0), walk("a", 8, 9, 16.1, 0.0)])
  herd.confirm(Join { from: 1, to: 2 })
  [strip] = strips(herd) else panic("there's one track")
  expect strip.pieces.map(it => "{it.first}-{it.last}") == ["0-1", "2-5", "8-9"]
  expect strip.span == Span { first: 0, last: 9 } and strip.leaps == [8]
}

test "the pile's rows have every strip once, and none that overlap" (spans: List<(u8, u8)>) {
  if spans.is_empty() { return }
  pile = strips(
    herd_of(
      List.filled_by(
        spans.size,
        i => walk("{i}", spans[i].0, Int(spans[i].0) + spans[i].1 % 9, 0.0, 0.0),
      )
    )
  )
  rows = pack(pile)
  expect rows.flatten().sorted_by(strip => strip.track) == pile
  for row in rows {
    for i in 1..row.size { expect row[i - 1].span.last < row[i].span.first }
  }
}
