import ./helpers { herd_of, walk }
import ./paths { paths_of }

type Few = Int where 0 <= it <= 6

fn scattered(spans: [(Few, Few)]) -> Herd {
  herd_of(
    List.filled_by(spans.size, i => walk("{i}", spans[i].0, spans[i].0 + spans[i].1, F64(i), 0.0))
  )
}

test "the menus offer just what the herd will do" (spans: List<(Few, Few)>, frame: Few) {
  if spans.is_empty() { return }
  herd = scattered(spans.first_items(7))
  paths = paths_of(herd)
  for a, _ in paths {
    for b, _ in paths {
      var joined = copy herd
      expect to_join(herd, paths, a).any(it => it.track == b) == (joined.join(a, b) is not none)
      expect to_swap(herd, paths, a, frame, 99).any(it => it.track == b)
        == herd.can_swap(a, b, frame)
    }
  }
}

test "the nearest track is first, and one that ended long ago is left out" {
  herd = herd_of([
    walk("a", 0, 9, 0.0, 0.0), walk("far", 0, 9, 9.0, 0.0), walk("near", 0, 6, 3.0, 4.0),
    walk("gone", 0, 5, 1.0, 0.0),
  ])
  expect to_swap(herd, paths_of(herd), 0, 8, 2)
    == [SwapPartner { track: 2, meters: 5.0 }, SwapPartner { track: 1, meters: 9.0 }]
}
