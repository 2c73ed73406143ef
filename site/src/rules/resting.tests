// What's proposed for a herd that walks for a short while, and rests for a long one.
import ./crossings
import ./helpers { herd_of, rest_at_water, walk_to_water }
import ./herd { Herd }
import ./paths { paths_of }
import ./proposals { Limits }
import ./speed { TopSpeed }

fn proposed(herd: Herd, top_speed: TopSpeed) -> List<Text> {
  joins = proposals.propose(herd, Limits { top_speed, longest_gap: 10 }).map(
    it => "{herd.point(it.join.from).fragment}>{herd.point(it.join.to).fragment} {it.verdict().name}"
  )
  swaps = crossings.doubtful(herd, paths_of(herd), top_speed).map(
    it => "{herd.point(it.a.to).fragment}×{herd.point(it.b.to).fragment} {if it.is_likely_swap() { "muddled" } else { "unsure" }}"
  )
  (joins + swaps).sorted()
}

fn plain_mends() -> List<Text> {
  List.filled_by(12, i => if i % 2 == 0 {
    "{i / 2}a>{i / 2}b clear"
  } else {
    "{i / 2}b>{i / 2}c clear"
  }) + ["u×v muddled"]
}

test "a rest of ten minutes, half an hour or eight hours hides no join or muddle in the walk" {
  set_time_limit(120s)
  for last in [629, 1829, 30_029] {
    expect (last, proposed(herd_of([walk_to_water(), rest_at_water(last)]), 3))
      == (last, plain_mends())
  }
}
