import ./crossings
import ./helpers { rest_at_water }
import ./herd { Herd, Join }
import ./paths { paths_of }
import ./proposals { Limits }

const limits = Limits { top_speed: 5, longest_gap: 10 }

fn zebra_at(sample: Sample, id: Size) -> Int? {
  point = sample.recording.points[id]
  sample.truth.get((point.fragment, point.frame))
}

fn is_true(sample: Sample, join: Join) -> Bool {
  zebra_at(sample, join.from) is some(zebra) and zebra_at(sample, join.to) == zebra
}

test "most joins are clear, and at most one in a hundred of those is wrong" {
  expect_good_joins(other_seed => film(other_seed))
}

test "that holds if the recording goes on to hours of a herd that's standing" {
  set_time_limit(120s)
  standing = rest_at_water(30_000).map(it => Point { ..it, frame: 1000 + 5 * it.frame })
  expect_good_joins(other_seed => {
    sample = film(other_seed)
    Sample {
      ..sample,
      recording: Recording.of(sample.recording.points + standing, 5) else panic("there are points"),
    }
  })
}

fn expect_good_joins(sample_of: fn(Int) -> Sample) {
  var all = 0, clear = 0, wrong = 0
  for other_seed in 1..=8 {
    sample = sample_of(other_seed)
    for proposal in proposals.propose(Herd(Frozen.of(sample.recording)), limits) {
      all += 1
      if proposal.verdict() != :clear { continue }
      clear += 1
      if not is_true(sample, proposal.join) { wrong += 1 }
    }
  }

  expect clear * 4 > all * 3 and wrong * 100 <= clear
}

fn mended(sample: Sample) -> Herd {
  var herd = Herd(Frozen.of(sample.recording))
  while proposals.propose(herd, limits) is [_, ..] {
    for proposal in proposals.propose(herd, limits) {
      proposals.accept(edit herd, proposal.join, 5)
    }
  }

  for crossing in crossings.doubtful(herd, paths_of(herd), 5) {
    if crossing.is_likely_swap() { crossings.swap(edit herd, crossing, 5) }
  }

  herd
}

test "taking every proposal gives back the eight zebra, and leaves out the five birds" {
  sample = film()
  paths = paths_of(mended(sample)).values()
  expect paths.all(path => path.all(id => zebra_at(sample, id) == zebra_at(sample, path[0])))
  expect paths.filter_map(path => zebra_at(sample, path[0])).sorted() == [0, 1, 2, 3, 4, 5, 6, 7]
  expect paths.size == 8 + 5
}
