// Finds the joins that fit nearly as well as a proposed one, which make it a close call.
part of proposals

const least_clear_lead = 2.5

// The candidates that compete for each end, and the frames that each track runs between.
type Contests {
  leaving: Map<PointId, List<Proposal>>,
  reaching: Map<PointId, List<Proposal>>,
  spans: Map<Track, (Int, Int)>,
}

fn Contests.new(herd: Herd, all: [Proposal]) -> Contests {
  var contests = Contests { leaving: Map(), reaching: Map(), spans: Map() }
  for proposal in all {
    contests.leaving.get_or_insert(proposal.join.from, []).push(proposal)
    contests.reaching.get_or_insert(proposal.join.to, []).push(proposal)
  }

  for id, track in herd.tracks {
    frame = herd.point(id).frame
    contests.spans.get_or_insert(track, (frame, frame)).1 = frame
  }

  contests
}

// A track that comes wholly before or after the chosen one is no rival, since the same animal
// could be both.
fn Contests.rivals_of(self, herd: Herd, chosen: Proposal) -> List<Join> {
  (from, to) = (herd.tracks[chosen.join.from], herd.tracks[chosen.join.to])
  others = @leaving[chosen.join.from].filter(other => @overlap(herd.tracks[other.join.to], to))
    + @reaching[chosen.join.to].filter(other => @overlap(herd.tracks[other.join.from], from))
  others
    .filter(
      other => other.join != chosen.join and other.surprise < chosen.surprise + least_clear_lead
    )
    .map(other => other.join)
}

fn Contests.overlap(self, a: Track, b: Track) -> Bool {
  @spans[a].0 <= @spans[b].1 and @spans[b].0 <= @spans[a].1
}
