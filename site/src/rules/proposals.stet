// The joins that the page proposes. `is_proposable` is the rule for what may be proposed, and the
// rest of this file only chooses among the joins that pass it.
import ./durations { LongestGap, lasts_over }
import ./fit { End }
import ./herd { Herd, Join, Track, has_ends_apart, is_between }
import ./paths { paths_of }
import ./recording { PointId }
import ./speed { TopSpeed, is_reachable }

part rivals

pub data Limits { top_speed: TopSpeed, longest_gap: LongestGap }

pub table Verdict | label: Str {
  clear           | "Clear"
  close_call      | "Close call"
  long_shot       | "Long shot"
}

// `rivals` are the other joins, for either end, that fit nearly as well.
pub data Proposal { join: Join, surprise: F64, turn: F64?, rivals: List<Join> = [] }

const most_clear_surprise = 6.5
const most_surprise = 16.0

// For each loose end. Without a limit, a very long gap would make millions of candidates.
const most_choices = 20

pub fn Proposal.verdict(self) -> Verdict {
  if not @rivals.is_empty() { return :close_call }
  if @surprise <= most_clear_surprise { :clear } else { :long_shot }
}

// A join may be proposed only from the end of one track to the start of another, so it can't come
// between the ends of a confirmed join.
pub spec fn is_proposable(herd: Herd, join: Join, top_speed: TopSpeed) -> Bool {
  is_last(herd.tracks, join.from)
    and is_first(herd.tracks, join.to)
    and is_reachable(herd.point(join.from), herd.point(join.to), herd.recording.rate, top_speed)
    and not (herd.is_animal(herd.tracks[join.from]) and herd.is_animal(herd.tracks[join.to]))
    and every ruling in herd.forbidden { has_ends_apart(tracks_after(herd, join), ruling) }
}

// This is frames ÷ rate ≤ seconds, where the rate and the seconds are both kept in thousandths.
spec fn is_within(herd: Herd, join: Join, longest_gap: LongestGap) -> Bool {
  frames = herd.point(join.to).frame - herd.point(join.from).frame
  frames * 1_000_000 <= longest_gap.units * herd.recording.rate.units
}

// The track that each point would be on after a join. An animal takes in a piece from the pile.
spec fn tracks_after(herd: Herd, join: Join) -> [Track] {
  (a, b) = (herd.tracks[join.from], herd.tracks[join.to])
  kept = if herd.is_animal(b) { b } else { a }
  herd.tracks.map(track => if track == a or track == b { kept } else { track })
}

spec fn is_last(tracks: [Track], id: PointId) -> Bool {
  id < tracks.size and every later in id + 1..tracks.size { tracks[later] != tracks[id] }
}

spec fn is_first(tracks: [Track], id: PointId) -> Bool {
  id < tracks.size and every earlier in 0..id { tracks[earlier] != tracks[id] }
}

// Whether she has said that two tracks are different animals, by forbidding a join between any of
// their points, or by giving each its own lane.
fn are_kept_apart(herd: Herd, a: Track, b: Track) -> Bool {
  (herd.is_animal(a) and herd.is_animal(b))
    or herd.forbidden.any(join => is_between(herd.tracks, join, a, b))
}

// The best join for each loose end, in order of time. No end is in two of them.
pub fn propose(herd: Herd, limits: Limits) -> List<Proposal> {
  claim every proposal in result { is_proposable(herd, proposal.join, limits.top_speed) }
  claim every proposal in result { is_within(herd, proposal.join, limits.longest_gap) }

  var all = candidates(herd, limits)
  all.sort_by(proposal => proposal.surprise.ordered_bits())
  contests = Contests(herd, all)

  var chosen = List<Proposal>(), left = Set<PointId>(), reached = Set<PointId>()
  for best in all {
    if left.has(best.join.from) or reached.has(best.join.to) { continue }
    left.add(best.join.from)
    reached.add(best.join.to)
    chosen.push(Proposal { ..best, rivals: contests.rivals_of(herd, best) })
  }

  chosen.sort_by(proposal => proposal.join.from)
  chosen
}

fn candidates(herd: Herd, limits: Limits) -> List<Proposal> {
  claim every proposal in result { is_proposable(herd, proposal.join, limits.top_speed) }
  claim every proposal in result { is_within(herd, proposal.join, limits.longest_gap) }

  (stops, starts) = loose_ends(herd)
  var found = List<Proposal>()
  for stop in stops { found.append(choices_for(herd, stop, starts, limits)) }
  found
}

fn choices_for(herd: Herd, stop: End, starts: [End], limits: Limits) -> List<Proposal> {
  proved require is_last(herd.tracks, stop.id)
    and every start in starts { is_first(herd.tracks, start.id) }
  claim every proposal in result { is_proposable(herd, proposal.join, limits.top_speed) }
  claim every proposal in result { is_within(herd, proposal.join, limits.longest_gap) }

  (frame, rate) = (herd.point(stop.id).frame, herd.recording.rate)
  var choices = List<Proposal>()
  for i in starts.partition_point(start => herd.point(start.id).frame <= frame)..starts.size {
    if lasts_over(herd.point(starts[i].id).frame - frame, limits.longest_gap, rate) { break }
    if candidate(herd, stop, starts[i], limits.top_speed) is some(proposal) {
      choices.push(proposal)
    }
  }

  choices.sort_by(proposal => proposal.surprise.ordered_bits())
  choices.truncate(most_choices)
  choices
}

fn candidate(herd: Herd, stop: End, start: End, top_speed: TopSpeed) -> Proposal? {
  proved require is_last(herd.tracks, stop.id) and is_first(herd.tracks, start.id)
  claim if result is some(proposal) { is_proposable(herd, proposal.join, top_speed) }

  recording = herd.recording
  surprise = fit.surprise(recording, stop, start)
  if surprise > most_surprise { return none }
  if not is_reachable(herd.point(stop.id), herd.point(start.id), recording.rate, top_speed) {
    return none
  }

  if are_kept_apart(herd, herd.tracks[stop.id], herd.tracks[start.id]) { return none }
  Proposal {
    join: Join { from: stop.id, to: start.id },
    surprise,
    turn: fit.turn(recording, stop, start),
  }
}

// Where each track stops, and where each starts, the earliest first.
fn loose_ends(herd: Herd) -> (List<End>, List<End>) {
  claim every stop in result.0 { is_last(herd.tracks, stop.id) }
  claim every start in result.1 { is_first(herd.tracks, start.id) }

  var stops = List<End>(), starts = List<End>()
  for _, path in paths_of(herd) {
    stops.push(fit.leaving(herd.recording, path))
    starts.push(fit.arriving(herd.recording, path))
  }

  starts.sort_by(start => start.id)
  (stops, starts)
}

// Makes a join that was proposed. It's tested again, since the herd may have changed: two joins
// that are each allowed may together link the ends of a forbidden one.
pub fn accept(edit herd: Herd, join: Join, top_speed: TopSpeed) -> ignorable Bool {
  claim result == is_proposable(old herd, join, top_speed)
  claim if result {
    herd.tracks[join.from] == herd.tracks[join.to]
  } else {
    identical(herd, old herd)
  }

  // No point is added, dropped or moved, and no other track changes.
  claim identical(herd.recording, (old herd).recording)
  claim if result { herd.tracks == tracks_after(old herd, join) }

  // The join is confirmed, which protects it from later proposals. No other ruling comes or goes.
  claim every ruling: Join {
    herd.confirmed.has(ruling) == ((old herd).confirmed.has(ruling) or (result and ruling == join))
  }

  claim every ruling: Join {
    herd.forbidden.has(ruling) == (old herd).forbidden.has(ruling)
  }

  // No animal gains or loses a lane or a name.
  claim every track: Track { herd.animals.get(track) == (old herd).animals.get(track) }

  (a, b) =
    (herd.tracks.get(join.from) else return false, herd.tracks.get(join.to) else return false)
  if not is_reachable(herd.point(join.from), herd.point(join.to), herd.recording.rate, top_speed) {
    return false
  }

  if herd.tracks[join.from + 1..].has(a) or herd.tracks[..join.to].has(b) { return false }
  if are_kept_apart(herd, a, b) { return false }
  herd.join(a, b) is not none
}
