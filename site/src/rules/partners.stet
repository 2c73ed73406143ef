// The tracks that she could join or swap with a given one by hand, the likeliest first. These
// aren't proposals: the choice is hers, so the lists go by what's possible and not by her limits.
import ./fit
import ./herd { Herd, Join, Track }
import ./paths { Path, count_before }
import ./point { Frame }
import ./recording { PointId, Recording }
import ./replay
import ./vector { Vector }

const most_from_pile = 6

// `join` is the first step that joining would make.
pub data JoinPartner { key track: Track, join: Join, surprise: F64 }
pub data SwapPartner { key track: Track, meters: F64 }

// Every animal that's never seen together with the track, and the best few from the pile.
pub fn to_join(herd: Herd, paths: Map<Track, Path>, track: Track) -> List<JoinPartner> {
  own = paths.get(track) else return []
  frames = Set.of(own.map(id => herd.point(id).frame))
  var found = List<JoinPartner>()
  for other, path in paths {
    if path.any(id => frames.has(herd.point(id).frame)) { continue }
    (earlier, later) = if own[0] < path[0] { (own[..], path[..]) } else { (path[..], own[..]) }
    head = earlier[..count_before(herd.recording, earlier, herd.point(later[0]).frame)]
    (from, to) = (fit.leaving(herd.recording, head), fit.arriving(herd.recording, later))
    found.push(JoinPartner {
      track: other,
      join: Join { from: from.id, to: to.id },
      surprise: fit.surprise(herd.recording, from, to),
    })
  }

  found.sort_by(partner => partner.surprise.ordered_bits())
  best =
    found.filter(partner => not herd.is_animal(partner.track)).first_items(most_from_pile).list()
  found.filter(partner => herd.is_animal(partner.track) or best.has(partner))
}

// The tracks that are under way at the frame, or within `slack` frames of it.
pub fn to_swap(
  herd: Herd,
  paths: Map<Track, Path>,
  track: Track,
  frame: Frame,
  slack: Int,
) -> List<SwapPartner> {
  recording = herd.recording
  own = paths.get(track) else return []
  here = place_near(recording, own, frame, slack) else return []
  var found = List<SwapPartner>()
  for other, path in paths {
    if other == track
        or not (runs_through(recording, own, frame) or runs_through(recording, path, frame)) {
      continue
    }

    there = place_near(recording, path, frame, slack) else continue
    found.push(SwapPartner { track: other, meters: here.distance_to(there) })
  }

  found.sorted_by(partner => partner.meters.ordered_bits())
}

// Whether a path has points both before a frame and from it on, so that it can be cut there.
pub fn runs_through(recording: Recording, path: [PointId], frame: Frame) -> Bool {
  0 < count_before(recording, path, frame) < path.size
}

fn place_near(recording: Recording, path: [PointId], frame: Frame, slack: Int) -> Vector? {
  span = recording.span_of(path)
  nearest = Int(frame).clamp(span.first, span.last)
  if (nearest - frame).abs() > slack { return none }
  replay.pose_at(recording, path, F64(nearest))?.place
}
