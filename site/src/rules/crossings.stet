// Finds where two tracks pass close together, and would run more smoothly with their tails swapped.
import ./fit { End }
import ./herd { Herd, Join, Track, are_swapped, has_ends_together }
import ./paths { Path, count_before }
import ./point { Frame }
import ./recording { PointId, Recording }
import ./speed { TopSpeed, is_reachable }

// The steps that two tracks take into the same frame. `gain` is how much less surprising the steps
// would be if each went to the other's point.
pub data Crossing { a: Join, b: Join, gain: F64 }

const least_gain = -0.5
const least_likely_gain = 1.5

pub fn Crossing.is_likely_swap(self) -> Bool { @gain >= least_likely_gain }
pub fn Crossing.frame(self, herd: Herd) -> Frame { herd.point(@a.to).frame }

// The two joins that a swap would make.
pub fn Crossing.swapped(self) -> [Join; 2] {
  [Join { from: @a.from, to: @b.to }, Join { from: @b.from, to: @a.to }]
}

// A swap is two proposed joins, so it's held to the same rules. Both keep to the top speed, and it
// neither parts the ends of a confirmed join nor brings together those of a forbidden one.
pub spec fn is_proposable(herd: Herd, crossing: Crossing, top_speed: TopSpeed) -> Bool {
  (a, b) = (herd.tracks[crossing.a.to], herd.tracks[crossing.b.to])
  frame = herd.point(crossing.a.to).frame
  a != b
    and is_new_step(herd, Join { from: crossing.a.from, to: crossing.b.to }, a, b, frame, top_speed)
    and is_new_step(herd, Join { from: crossing.b.from, to: crossing.a.to }, b, a, frame, top_speed)
    and every ruling in herd.confirmed { would_share_track(herd, ruling, a, b, frame) }
    and every ruling in herd.forbidden { not would_share_track(herd, ruling, a, b, frame) }
}

spec fn is_new_step(
  herd: Herd,
  step: Join,
  from: Track,
  to: Track,
  frame: Frame,
  top_speed: TopSpeed,
) -> Bool {
  herd.step_across(from, to, frame) == step
    and is_reachable(herd.point(step.from), herd.point(step.to), herd.recording.rate, top_speed)
}

// After a swap, each track's head goes with the other's tail.
spec fn would_share_track(herd: Herd, join: Join, a: Track, b: Track, frame: Frame) -> Bool {
  (from, to) = (herd.tracks[join.from], herd.tracks[join.to])
  is_across = (herd.point(join.from).frame < frame) != (herd.point(join.to).frame < frame)
  if is_across and (from == a or from == b) { to == a + b - from } else { to == from }
}

fn is_swappable(herd: Herd, crossing: Crossing, top_speed: TopSpeed) -> Bool {
  claim result == is_proposable(herd, crossing, top_speed)

  (a, b, frame) = (herd.tracks[crossing.a.to], herd.tracks[crossing.b.to], crossing.frame(herd))
  a != b
    and herd.step_across(a, b, frame) == crossing.swapped()[0]
    and herd.step_across(b, a, frame) == crossing.swapped()[1]
    and crossing.swapped().all(
      join => is_reachable(
        herd.point(join.from),
        herd.point(join.to),
        herd.recording.rate,
        top_speed,
      )
    )
    and herd.confirmed.all(
      join => track_after(herd, join.from, a, b, frame) == track_after(herd, join.to, a, b, frame)
    )
    and herd.forbidden.all(
      join => track_after(herd, join.from, a, b, frame) != track_after(herd, join.to, a, b, frame)
    )
}

// The track that a point would be on after a swap.
fn track_after(herd: Herd, id: PointId, a: Track, b: Track, frame: Frame) -> Track {
  track = herd.tracks[id]
  if herd.point(id).frame < frame {
    track
  } else if track == a {
    b
  } else if track == b {
    a
  } else {
    track
  }
}

// The crossings that she hasn't yet ruled on, in order of time.
pub fn doubtful(herd: Herd, paths: Map<Track, Path>, top_speed: TopSpeed) -> List<Crossing> {
  claim every crossing in result { is_proposable(herd, crossing, top_speed) }

  best_of_each_encounter(herd, paths)
    .filter(crossing => crossing.gain >= least_gain and not is_settled(herd, crossing))
    .filter(crossing => is_swappable(herd, crossing, top_speed))
}

// Two animals stay close for several frames, and only the likeliest of those is worth asking about.
fn best_of_each_encounter(herd: Herd, paths: Map<Track, Path>) -> List<Crossing> {
  var found = List<Crossing>()

  // Each pair's place in `found`, and its last frame.
  var latest = Map<(Track, Track), (Size, Int)>()
  for (p, q) in near_points(herd.recording, paths) {
    crossing = crossing_at(herd, paths, p, q) else continue
    (a, b, frame) = (herd.tracks[p], herd.tracks[q], herd.point(p).frame)
    pair = (min(a, b), max(a, b))
    if latest.get(pair) is some((place, last))
        and frame - last <= herd.recording.beat()
        and not are_two_muddles(herd, found[place], crossing) {
      if crossing.gain > found[place].gain { found[place] = crossing }
      latest[pair] = (place, frame)
    } else {
      latest[pair] = (found.size, frame)
      found.push(crossing)
    }
  }

  found.sorted_by(crossing => crossing.a.to)
}

// A pair that stays close for long may be muddled again.
fn are_two_muddles(herd: Herd, earlier: Crossing, later: Crossing) -> Bool {
  earlier.is_likely_swap()
    and later.is_likely_swap()
    and later.frame(herd) - earlier.frame(herd) > herd.recording.beat()
}

// The pairs of points that are in one frame, and less than a beat's brisk walk apart. A herd may
// stand close for hours, and weighing every pair of it in every frame would be slow. So two that
// are both at rest have to be as near as its pace at rest would take them.
fn near_points(recording: Recording, paths: Map<Track, Path>) -> List<(PointId, PointId)> {
  points = recording.points
  range = 1000.0 * recording.brisk_walk()
  (is_resting, resting_range) = match recording.pace.at_rest {
    some(at_rest) =>
      (resting_points(recording, paths), range * F64(at_rest) / F64(recording.pace.brisk))
    none => (List.filled(points.size, false), range)
  }

  var pairs = List<(PointId, PointId)>()
  for p, point in points {
    for q in p + 1..points.size {
      if points[q].frame != point.frame { break }
      (dx, dy) = (F64(points[q].x - point.x), F64(points[q].y - point.y))
      squared = dx * dx + dy * dy
      if squared >= range * range { continue }
      if is_resting[p] and is_resting[q] and squared >= resting_range * resting_range { continue }
      pairs.push((p, q))
    }
  }

  pairs
}

// For each point, whether it's about where its track was a beat earlier.
fn resting_points(recording: Recording, paths: Map<Track, Path>) -> List<Bool> {
  var is_resting = List.filled(recording.points.size, false)
  back = recording.beat() / recording.stride
  reach = recording.pace.standing_reach(recording.seconds(recording.beat()))
  for _, path in paths {
    for i in back..path.size {
      (earlier, now) = (recording.points[path[i - back]], recording.points[path[i]])
      is_resting[path[i]] = earlier.place().distance_to(now.place()) < reach
    }
  }

  is_resting
}

fn crossing_at(herd: Herd, paths: Map<Track, Path>, p: PointId, q: PointId) -> Crossing? {
  recording = herd.recording
  (a_head, a_tail) = try ends_at(recording, paths[herd.tracks[p]], herd.point(p).frame)
  (b_head, b_tail) = try ends_at(recording, paths[herd.tracks[q]], herd.point(q).frame)
  kept = fit.surprise(recording, a_head, a_tail) + fit.surprise(recording, b_head, b_tail)
  swapped = fit.surprise(recording, a_head, b_tail) + fit.surprise(recording, b_head, a_tail)
  Crossing {
    a: Join { from: a_head.id, to: p },
    b: Join { from: b_head.id, to: q },
    gain: kept - swapped,
  }
}

// The two ends that a path would have if it were cut before one of its points.
fn ends_at(recording: Recording, path: [PointId], frame: Frame) -> (End, End)? {
  at = count_before(recording, path, frame)
  if at == 0 { return none }
  (fit.leaving(recording, path[..at]), fit.arriving(recording, path[at..]))
}

// She has ruled on a crossing if both tracks have a confirmed join that ends within a beat of it.
// That needn't be at the very frame, since she may have swapped the tails by hand. A join that
// only mends a break between fragments isn't enough to set a likely muddle aside.
fn is_settled(herd: Herd, crossing: Crossing) -> Bool {
  frame = crossing.frame(herd)
  [crossing.a.to, crossing.b.to].all(
    id => herd.confirmed.any(
      join => herd.tracks[join.to] == herd.tracks[id]
        and (herd.point(join.to).frame - frame).abs() <= herd.recording.beat()
        and not (crossing.is_likely_swap() and starts_fragment(herd, join.to))
    )
  )
}

fn starts_fragment(herd: Herd, id: PointId) -> Bool {
  herd.recording.points[..id].last_where(point => point.fragment == herd.point(id).fragment) is none
}

// Makes a swap that was proposed, unless the herd has changed so that it no longer would be.
pub fn swap(edit herd: Herd, crossing: Crossing, top_speed: TopSpeed) -> ignorable Bool {
  claim result == is_proposable(old herd, crossing, top_speed)
  claim if not result { identical(herd, old herd) }
  claim if result {
    every join in crossing.swapped() {
      herd.tracks[join.from] == herd.tracks[join.to]
        and is_reachable(herd.point(join.from), herd.point(join.to), herd.recording.rate, top_speed)
    }
  }

  // No point is added, dropped or moved, and only these two tracks' tails change hands.
  claim identical(herd.recording, (old herd).recording) and herd.animals == (old herd).animals
  spec before = (old herd).tracks
  claim if result {
    are_swapped(
      herd.recording.points,
      before,
      herd.tracks,
      before[crossing.a.to],
      before[crossing.b.to],
      herd.point(crossing.a.to).frame,
    )
  }

  // Both joins are confirmed, which protects them from later proposals. No other ruling comes or
  // goes.
  claim every ruling: Join {
    herd.confirmed.has(ruling)
      == ((old herd).confirmed.has(ruling) or (result and crossing.swapped().has(ruling)))
  }

  claim every ruling: Join {
    herd.forbidden.has(ruling) == (old herd).forbidden.has(ruling)
  }

  if not is_swappable(herd, crossing, top_speed) { return false }
  herd.swap_tails(herd.tracks[crossing.a.to], herd.tracks[crossing.b.to], crossing.frame(herd))
}

// Confirms that the tracker got a crossing right.
pub fn keep(edit herd: Herd, crossing: Crossing) {
  claim identical(herd.recording, (old herd).recording) and herd.tracks == (old herd).tracks
  claim herd.animals == (old herd).animals and herd.forbidden == (old herd).forbidden
  claim every ruling: Join {
    herd.confirmed.has(ruling)
      == ((old herd).confirmed.has(ruling)
        or ((ruling == crossing.a or ruling == crossing.b)
          and has_ends_together(herd.tracks, ruling)))
  }

  herd.confirm(crossing.a)
  herd.confirm(crossing.b)
}
