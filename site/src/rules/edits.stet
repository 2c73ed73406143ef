// The three edits that move points between tracks: cutting, swapping tails and joining.
part of herd

// Sends a track's points from `frame` on to the pile, as a new track, which is returned. A cut says
// that the two sides are different animals, so it forbids joining them again. It does nothing
// unless there are points on both sides.
pub fn Herd.cut(edit self, track: Track, frame: Frame) -> Track? {
  claim @recording == old @recording and @animals == old @animals
  claim (result is none) == ((old self).step_across(track, track, frame) is none)
  claim if result is some(tail) {
    not (old @tracks).has(tail)
      and not @is_animal(tail)
      and are_swapped(@recording.points, old @tracks, @tracks, track, tail, frame)
  } else {
    identical(self, old self)
  }

  // It forbids the step that it cuts, and she keeps every join that she forbade before.
  claim if (old self).step_across(track, track, frame) is some(step) {
    @forbidden == old @forbidden + [step]
  }

  // She keeps every confirmed join too, unless it's on this track and the cut runs through it.
  claim every join: Join {
    @confirmed.has(join)
      == ((old @confirmed).has(join)
        and not ((old @tracks)[join.from] == track and spans(@recording.points, join, frame)))
  }

  step = try @step_across(track, track, frame)
  tail = @next_track
  @next_track += 1
  exchange_tails(@recording.points, edit @tracks, track, tail, frame)
  @confirmed.retain(join => is_made(@tracks, join))
  @forbidden.push(step)
  tail
}

// Whether a join has one end before a frame, and the other in it or after it.
spec fn spans(points: [Point], join: Join, frame: Frame) -> Bool {
  (points[join.from].frame < frame) != (points[join.to].frame < frame)
}

// Gives each of two tracks the other's points from `frame` on, and confirms the joins that this
// makes. It's the biologist's own act, so it withdraws any earlier ruling that it contradicts.
// Returns false if it would only rename the tracks, or leave one of them empty.
pub fn Herd.swap_tails(edit self, a: Track, b: Track, frame: Frame) -> Bool {
  claim @recording == old @recording and @animals == old @animals
  claim result == (old self).can_swap(a, b, frame)
  claim if result {
    are_swapped(@recording.points, old @tracks, @tracks, a, b, frame)
  } else {
    identical(self, old self)
  }

  // The rulings are the earlier ones that still hold, and the joins that it made.
  claim if result {
    every join: Join {
      @confirmed.has(join)
        == (((old @confirmed).has(join) and has_ends_together(@tracks, join))
          or (old self).step_across(a, b, frame) == join
          or (old self).step_across(b, a, frame) == join)
    }
  }

  claim every join: Join {
    @forbidden.has(join) == ((old @forbidden).has(join) and has_ends_apart(@tracks, join))
  }

  if not @can_swap(a, b, frame) { return false }
  (a_to_b, b_to_a) = (@step_across(a, b, frame), @step_across(b, a, frame))
  exchange_tails(@recording.points, edit @tracks, a, b, frame)
  @confirmed.retain(join => is_made(@tracks, join))
  @forbidden.retain(join => is_unmade(@tracks, join))
  if a_to_b is some(join) { @confirmed.push(join) }
  if b_to_a is some(join) { @confirmed.push(join) }
  true
}

// One of the tracks has to run through the frame, and the other may begin or end there.
pub fn Herd.can_swap(self, a: Track, b: Track, frame: Frame) -> Bool {
  a != b
    and @tracks.has(a)
    and @tracks.has(b)
    and (@step_across(a, a, frame) is not none or @step_across(b, b, frame) is not none)
}

// Whether `after` is `before` with the points of `a` and `b` traded from `frame` on.
pub spec fn are_swapped(
  points: [Point],
  before: [Track],
  after: [Track],
  a: Track,
  b: Track,
  frame: Frame,
) -> Bool {
  after.size == before.size and every id in 0..before.size {
    if points[id].frame < frame or (before[id] != a and before[id] != b) {
      after[id] == before[id]
    } else {
      after[id] == a + b - before[id]
    }
  }
}

fn exchange_tails(points: [Point], edit tracks: List<Track>, a: Track, b: Track, frame: Frame) {
  proved require points.size == tracks.size
  claim are_swapped(points, old tracks, tracks, a, b, frame)

  for id in 0..tracks.size {
    if points[id].frame < frame { continue }
    if tracks[id] == a { tracks[id] = b } else if tracks[id] == b { tracks[id] = a }
  }
}

// Makes one track of two, and returns it. That's `a`, unless only `b` is an animal. Like a swap,
// it withdraws any ruling that it contradicts. It does nothing if they're ever seen together.
pub fn Herd.join(edit self, a: Track, b: Track) -> Track? {
  claim @recording == old @recording
  claim (result is not none)
    == (a != b
      and (old @tracks).has(a)
      and (old @tracks).has(b)
      and not (old self).are_seen_together(a, b))
  claim if result is some(kept) {
    (kept == a or kept == b)
      and @is_animal(kept) == (old @is_animal(a) or old @is_animal(b))
      and @tracks == (old @tracks).map(track => if track == a or track == b { kept } else { track })
  } else {
    identical(self, old self)
  }

  // The track that's kept keeps its name, and no other animal changes.
  claim if result is some(kept) { @animals.get(kept) == (old @animals).get(kept) }
  claim every track: Track {
    if track != a and track != b { @animals.get(track) == (old @animals).get(track) }
  }

  // It confirms each step that it makes, and the earlier rulings stay if they still hold.
  claim if result is not none {
    every join: Join {
      @confirmed.has(join) == ((old @confirmed).has(join) or is_seam(old @tracks, join, a, b))
    }
  }

  claim every join: Join {
    @forbidden.has(join) == ((old @forbidden).has(join) and has_ends_apart(@tracks, join))
  }

  if a == b or not @tracks.has(a) or not @tracks.has(b) or @are_seen_together(a, b) { return none }
  (kept, gone) = if @is_animal(b) and not @is_animal(a) { (b, a) } else { (a, b) }
  @confirmed.append(steps_between(@tracks, a, b))
  for edit track in @tracks {
    if track == gone { track = kept }
  }

  _ = @animals.swap_remove(gone)
  @forbidden.retain(join => is_unmade(@tracks, join))
  kept
}

pub fn Herd.are_seen_together(self, a: Track, b: Track) -> Bool {
  claim result == any i in 0..@tracks.size {
    any j in 0..@tracks.size {
      @tracks[i] == a and @tracks[j] == b and @point(i).frame == @point(j).frame
    }
  }

  var frames = Set<Int>()
  for id, track in @tracks {
    invariant every earlier in 0..id {
      if @tracks[earlier] == a { frames.has(@point(earlier).frame) }
    }

    invariant every frame in frames {
      any earlier in 0..id { @tracks[earlier] == a and @point(earlier).frame == frame }
    }

    if track == a { frames.add(@point(id).frame) }
  }

  for id, track in @tracks {
    if track == b and frames.has(@point(id).frame) { return true }
  }

  false
}

// Whether the two tracks' points, taken together, pass from one track to the other at this step.
pub spec fn is_seam(tracks: [Track], step: Join, a: Track, b: Track) -> Bool {
  step.from < step.to < tracks.size
    and (tracks[step.from] == a or tracks[step.from] == b)
    and (tracks[step.to] == a or tracks[step.to] == b)
    and tracks[step.from] != tracks[step.to]
    and every id in step.from + 1..step.to { tracks[id] != a and tracks[id] != b }
}

fn steps_between(tracks: [Track], a: Track, b: Track) -> List<Join> {
  claim every step: Join { result.has(step) == is_seam(tracks, step, a, b) }

  var steps = List<Join>(), latest: PointId? = none
  for id, track in tracks {
    // `steps` has the seams so far, and `latest` is the last point so far on either track.
    invariant every step: Join {
      steps.has(step) == (step.to < id and is_seam(tracks, step, a, b))
    }

    invariant if latest is some(last) { last < id and (tracks[last] == a or tracks[last] == b) }
    invariant every earlier in 0..id {
      if tracks[earlier] == a or tracks[earlier] == b { latest is some(last) and earlier <= last }
    }

    if track != a and track != b { continue }
    if latest is some(from) and tracks[from] != track { steps.push(Join { from, to: id }) }
    latest = id
  }

  steps
}

// Whether a join has one end on each of two tracks.
pub fn is_between(tracks: [Track], join: Join, a: Track, b: Track) -> Bool {
  (from, to) = (tracks.get(join.from), tracks.get(join.to))
  (from == a and to == b) or (from == b and to == a)
}
