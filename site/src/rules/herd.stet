// Who is who. Every point of a recording is on one track, and a track is either an animal or a
// loose piece in the unassigned pile. Only this module can change a herd.
import ./point { Frame, Point }
import ./recording { PointId, Recording }

part edits

pub type Track = Int

// `number` gives an animal its color and its place among the lanes.
pub data Animal { number: u32, name: Text }

// The step from one point to a later one, which the biologist may confirm or forbid.
pub data Join { from: PointId, to: PointId }

pub type Herd {
  pub readonly recording: Frozen<Recording>,
  pub readonly tracks: List<Track>,  // The track that each point is on.
  pub readonly animals: Map<Track, Animal> = Map(),
  pub readonly confirmed: List<Join> = [],
  pub readonly forbidden: List<Join> = [],
  next_track: Track,
}
  // Every point is on exactly one track.
  claim @tracks.size == @recording.points.size
  // No track is in two places in one frame.
  claim has_no_clash(@recording.points, @tracks)
  // The two ends of a confirmed join are on one track, and those of a forbidden join never are.
  claim every join in @confirmed { has_ends_together(@tracks, join) }
  claim every join in @forbidden { has_ends_apart(@tracks, join) }
  // No edit adds, drops or moves a point.
  claim every method { identical(@recording, old @recording) }
  // The exported paths are told apart by name, and the pile's have none. If two animals shared a
  // name, the file would have one animal in two places.
  claim has_distinct_names(@animals)
  // No lane is ever empty.
  claim every track, _ in @animals { @tracks.has(track) }
  claim every track in @tracks { track < @next_track }
  claim every track, _ in @animals { track < @next_track }

spec fn has_no_clash(points: [Point], tracks: [Track]) -> Bool {
  every i in 0..tracks.size {
    every j in 0..tracks.size {
      if i != j and tracks[i] == tracks[j] { points[i].frame != points[j].frame }
    }
  }
}

spec fn has_distinct_names(animals: Map<Track, Animal>) -> Bool {
  every track, animal in animals { is_free(animals, track, animal.name) }
}

// Whether a track's animal may have this name.
pub spec fn is_free(animals: Map<Track, Animal>, track: Track, name: Str) -> Bool {
  name != "" and every other, animal in animals { other == track or animal.name != name }
}

// The claims use these two, and the code uses the next two, so that one slip can't change both.
pub spec fn has_ends_together(tracks: [Track], join: Join) -> Bool {
  tracks.get(join.from) is some(from) and tracks.get(join.to) is some(to) and from == to
}

pub spec fn has_ends_apart(tracks: [Track], join: Join) -> Bool {
  tracks.get(join.from) is some(from) and tracks.get(join.to) is some(to) and from != to
}

fn is_made(tracks: [Track], join: Join) -> Bool {
  join.from < tracks.size and join.to < tracks.size and tracks[join.from] == tracks[join.to]
}

fn is_unmade(tracks: [Track], join: Join) -> Bool {
  join.from < tracks.size and join.to < tracks.size and tracks[join.from] != tracks[join.to]
}

// Makes a track of each of the tracker's fragments, all in the pile. If a fragment has two points
// in one frame, the second gets a track of its own, and so does a point that has no fragment.
pub fn Herd.new(take recording: Frozen<Recording>) -> Herd {
  claim result.recording == old recording
  claim result.animals.is_empty() and result.confirmed.is_empty() and result.forbidden.is_empty()

  // It never takes two of the tracker's fragments for one animal.
  claim has_one_fragment_each(result.recording.points, result.tracks)

  var tracks = List<Track>(), next_track = 0
  var numbers = Map<Text, Track>(), taken = Set<(Track, Int)>()
  for id, point in recording.points {
    invariant tracks.size == id and has_no_clash(recording.points, tracks)
    invariant every name, track in numbers {
      track < next_track
        and every earlier in 0..id {
          if tracks[earlier] == track { recording.points[earlier].fragment == name }
        }
        and every other, it in numbers { it != track or other == name }
    }

    invariant every earlier, track in tracks {
      track < next_track and taken.has((track, recording.points[earlier].frame))
    }

    known = numbers.get(point.fragment) else next_track
    track = if point.fragment == "" or taken.has((known, point.frame)) { next_track } else { known }
    if not numbers.has(point.fragment) { numbers[point.fragment] = track }
    next_track = max(next_track, track + 1)
    taken.add((track, point.frame))
    tracks.push(track)
  }

  Herd { recording, tracks, next_track }
}

spec fn has_one_fragment_each(points: [Point], tracks: [Track]) -> Bool {
  every i in 0..tracks.size {
    every j in 0..tracks.size {
      if tracks[i] == tracks[j] { points[i].fragment == points[j].fragment }
    }
  }
}

// Puts a saved herd back together, unless it breaks a rule.
pub fn Herd.restore(
  take recording: Frozen<Recording>,
  take tracks: List<Track>,
  take animals: Map<Track, Animal>,
  take confirmed: List<Join>,
  take forbidden: List<Join>,
) -> Herd? {
  claim if result is some(herd) {
    identical(herd.recording, old recording)
      and herd.tracks == old tracks
      and identical(herd.animals, old animals)
      and herd.confirmed == old confirmed
      and herd.forbidden == old forbidden
  }

  // Sound work is never refused.
  claim (result is not none)
    == is_sound((old recording).points, old tracks, old animals, old confirmed, old forbidden)

  if tracks.size != recording.points.size or not is_clash_free(recording.points, tracks) {
    return none
  }

  if not confirmed.all(join => is_made(tracks, join)) { return none }
  if not forbidden.all(join => is_unmade(tracks, join)) { return none }
  if not animals.all((track, _) => tracks.has(track)) { return none }
  if not are_names_distinct(animals) { return none }
  next_track = try (try tracks.max()).checked_add(1)
  Herd { recording, tracks, animals, confirmed, forbidden, next_track }
}

spec fn is_sound(
  points: [Point],
  tracks: [Track],
  animals: Map<Track, Animal>,
  confirmed: [Join],
  forbidden: [Join],
) -> Bool {
  tracks.size == points.size
    and has_no_clash(points, tracks)
    and every join in confirmed { has_ends_together(tracks, join) }
    and every join in forbidden { has_ends_apart(tracks, join) }
    and every track, _ in animals { tracks.has(track) }
    and has_distinct_names(animals)
    and every track in tracks { track < Int.max_value() }
}

fn is_clash_free(points: [Point], tracks: [Track]) -> Bool {
  proved require points.size == tracks.size
  claim result == has_no_clash(points, tracks)

  var taken = Set<(Track, Int)>()
  for id, track in tracks {
    invariant every earlier in 0..id { taken.has((tracks[earlier], points[earlier].frame)) }
    invariant every pair in taken {
      any earlier in 0..id { pair == (tracks[earlier], Int(points[earlier].frame)) }
    }

    if taken.has((track, points[id].frame)) { return false }
    taken.add((track, points[id].frame))
  }

  true
}

fn are_names_distinct(animals: Map<Track, Animal>) -> Bool {
  claim result == has_distinct_names(animals)

  animals.all(
    (track, animal) => animal.name != ""
      and animals.all((other, it) => other == track or it.name != animal.name)
  )
}

pub fn Herd.point(self, id: PointId) -> read Point { @recording.points[id] }
pub fn Herd.is_animal(self, track: Track) -> Bool { @animals.has(track) }

// A track's last point before a frame.
pub fn Herd.last_before(self, track: Track, frame: Frame) -> PointId? {
  claim if result is some(id) {
    id < @tracks.size and @tracks[id] == track and @point(id).frame < frame
  }

  claim every id in 0..@tracks.size {
    if @tracks[id] == track and @point(id).frame < frame { result is some(last) and id <= last }
  }

  for id in reverse 0..@tracks.size {
    if @tracks[id] == track and @point(id).frame < frame { return id }
  }

  none
}

// A track's first point in a frame or after it, which is where its tail begins.
pub fn Herd.first_from(self, track: Track, frame: Frame) -> PointId? {
  claim if result is some(id) {
    id < @tracks.size and @tracks[id] == track and @point(id).frame >= frame
  }

  claim every id in 0..@tracks.size {
    if @tracks[id] == track and @point(id).frame >= frame { result is some(first) and first <= id }
  }

  for id in 0..@tracks.size {
    if @tracks[id] == track and @point(id).frame >= frame { return id }
  }

  none
}

// The step from where one track was last seen before a frame, to where another is next seen.
pub fn Herd.step_across(self, from: Track, to: Track, frame: Frame) -> Join? {
  claim (result is not none)
    == (is_seen_before(self, from, frame) and is_seen_from(self, to, frame))
  claim if result is some(step) { is_step_across(self, step, from, to, frame) }

  Join { from: try @last_before(from, frame), to: try @first_from(to, frame) }
}

spec fn is_seen_before(herd: Herd, track: Track, frame: Frame) -> Bool {
  any id in 0..herd.tracks.size { herd.tracks[id] == track and herd.point(id).frame < frame }
}

spec fn is_seen_from(herd: Herd, track: Track, frame: Frame) -> Bool {
  any id in 0..herd.tracks.size { herd.tracks[id] == track and herd.point(id).frame >= frame }
}

pub spec fn is_step_across(herd: Herd, step: Join, from: Track, to: Track, frame: Frame) -> Bool {
  herd.tracks.get(step.from) == from
    and herd.tracks.get(step.to) == to
    and herd.point(step.from).frame < frame <= herd.point(step.to).frame
    and every id in step.from + 1..step.to {
      herd.tracks[id] != (if herd.point(id).frame < frame { from } else { to })
    }
}

// Records that a step within a track is right as it is.
pub fn Herd.confirm(edit self, join: Join) {
  claim identical(self, Herd { ..old self, confirmed: @confirmed })
  claim @confirmed.has(join) == has_ends_together(@tracks, join)
  claim @confirmed == old @confirmed or @confirmed == old @confirmed + [join]

  if is_made(@tracks, join) and not @confirmed.has(join) { @confirmed.push(join) }
}

// Records that two points on different tracks are different animals.
pub fn Herd.forbid(edit self, join: Join) {
  claim identical(self, Herd { ..old self, forbidden: @forbidden })
  claim @forbidden.has(join) == has_ends_apart(@tracks, join)
  claim @forbidden == old @forbidden or @forbidden == old @forbidden + [join]

  if is_unmade(@tracks, join) and not @forbidden.has(join) { @forbidden.push(join) }
}

pub fn Herd.allow(edit self, join: Join) {
  claim identical(self, Herd { ..old self, forbidden: @forbidden })
  claim @forbidden == (old @forbidden).filter(other => other != join)

  @forbidden.retain(other => other != join)
}

// Makes a track an animal, or renames the one that it is.
pub fn Herd.set_animal(edit self, track: Track, take animal: Animal) {
  proved require is_free(@animals, track, animal.name)
  claim identical(self, Herd { ..old self, animals: @animals })
  claim if @tracks.has(track) { @animals.get(track) == old animal }
  claim every other: Track {
    other == track or @animals.get(other) == (old @animals).get(other)
  }

  if @tracks.has(track) { @animals[track] = animal }
}

pub fn Herd.send_to_pile(edit self, track: Track) {
  claim identical(self, Herd { ..old self, animals: @animals })
  claim not @is_animal(track)
  claim every other: Track {
    other == track or @animals.get(other) == (old @animals).get(other)
  }

  _ = @animals.swap_remove(track)
}
