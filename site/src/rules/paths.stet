// Each track as a list of its points. The lanes, the map and the totals are all drawn from these.
import ./herd { Herd, Track }
import ./recording { PointId, Recording }
import ./vector { Vector }

// The points of one track, in order of time.
pub type Path = List<PointId>

pub fn paths_of(herd: Herd) -> Map<Track, Path> {
  // Each point is in its own track's path, once, and in no other.
  claim every id, track in herd.tracks { result.get(track) is some(path) and path.has(id) }
  claim every track, path in result { is_path_of(herd.tracks, track, path) }

  var paths = Map<Track, Path>()
  for id, track in herd.tracks {
    invariant every earlier in 0..id {
      paths.get(herd.tracks[earlier]) is some(path) and path.has(earlier)
    }

    invariant every other, path in paths {
      is_path_of(herd.tracks, other, path) and path[path.size - 1] < id
    }

    paths.get_or_insert(track, []).push(id)
  }

  paths
}

spec fn is_path_of(tracks: [Track], track: Track, path: [PointId]) -> Bool {
  path.size > 0
    and every id in path { id < tracks.size and tracks[id] == track }
    and every later in 0..path.size {
      every earlier in 0..later { path[earlier] < path[later] }
    }
}

// How many of a path's points come before a frame.
pub fn count_before(recording: Recording, path: [PointId], frame: Int) -> Size {
  path.partition_point(id => recording.points[id].frame < frame)
}

// The velocity with which a path reaches its last point. A lone point has none.
pub fn leaving_velocity(recording: Recording, path: [PointId]) -> Vector? {
  if path.size < 2 { return none }
  last = path[path.size - 1]
  from = count_before(recording, path, recording.points[last].frame - recording.beat())
  velocity(recording, path[min(from, path.size - 2)], last)
}

// The velocity with which a path sets out from its first point.
pub fn arriving_velocity(recording: Recording, path: [PointId]) -> Vector? {
  if path.size < 2 { return none }
  until = count_before(recording, path, recording.points[path[0]].frame + recording.beat() + 1)
  velocity(recording, path[0], path[max(until - 1, 1)])
}

pub fn velocity(recording: Recording, from: PointId, to: PointId) -> Vector {
  (start, end) = (recording.points[from], recording.points[to])
  (end.place() - start.place()) / recording.seconds(end.frame - start.frame)
}
