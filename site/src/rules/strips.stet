// Each track as a strip along the timeline.
import ./herd { Herd, Track }
import ./paths { Path }
import ./point { Frame }
import ./recording { PointId, Recording, Span }
import ./speed { Jitter, TopSpeed, is_leap }

// `pieces` are the stretches between gaps and confirmed joins. `leaps` are the frames that the
// track reaches by a step that's too fast, which is a sign of two animals in one track. The lanes
// draw them as the red marks.
pub data Strip {
  key track: Track,
  points: Size,
  span: Span,
  pieces: List<Span>,
  leaps: List<Frame>,
}

pub fn strips_of(
  herd: Herd,
  paths: Map<Track, Path>,
  top_speed: TopSpeed,
  jitter: Jitter,
) -> Map<Track, Strip> {
  claim every track: Track { result.has(track) == paths.has(track) }
  claim every track, strip in result { strip.track == track and strip.points == paths[track].size }
  claim every track, strip in result {
    strip.leaps == leaps_of(herd.recording, paths[track], top_speed, jitter)
  }

  joined = Set.of(herd.confirmed.map(join => join.to))
  recording = herd.recording
  var strips = Map<Track, Strip>()
  for track, path in paths {
    strips[track] = Strip {
      track,
      points: path.size,
      span: recording.span_of(path),
      pieces: pieces_of(recording, path, joined),
      leaps: leaps_of(recording, path, top_speed, jitter),
    }
  }

  strips
}

fn pieces_of(recording: Recording, path: [PointId], joined: Set<PointId>) -> List<Span> {
  var pieces = List<Span>()
  for id in path {
    frame = recording.points[id].frame
    if edit pieces.last() is some(piece)
        and not recording.is_gap(frame - piece.last)
        and not joined.has(id) {
      piece.last = frame
    } else {
      pieces.push(Span { first: frame, last: frame })
    }
  }

  pieces
}

fn leaps_of(
  recording: Recording,
  path: [PointId],
  top_speed: TopSpeed,
  jitter: Jitter,
) -> List<Frame> {
  // Every step that's too fast is marked, and no other.
  claim result
    == range_list(1, path.size)
      .filter(
        i => is_leap(
          recording.points[path[i - 1]],
          recording.points[path[i]],
          recording.rate,
          top_speed,
          jitter,
        )
      )
      .map(i => recording.points[path[i]].frame)

  var leaps = List<Frame>()
  for i in 1..path.size {
    (from, to) = (recording.points[path[i - 1]], recording.points[path[i]])
    if is_leap(from, to, recording.rate, top_speed, jitter) { leaps.push(to.frame) }
  }

  leaps
}

// Lays the pile out in rows, each strip in the first row that has room for it.
pub fn pack(take pile: List<Strip>) -> List<List<Strip>> {
  pile.sort_by(strip => strip.span.first)
  var rows = List<List<Strip>>()
  for strip in take pile {
    first = strip.span.first
    match rows.find_where(row => row[row.size - 1].span.last < first) {
      some(free) => rows[free].push(strip)
      none => rows.push([strip])
    }
  }

  rows
}
