// Builds small recordings for the tests of the rules.
import ./durations { LongestGap }
import ./herd { Animal, Herd, Track }
import ./point { Frame, FrameRate, Point, millimeters }
import ./reading { Scale }
import ./recording { PointId, Recording }
import ./ring { Ring }
import ./visits { Settings, Survey }
import ./waters { Waters }

// A fragment that starts at (x, y) and moves by (dx, dy) in each frame. They're all in meters.
pub fn walk(
  fragment: Str,
  first: Frame,
  last: Frame,
  x: F64,
  y: F64,
  dx: F64 = 0.0,
  dy: F64 = 0.0,
) -> List<Point> {
  List.filled_by(last - first + 1, i => Point {
    frame: first + i,
    x: millimeters(x + dx * F64(i)),
    y: millimeters(y + dy * F64(i)),
    fragment,
  })
}

// A herd of these fragments, all in the pile, that was filmed at one frame a second.
pub fn herd_of(fragments: [List<Point>]) -> Herd {
  Herd(Frozen.of(Recording.of(fragments.flatten(), 1) else panic("there are no points")))
}

pub fn in_ring(herd: Herd, ring: Ring, longest_gap: LongestGap) -> Survey {
  sites = Waters(ring).sites_of(herd.recording.points)
  Survey { recording: herd.recording, sites, longest_gap, settings: Settings {} }
}

pub fn point_of(herd: Herd, fragment: Str, frame: Frame) -> PointId {
  herd.recording.points.find_where(point => point.fragment == fragment and point.frame == frame)
    else panic("there's no such point")
}

// The track that a fragment's point is on.
pub fn track_of(herd: Herd, fragment: Str, frame: Frame) -> Track {
  herd.tracks[point_of(herd, fragment, frame)]
}

// A track's points, each as its fragment and its frame, as in "a0 a1 b2".
pub fn spelled(herd: Herd, track: Track) -> Text {
  var words = List<Text>()
  for id, point in herd.recording.points {
    if herd.tracks[id] == track { words.push("{point.fragment}{point.frame}") }
  }

  words.join(" ")
}

pub fn name(edit herd: Herd, track: Track, text: Str) {
  herd.set_animal(track, Animal { number: u32(herd.animals.size), name: text })
}

// Two animals cross in an X between frames 4 and 5, where the tracker takes each for the other.
pub fn muddled_cross() -> Herd {
  herd_of([
    walk("a", 0, 4, 0.0, 0.0, dx: 1.0, dy: 0.5),
    walk("a", 5, 9, 5.0, 2.0, dx: 1.0, dy: -0.5),
    walk("b", 0, 4, 0.0, 4.5, dx: 1.0, dy: -0.5),
    walk("b", 5, 9, 5.0, 2.5, dx: 1.0, dy: 0.5),
  ])
}

// Six animals walk east for 30 s, 5 m apart, and each is lost twice. Far off, u and v cross in an
// X, where the tracker takes each for the other. Fragment "3b" is the second piece of animal 3.
pub fn walk_to_water() -> List<Point> {
  var points = List<Point>()
  for animal in 0..6 {
    for frame in 0..30 {
      if frame is 9 | 19 { continue }
      fragment = "{animal}{["a", "b", "c"][frame / 10]}"
      points.push(Point { frame, x: 1200 * frame + 200 * (frame % 3), y: 5000 * animal, fragment })
    }
  }

  for frame in 0..20 {
    y = 50_200 - 600 * (frame - 10).abs()
    points.push(Point { frame, x: 1200 * frame, y, fragment: "u" })
    points.push(Point { frame, x: 1200 * frame, y: 100_000 - y, fragment: "v" })
  }

  points
}

// Then the six stand, with 2 cm of wobble.
pub fn rest_at_water(last: Frame) -> List<Point> {
  List.filled_by(6 * (last - 29), i => {
    (frame, animal) = (30 + i / 6, i % 6)
    Point { frame, x: 36_000 + 20 * (frame % 2), y: 5000 * animal, fragment: "{animal}c" }
  })
}

// The points that are read from a table, each as its frame, its fragment, and x and y in
// millimeters.
pub fn points_in(text: Str, rate: FrameRate = 10, scale: Scale = 1) -> List<Text> {
  reading.read(text, rate, scale).recording.points
    .map(it => "{it.frame} {it.fragment} {it.x} {it.y}")
}

// Why a table is refused, or "none".
pub fn complaint(text: Str) -> Text {
  _ = reading.read(text, 10, 1) catch e { return e.message }
  "none"
}
