// How large a recording may be, whether it comes from a table or a study file.
import ./point { Point }

// Past these, each edit would keep her waiting.
pub const most_points = 200_000
pub const most_fragments = 5000

pub fn is_small_enough(points: [Point]) -> Bool {
  points.size <= most_points and count_fragments(points) <= most_fragments
}

// As in a new herd, a point with no fragment, or a fragment's second point in a frame, counts as a
// fragment of its own.
pub fn count_fragments(points: [Point]) -> Int {
  var names = Set<Text>(), sightings = Set<(Text, Int)>()
  for point in points {
    if point.fragment == "" { continue }
    names.add(point.fragment)
    sightings.add((point.fragment, point.frame))
  }

  names.size + points.size - sightings.size
}
