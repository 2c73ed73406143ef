// The water hole, and the time that an animal spends at it.
import ./proposals { LongestGap }
import ./recording { Millimeters, Point, PointId, Recording, Span, millimeters }
import ./vector { Vector }

pub type Radius = Int where 1 <= it <= 1_000_000_000

// An animal is at the water while it's in this circle, or on its edge.
pub data Ring { x: Millimeters, y: Millimeters, radius: Radius }

pub fn Ring.around(center: Vector, meters: F64) -> Ring {
  Ring {
    x: millimeters(center.x),
    y: millimeters(center.y),
    radius: (meters * 1000.0).round().to_int_clamped(1, 1_000_000_000),
  }
}

pub fn Ring.center(self) -> Vector { Vector { x: F64(@x), y: F64(@y) } / 1000.0 }
pub fn Ring.meters(self) -> F64 { F64(@radius) / 1000.0 }

pub fn Ring.contains(self, point: Point) -> Bool {
  claim never panics
  claim result
    == ((point.x - @x) * (point.x - @x) + (point.y - @y) * (point.y - @y) <= @radius * @radius)

  (dx, dy) = (point.x - @x, point.y - @y)
  -@radius <= dx <= @radius and -@radius <= dy <= @radius and dx * dx + dy * dy <= @radius * @radius
}

// `unseen` is the part of `frames` for which the tracker had lost the animal. `left_out` is no part
// of it: that's the gaps in the ring that were too long to count.
pub data Stay { frames: Int = 0, unseen: Int = 0, left_out: Int = 0 }

// The time from one sighting to the next counts if both are at the water, unless the animal was
// lost between them for longer than the longest gap.
pub fn stay(recording: Recording, path: [PointId], water: Ring, longest_gap: LongestGap) -> Stay {
  claim result.frames == frames_at_water(recording, path, water, longest_gap)
  claim result.unseen == frames_unseen(recording, path, water, longest_gap)
  claim result.left_out == frames_left_out(recording, path, water, longest_gap)

  // Each step in the ring is either counted or owned up to.
  claim result.frames + result.left_out
    == range_list(1, path.size).sum(i => step_in_ring(recording, path, water, i))

  // All the time of an animal that never leaves is accounted for, and one that never comes gets
  // none.
  claim if path.size > 0 and every id in path { is_at(recording, id, water) } {
    result.frames + result.left_out
      == recording.points[path[path.size - 1]].frame - recording.points[path[0]].frame
  }

  claim if every id in path { not is_at(recording, id, water) } { result == Stay {} }

  // No moment is counted twice, so she's never told that an animal drank for longer than it was
  // tracked, less the time for which it was long lost, wherever that was.
  claim if is_in_order(recording, path) and path.size > 0 {
    0
      <= result.unseen
      <= result.frames
      <= recording.points[path[path.size - 1]].frame
        - recording.points[path[0]].frame
        - range_list(1, path.size)
          .sum(i => lost_part(step(recording, path, i), recording, longest_gap))
  }

  var total = Stay {}
  for i in 1..path.size {
    invariant total.frames
      == range_list(1, i).sum(j => counted(recording, path, water, longest_gap, j))
    invariant total.unseen == range_list(1, i)
      .sum(j => unseen_part(counted(recording, path, water, longest_gap, j), recording.stride))
    invariant total.left_out == range_list(1, i)
      .sum(j => lost_part(step_in_ring(recording, path, water, j), recording, longest_gap))
    invariant total.frames + total.left_out
      == range_list(1, i).sum(j => step_in_ring(recording, path, water, j))
    invariant if is_in_order(recording, path) and path.size > 0 {
      0
        <= total.unseen
        <= total.frames
        <= recording.points[path[i - 1]].frame
          - recording.points[path[0]].frame
          - range_list(1, i).sum(j => lost_part(step(recording, path, j), recording, longest_gap))
    }

    frames = frames_in_step(recording.points[path[i - 1]], recording.points[path[i]], water)
    if is_too_long(recording, frames, longest_gap) {
      total.left_out += frames
    } else {
      total.frames += frames
      if recording.is_gap(frames) { total.unseen += frames - recording.stride }
    }
  }

  total
}

spec fn is_at(recording: Recording, id: PointId, water: Ring) -> Bool {
  recording.points.get(id) is some(point) and water.contains(point)
}

// The length of the step to a path's ith point.
spec fn step(recording: Recording, path: [PointId], i: Int) -> Int {
  from = path.get(i - 1) else return 0
  to = path.get(i) else return 0
  if from >= recording.points.size or to >= recording.points.size { return 0 }
  recording.points[to].frame - recording.points[from].frame
}

// The same if it begins and ends at the water, or else zero.
spec fn step_in_ring(recording: Recording, path: [PointId], water: Ring, i: Int) -> Int {
  from = path.get(i - 1) else return 0
  to = path.get(i) else return 0
  if not is_at(recording, from, water) or not is_at(recording, to, water) { return 0 }
  step(recording, path, i)
}

// All of a step that missed a sighting and is over the longest gap, and none of any other. The rate
// and the longest gap are both kept in thousandths.
spec fn lost_part(frames: Int, recording: Recording, longest_gap: LongestGap) -> Int {
  is_within = frames * 1_000_000 <= longest_gap.units * recording.rate.units
  if is_within or unseen_part(frames, recording.stride) == 0 { 0 } else { frames }
}

spec fn counted(
  recording: Recording,
  path: [PointId],
  water: Ring,
  longest_gap: LongestGap,
  i: Int,
) -> Int {
  frames = step_in_ring(recording, path, water, i)
  frames - lost_part(frames, recording, longest_gap)
}

pub spec fn frames_at_water(
  recording: Recording,
  path: [PointId],
  water: Ring,
  longest_gap: LongestGap,
) -> Int {
  range_list(1, path.size).sum(i => counted(recording, path, water, longest_gap, i))
}

pub spec fn frames_unseen(
  recording: Recording,
  path: [PointId],
  water: Ring,
  longest_gap: LongestGap,
) -> Int {
  range_list(1, path.size)
    .sum(i => unseen_part(counted(recording, path, water, longest_gap, i), recording.stride))
}

pub spec fn frames_left_out(
  recording: Recording,
  path: [PointId],
  water: Ring,
  longest_gap: LongestGap,
) -> Int {
  range_list(1, path.size)
    .sum(i => lost_part(step_in_ring(recording, path, water, i), recording, longest_gap))
}

// A step of over one and a half strides is a gap, and all but one stride of it is unseen.
spec fn unseen_part(frames: Int, stride: Int) -> Int {
  if 2 * frames > 3 * stride { frames - stride } else { 0 }
}

spec fn is_in_order(recording: Recording, path: [PointId]) -> Bool {
  every i in 0..path.size {
    path[i] < recording.points.size and (i == 0 or path[i - 1] < path[i])
  }
}

fn frames_in_step(from: Point, to: Point, water: Ring) -> Int {
  if water.contains(from) and water.contains(to) { to.frame - from.frame } else { 0 }
}

// A step that missed no sighting is never too long, however rare the sightings are.
fn is_too_long(recording: Recording, frames: Int, longest_gap: LongestGap) -> Bool {
  recording.is_gap(frames) and frames > longest_gap.units * recording.rate.units / 1_000_000
}

// Each unbroken run of the steps that count as time at the water.
pub fn visits(
  recording: Recording,
  path: [PointId],
  water: Ring,
  longest_gap: LongestGap,
) -> List<Span> {
  var spans = List<Span>()
  for i in 1..path.size {
    (from, to) = (recording.points[path[i - 1]], recording.points[path[i]])
    frames = frames_in_step(from, to, water)
    if frames == 0 or is_too_long(recording, frames, longest_gap) { continue }
    if edit spans.last() is some(visit) and visit.last == from.frame {
      visit.last = to.frame
    } else {
      spans.push(Span { first: from.frame, last: to.frame })
    }
  }

  spans
}

// A first guess for a pasted recording: the water is where the sightings are thickest.
pub fn guess(recording: Recording) -> Ring {
  (low, high) = recording.bounds()
  radius = max(high.x - low.x, high.y - low.y) / 8.0
  places = recording.points.map(point => point.place())
  spots = places.chunks(places.size.ceil_div(100)).list().map(chunk => chunk[0])
  busiest = spots.max_by(spot => places.count(place => place.distance_to(spot) < radius)) else low
  Ring.around(busiest, radius)
}
