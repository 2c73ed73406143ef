// Finds the usual number of frames from one sighting to the next, which README.md calls the usual
// step. A table doesn't say what that is, so it's a guess.
import ./point { Frame, Point }

pub type Stride = Int where it >= 1

// Some trackers report only every fifth frame, say, and the frames between aren't gaps.
pub fn usual_stride(points: [Point]) -> Stride {
  var strides = List<Int>()
  for i in 1..points.size {
    if points[i].frame > points[i - 1].frame { strides.push(points[i].frame - points[i - 1].frame) }
  }

  strides.sort()
  max(strides.get((strides.size - 1) / 2) else 1, short_step(points))
}

// Others report the animals in turn, so each is seen less often than the herd is. This is the step
// within a fragment that only a quarter are shorter than, since the longer ones may be gaps.
fn short_step(points: [Point]) -> Int {
  var steps = List<Int>(), latest = Map<Text, Frame>()
  for point in points {
    if point.fragment == "" { continue }
    edit frame = latest.get_or_insert(point.fragment, point.frame)
    if point.frame > frame { steps.push(point.frame - frame) }
    frame = point.frame
  }

  steps.sort()
  steps.get((steps.size - 1) / 4) else 1
}
