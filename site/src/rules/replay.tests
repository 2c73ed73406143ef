import ./helpers { herd_of, walk }
import ./paths { paths_of }

fn pose(moment: F64) -> Pose? {
  herd = herd_of([walk("a", 2, 4, 0.0, 0.0, dy: 1.0), walk("a", 8, 12, 0.0, 10.0)])
  pose_at(herd.recording, paths_of(herd)[0], moment)
}

fn facing_down(y: F64, is_seen: Bool) -> Pose {
  Pose { place: Vector { y }, degrees: 90.0, is_seen }
}

expect pose(1.9) is none and pose(13.0) is none
expect pose(2.0) == facing_down(0.0, true)
expect pose(3.5) == facing_down(1.5, true)
expect pose(5.0) == facing_down(4.0, false)
expect pose(12.5) == facing_down(10.0, true)
