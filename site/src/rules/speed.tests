fn at(frame: Int, x: Int, y: Int) -> Point { Point { frame, x, y, fragment: "" } }

test "five meters in half a second takes exactly ten meters a second" {
  (from, to) = (at(100, 1000, 2000), at(110, 4000, -2000))
  expect is_reachable(from, to, 20, 10)
  expect not is_reachable(from, to, 20, 9.999)
  expect not is_reachable(from, to, 20.001, 10)
}

test "nothing is reachable in no time, or backward in time" {
  expect not is_reachable(at(5, 0, 0), at(5, 0, 0), 1, 1000)
  expect not is_reachable(at(5, 0, 0), at(4, 0, 0), 1, 1000)
}

test "it agrees with working out the speed" (
  x: i16,
  y: i16,
  frames: u8,
  rate: FrameRate,
  top_speed: TopSpeed,
) {
  speed = F64(x).hypot(F64(y)) / (F64(frames) + 1.0) * F64(rate.units) / 1000.0
  if speed.is_near(F64(top_speed.units), 0.001) { return }
  expect is_reachable(at(0, 0, 0), at(Int(frames) + 1, x, y), rate, top_speed)
    == (speed < F64(top_speed.units))
}
