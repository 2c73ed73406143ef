fn at(frame: Int, x: Int, y: Int) -> Point { Point { frame, x, y, fragment: "" } }

test "five meters in half a second takes exactly ten meters a second" {
  (from, to) = (at(100, 1000, 2000), at(110, 4000, -2000))
  expect is_reachable(from, to, 20, 10)
  expect not is_reachable(from, to, 20, 9.999)
  expect not is_reachable(from, to, 20.001, 10)
}

test "nothing is reachable in no time, or backward in time" {
  expect not is_reachable(at(5, 0, 0), at(5, 0, 0), 1, 1000)
  expect not is_reachable(at(5, 0, 0), at(4, 0, 0), 1, 1000)
}

test "it agrees with working out the speed" (
  x: i16,
  y: i16,
  frames: u8,
  rate: FrameRate,
  top_speed: TopSpeed,
) {
  speed = F64(x).hypot(F64(y)) / (F64(frames) + 1.0) * F64(rate.units) / 1000.0
  if speed.is_near(F64(top_speed.units), 0.001) { return }
  expect is_reachable(at(0, 0, 0), at(Int(frames) + 1, x, y), rate, top_speed)
    == (speed < F64(top_speed.units))
}

test "at 25 frames a second, 4 m/s and a jitter of 0.34 m allow exactly half a meter" {
  (first, second, third) = (at(0, 0, 0), at(1, 300, 400), at(2, 600, 801))
  expect not is_leap(first, second, 25, 4, 0.34) and is_leap(second, third, 25, 4, 0.34)
  expect is_leap(first, second, 25, 4, 0.339)
}

test "the jitter is added once, however long the step takes" (frames: u16) {
  seconds = Int(frames) + 1
  expect not is_leap(at(0, 0, 0), at(seconds, 1000 * seconds + 500, 0), 1, 1, 0.5)
  expect is_leap(at(0, 0, 0), at(seconds, 1000 * seconds + 501, 0), 1, 1, 0.5)
}

test "the longest step and the largest limits are still compared exactly" {
  (from, far) = (at(0, -10_000_000_000, -10_000_000_000), 10_000_000_000)
  expect not is_leap(from, at(1_000_000_000, far, far), 1000, 1000, 100)
  expect not is_leap(from, at(19_999_900, far, -far), 1000, 1000, 100)
  expect is_leap(from, at(19_999_900, far, 1 - far), 1000, 1000, 100)
}

test "a leap agrees with working out the length" (
  x: i16,
  y: i16,
  frames: u8,
  rate: FrameRate,
  top_speed: TopSpeed,
  jitter: Jitter,
) {
  length = F64(x).hypot(F64(y))
  seconds = (F64(frames) + 1.0) / (F64(rate.units) / 1000.0)
  allowed = F64(top_speed.units) * seconds + F64(jitter.units)
  if length.is_near(allowed, 0.001) { return }
  expect is_leap(at(0, 0, 0), at(Int(frames) + 1, x, y), rate, top_speed, jitter)
    == (length > allowed)
}
