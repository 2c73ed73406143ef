import ./helpers { herd_of, walk }

test "the stride is the usual step between frames, and the pace is a brisk speed" {
  points =
    walk("a", 0, 40, 0.0, 0.0, dx: 0.5).filter(point => point.frame % 5 == 0 and point.frame != 20)
  recording = Recording.of(points, 2) else panic("there are points")
  expect recording.stride == 5 and recording.beat() == 5 and recording.pace.brisk == 1000
  expect recording.seconds(5) == 2.5 and recording.frames(2.5) == 5
}

test "one point is a recording" {
  recording = herd_of([walk("a", 7, 7, 0.0, 0.0)]).recording
  expect recording.stride == 1 and recording.first_frame() == 7 and recording.last_frame() == 7
}

test "a herd that mostly stands still is judged by how it walks" {
  points = walk("standing", 0, 95, 0.0, 0.0, dx: 0.01) + walk("walking", 0, 5, 0.0, 5.0, dx: 1.5)
  expect herd_of([points]).recording.pace.brisk == 1000
}
