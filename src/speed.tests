// The speed over a window of 4 s, after these samples of a time and a number of bytes.
fn speed_after(samples: [(Duration, Int)]) -> F64 {
  var meter = Meter(4s)
  for (time, bytes) in samples { meter.add(MonotonicTime.distant_past() + time, bytes) }
  meter.speed()
}

test "there's no speed until time has passed" {
  expect speed_after([]) == 0.0
  expect speed_after([(0s, 500)]) == 0.0
  expect speed_after([(0s, 500), (0s, 500)]) == 0.0
}

test "bursts are averaged over the window" {
  expect speed_after([(0s, 999), (1s, 100)]) == 100.0
  expect speed_after([(0s, 0), (1s, 400), (2s, 0), (3s, 0), (4s, 0)]) == 100.0
}

test "a stall brings the speed to 0 once the window has passed" {
  expect speed_after([(0s, 0), (1s, 400), (3s, 0), (5s, 0)]) == 0.0
}

test "a gap that's longer than the window is measured whole" {
  expect speed_after([(0s, 0), (1s, 7), (101s, 5000)]) == 50.0
}
