// The speed over a window of 4 s, after these samples of a time and a number of bytes.
fn speed_after(samples: [(Duration, Int)]) -> F64 {
  var meter = Meter(4s)
  for (time, bytes) in samples { meter.add(MonotonicTime.distant_past() + time, bytes) }
  meter.speed()
}

test "there's no speed until time has passed" {
  expect speed_after([]) == 0.0
  expect speed_after([(0s, 500)]) == 0.0
  expect speed_after([(0s, 500), (0s, 500)]) == 0.0
}

test "bursts are averaged over the window" {
  expect speed_after([(0s, 999), (1s, 100)]) == 100.0
  expect speed_after([(0s, 0), (1s, 400), (2s, 0), (3s, 0), (4s, 0)]) == 100.0
}

test "a stall brings the speed to 0 once the window has passed" {
  expect speed_after([(0s, 0), (1s, 400), (3s, 0), (5s, 0)]) == 0.0
}

test "a gap that's longer than the window is measured whole" {
  expect speed_after([(0s, 0), (1s, 7), (101s, 5000)]) == 50.0
}

// A meter with a window of a minute, after a round in each second up to `last`. The reader reads
// 10 bytes a second, and reports every `period` seconds until it stalls.
fn reader_meter(period: Int, last: Int, stalls_at: Int = 999) -> Meter {
  var meter = Meter(60s)
  for second in 0..=last {
    has_reported = second % period == 0 and second <= stalls_at
    meter.add(
      MonotonicTime.distant_past() + 1s * second,
      if has_reported { 10 * period } else { 0 },
    )
  }

  meter
}

test "a reader's speed is known from its second report on, and doesn't sag between reports" {
  period = each(1, 7, 20, 29)
  for last in 0..150 {
    meter = reader_meter(period, last)
    expect meter.is_warming_up() == (last < 2 * period)
    if last >= 2 * period { expect meter.reported_speed() == 10.0 }
  }
}

test "a reader's speed falls once a report is overdue, and is 0 after a silent window" {
  expect reader_meter(10, 110, stalls_at: 100).reported_speed() == 10.0
  expect reader_meter(10, 120, stalls_at: 100).reported_speed() == 7.5
  expect reader_meter(10, 160, stalls_at: 100).reported_speed() == 0.0
}

test "a reader that never moves is known to be stalled after a window" {
  expect reader_meter(10, 59, stalls_at: 0).is_warming_up()
  expect not reader_meter(10, 60, stalls_at: 0).is_warming_up()
}

test "a burst is measured in seconds at the average speed" {
  expect reader_meter(20, 60).burst_seconds() == 20.0
  expect reader_meter(20, 19).burst_seconds() == 0.0
}
