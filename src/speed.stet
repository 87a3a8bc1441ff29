// Estimates a speed as the average over a recent window of time.

// `bytes` were moved between the sample before and `time`.
type Sample { time: MonotonicTime, bytes: Int }

pub type Meter { window: Duration, samples: Deque<Sample> = Deque() }

pub fn Meter.new(window: Duration) -> Meter { Meter { window } }

// Call it in every round, even if nothing has moved, so that a stall shows.
pub fn Meter.add(edit self, time: MonotonicTime, bytes: Int) {
  @samples.push_back(Sample { time, bytes })

  // The first sample only marks where the window begins.
  while @samples.size > 2 and time - @samples[1].time >= @window { @samples.pop_front() }
}

// In bytes a second. It's 0 until some time has passed.
pub fn Meter.speed(self) -> F64 {
  first = @samples.first() else return 0.0
  elapsed = @samples[@samples.size - 1].time - first.time
  if elapsed <= 0s { return 0.0 }

  var bytes = 0.0
  for index in 1..@samples.size { bytes += F64(@samples[index].bytes) }
  bytes / elapsed.float_seconds()
}
