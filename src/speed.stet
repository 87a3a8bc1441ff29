// Estimates a speed as the average over a recent window of time.

// `bytes` were moved between the sample before and `time`. They're negative for a step back.
type Sample { time: MonotonicTime, bytes: Int }

pub type Meter { window: Duration, samples: Deque<Sample> = Deque() }

pub fn Meter.new(window: Duration) -> Meter { Meter { window } }

pub fn Meter.restart(edit self) { @samples.clear() }

// Call it in every round, even if nothing has moved, so that a stall shows.
pub fn Meter.add(edit self, time: MonotonicTime, bytes: Int) {
  @samples.push_back(Sample { time, bytes })

  // The first sample only marks where the window begins.
  while @samples.size > 2 and time - @samples[1].time >= @window { @samples.pop_front() }
}

// In bytes a second. It's 0 until some time has passed, and if more ground was lost than gained.
pub fn Meter.speed(self) -> F64 {
  first = @samples.first() else return 0.0
  elapsed = @samples[@samples.size - 1].time - first.time
  if elapsed <= 0s { return 0.0 }

  var bytes = 0.0
  for index in 1..@samples.size { bytes += F64(@samples[index].bytes) }
  max(bytes, 0.0) / elapsed.float_seconds()
}

// The seconds' worth, at the average speed, of the most that moved in one round.
pub fn Meter.burst_seconds(self) -> F64 {
  speed = @speed()
  if speed > 0.0 {
    F64(@steps().max_by(step => step.bytes)?.bytes else 0) / speed
  } else {
    0.0
  }
}

// The speed of a reader, whose progress only shows when it reports. An average over the window
// would sag between reports, so this measures from the first one in the window to the last. Silence
// only counts once it has lasted longer than the pauses between those.
pub fn Meter.reported_speed(self) -> F64 {
  steps = @steps()
  if steps.size < 2 { return @speed() }
  var bytes = 0.0, longest_pause = 0s
  for index in 1..steps.size {
    bytes += F64(steps[index].bytes)
    longest_pause = max(longest_pause, steps[index].time - steps[index - 1].time)
  }

  end = max(steps[steps.size - 1].time, @samples[@samples.size - 1].time - longest_pause)
  elapsed = end - steps[0].time
  if elapsed > 0s { max(bytes, 0.0) / elapsed.float_seconds() } else { @speed() }
}

// Until it does, one burst can make the average many times too high.
pub fn Meter.covers_window(self) -> Bool {
  first = @samples.first() else return false
  @samples[@samples.size - 1].time - first.time >= @window
}

// Whether it's too soon to tell a reader that reports seldom from one that's slow or has stalled.
pub fn Meter.is_warming_up(self) -> Bool { not @covers_window() and @steps().size < 2 }

// The samples in the window in which something moved.
fn Meter.steps(self) -> List<Sample> {
  var steps = List<Sample>()
  for index, sample in @samples {
    if index > 0 and sample.bytes != 0 { steps.push(sample) }
  }

  steps
}
