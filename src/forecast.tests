import ./positions { Position }
import ./segments { Segment }

// Segments 1 to 5, of 100 bytes each. The last is still being written.
fn five_segments() -> Survey {
  var segments = List<Segment>()
  for number in 1..=5 {
    segments.push(Segment { number, size: 100, is_finished: number < 5 })
  }

  Survey { segments, used: 500 }
}

fn reader_at(segment: Int, speed: F64, offset: Int = 0) -> Reader {
  Reader { name: "reader", is_required: true, position: Position { segment, offset }, speed }
}

// The telescope writes 10 bytes a second.
fn outlook(limit: Int, readers: [Reader], delay: F64 = 0.0) -> Outlook {
  predict(five_segments(), readers, Conditions { limit, write_speed: 10.0, delay })
}

test "a folder that's over its limit says by how much, after what can be deleted" {
  expect outlook(480, [reader_at(1, 99.0)]) == :over(20)
  expect outlook(80, [reader_at(5, 99.0)]) == :over(20)
}

test "space lasts if nothing is written, or if the readers keep up" {
  idle = Conditions { limit: 500, write_speed: 0.0, delay: 0.0 }
  expect predict(five_segments(), [reader_at(1, 0.0)], idle) == :lasts
  expect outlook(600, [reader_at(1, 10.0), reader_at(3, 50.0)]) == :lasts
}

test "a stalled reader leaves only the free space and what's behind it" {
  expect outlook(1000, [reader_at(1, 0.0)]) == :full_in(50.0)
  expect outlook(1000, [reader_at(3, 0.0), reader_at(1, 50.0)]) == :full_in(70.0)
  expect outlook(1000, [reader_at(5, 0.0)]) == :full_in(90.0)
}

test "a slow reader fills the space at the difference in speed" {
  expect outlook(1000, [reader_at(1, 6.0)]) == :full_in(125.0)
}

test "a fast reader is too late if the space runs out before its first segment is freed" {
  expect outlook(540, [reader_at(1, 20.0)]) == :full_in(4.0)
  expect outlook(540, [reader_at(1, 20.0, offset: 40)]) == :lasts
  expect outlook(540, [reader_at(1, 20.0, offset: 40)], delay: 2.0) == :full_in(4.0)
}

test "a segment that isn't finished is never counted on" {
  var survey = five_segments()
  survey.segments[0].is_finished = false
  conditions = Conditions { limit: 1000, write_speed: 10.0, delay: 0.0 }
  expect predict(survey, [reader_at(3, 0.0)], conditions) == :full_in(60.0)
}

test "while new segments are kept, the notice is early by the delay, up to half of what's left" {
  (limit, keeps_new, left) =
    each((1000, false, 90.0), (1000, true, 87.0), (140, true, 2.0), (80, true, 0.0))
  survey = Survey { ..five_segments(), keeps_new }
  conditions = Conditions { limit, write_speed: 10.0, delay: 3.0 }
  expect seconds_left(survey, [reader_at(5, 0.0)], conditions) == left
}

type Start = Int where 1 <= it <= 5
type Pace = Int where 0 <= it <= 9
type Limit = Int where 500 <= it <= 2000

// Plays the future a second at a time. Every segment has 100 bytes. With a `lag` of 1, each
// second's writing comes before its deleting, and with 0 after it. The truth lies between the two.
fn seconds_until_full(limit: Int, readers: [(Start, Pace)], lag: Int) -> Int {
  var second = 0
  loop {
    written = 600 + 10 * second
    reading = max(second - lag, 0)
    slowest = readers.map(((start, pace)) => 100 * start + pace * reading).min() else written
    if written - slowest / 100 * 100 > limit { return second }
    second += 1
  }
}

test "the prediction is within a segment of what happens" (
  limit: Limit,
  first: (Start, Pace),
  others: [(Start, Pace)],
) {
  var readers = copy others
  readers.push(first)
  paced = readers.map(((start, pace)) => reader_at(start, F64(pace)))
  :full_in(seconds) = outlook(limit, paced) else panic("every reader is slower than the telescope")
  expect F64(seconds_until_full(limit, readers, lag: 1) - 1) <= seconds
  expect seconds <= F64(seconds_until_full(limit + 100, readers, lag: 0))
}
