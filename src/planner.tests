import ./positions { start_of }

// Segments from 1 up, with these sizes. The last is still being written.
fn survey_of(sizes: [Int]) -> Survey {
  var segments = List<Segment>()
  for index, size in sizes {
    segments.push(Segment { number: index + 1, size, is_finished: index + 1 < sizes.size })
  }

  Survey { segments, used: sizes.sum() }
}

// A reader is required if it's called "vital".
fn reader(name: Str, segment: Int, speed: F64 = 0.0) -> Reader {
  Reader { name, is_required: name == "vital", position: start_of(segment), speed }
}

// The telescope writes 10 bytes a second, and the space should last for 30 seconds.
fn decision(limit: Int, all: [Reader], survey: Survey = survey_of([100; 10])) -> Text {
  conditions = Conditions { limit, write_speed: 10.0, delay: 0.0 }
  skip = plan(survey, all, conditions, 30.0) else return "nobody"
  "{skip.readers.map(index => all[index].name).join(", ")} to {skip.through.number + 1}"
}

test "nobody skips while the space lasts" {
  expect decision(1300, [reader("a", 1)]) == "nobody"
  expect decision(1100, [reader("a", 1, speed: 20.0)]) == "nobody"
  expect decision(1000, [reader("a", 1)], survey_of([])) == "nobody"
}

test "a reader skips no further than it has to" {
  expect decision(1299, [reader("a", 1)]) == "a to 2"
  expect decision(1100, [reader("a", 1)]) == "a to 3"
  expect decision(800, [reader("a", 1)]) == "a to 6"
}

test "nobody skips the segment that's being written" {
  expect decision(1, [reader("a", 1)]) == "a to 10"
}

test "the least important reader goes first, and the next only if that isn't enough" {
  expect decision(1100, [reader("a", 3), reader("b", 1)]) == "b to 3"
  expect decision(1000, [reader("a", 3), reader("b", 1)]) == "b, a to 4"
}

test "a less important reader isn't moved if that would free nothing" {
  expect decision(1100, [reader("a", 1), reader("b", 5)]) == "a to 3"
}

test "an important reader that will get there in time is spared" {
  expect decision(1100, [reader("a", 1, speed: 20.0), reader("b", 2)]) == "nobody"
  expect decision(1000, [reader("a", 3, speed: 20.0), reader("b", 2)]) == "b to 3"

  // With their importance the other way round, the fast one isn't waited for.
  expect decision(1100, [reader("b", 2), reader("a", 1, speed: 20.0)]) == "a, b to 3"
}

test "nobody skips what a required reader holds" {
  expect decision(900, [reader("vital", 1), reader("a", 1)]) == "nobody"
  expect decision(900, [reader("vital", 3), reader("a", 1)]) == "a to 3"
}

test "nobody skips if a required reader would fill the space just as soon" {
  expect decision(1050, [reader("vital", 3), reader("a", 1, speed: 50.0)]) == "nobody"
}

test "nobody skips to free an empty or unfinished segment" {
  all = [reader("vital", 3), reader("a", 1)]
  expect decision(100, all, survey_of([0, 0, 100, 100])) == "nobody"
  expect decision(100, all, survey_of([100, 0, 100, 100])) == "a to 2"

  var stuck = survey_of([100; 4])
  stuck.segments[1].is_finished = false
  expect decision(100, all, stuck) == "a to 2"
}

type Small = Int where 0 <= it <= 9

test "with nothing moving, it frees the fewest segments that bring the folder under its limit" (
  sizes: [Small],
  places: [(Small, Bool)],
  limit: u8,
) {
  survey = survey_of(sizes.map(size => Int(size)))
  all = places.map(
    ((segment, is_required)) => reader(if is_required { "vital" } else { "a" }, segment)
  )

  var used = survey.used, expected: Int? = none
  for index, size in sizes {
    number = index + 1
    holders = places.filter(place => place.0 <= number)
    if number == sizes.size or holders.any(place => place.1) { break }
    if not holders.is_empty() and size > 0 {
      if used <= limit { break }
      expected = number
    }

    used -= size
  }

  skip = plan(survey, all, Conditions { limit, write_speed: 0.0, delay: 0.0 }, 30.0)
  expect skip?.through.number == expected
}

// The claims on `plan` only compare a skip with the stopping place just before it.
test "with readers moving, a skip makes the space last longer, and no shorter one does as well" (
  sizes: [Small],
  places: [(Small, Small, Bool)],
  room: Small,
  write_speed: Small,
) {
  survey = survey_of(sizes.map(size => Int(size)))
  all = places.map(((segment, speed, is_required)) => {
    reader(if is_required { "vital" } else { "a" }, segment, F64(speed))
  })

  conditions = Conditions { limit: survey.used + room, write_speed: F64(write_speed), delay: 1.0 }
  skip = plan(survey, all, conditions, 5.0) else return
  gained = seconds_after(survey, all, skip.readers, skip.through.number + 1, conditions)
  for to in 0..=skip.through.number {
    expect seconds_after(survey, all, skip.readers, to, conditions) < min(gained, 5.0)
  }
}

// How long the space lasts if just these readers skip to segment `to`.
fn seconds_after(
  survey: Survey,
  all: [Reader],
  movers: [Int],
  to: Int,
  conditions: Conditions,
) -> F64 {
  var moved = copy all
  for index in movers { moved[index].skip_to = to }
  match forecast.predict(survey, moved, conditions) {
    :over(_) => panic("the limit is above what's used")
    :full_in(seconds) => seconds
    :lasts => F64.infinity()
  }
}
