// Follows the segment folder from one listing to the next, and decides which segments are finished.
import io
import ./positions { Natural, Position, Span, parse_natural, start_of }

// A segment's name is `prefix`, its number in decimal, and `suffix`.
pub data Naming { prefix: Text, suffix: Text }

pub fn Naming.number_in(self, name: Str) -> Natural? {
  parse_natural(try (try name.strip_prefix(@prefix)).strip_suffix(@suffix))
}

pub data Segment { number: Natural, size: Natural, is_finished: Bool, name: Text = "" }

pub fn Segment.end(self) -> Position { Position { segment: @number, offset: @size } }

// The folder at one moment.
pub data Survey {
  segments: List<Segment>,  // oldest first
  used: Natural,            // the size of all its files, whether or not they're segments
  growth: Natural = 0,      // the bytes that were added to segments since the last survey
}

// The index of the first segment whose number is at least `number`.
fn Survey.index_from(self, number: Natural) -> Int {
  @segments.partition_point(segment => segment.number < number)
}

pub fn Survey.has_segment(self, number: Natural) -> Bool {
  @segments.get(@index_from(number))?.number == number
}

// Whether the telescope has written as far as `position`. No reader can be any further. Any offset
// passes in a segment that's gone.
pub fn Survey.reaches(self, position: Position) -> Bool {
  segment = @segments.get(@index_from(position.segment)) else return false
  position <= segment.end()
}

// The number of bytes in `span` that are on the disk.
pub fn Survey.bytes_in(self, span: Span) -> Int {
  var total = 0
  for segment in @segments[@index_from(span.from.segment)..] {
    from = max(span.from, start_of(segment.number))
    to = min(span.to, segment.end())
    if segment.number > span.to.segment { break }
    if from < to { total += to.offset - from.offset }
  }

  total
}

// A file as it has been in every listing since `since`.
type Sighting { stat: io.Stat, since: MonotonicTime, is_closed: Bool = false }

pub type Tracker { naming: Naming, settle: Duration, sightings: Map<Text, Sighting>? = none }

pub fn Tracker.new(naming: Naming, settle: Duration) -> Tracker { Tracker { naming, settle } }

// Only sparse files could add up to this much.
pub data TooLarge {}

pub TooLarge is Shown {
  fn text(self) -> LogLine { "the files in the segment folder add up to more than 8 EiB" }
}

// Takes in a new listing. A segment is finished once a later one has data, it has stayed the same
// for the settling time, and nobody has it open for writing. `has_writer` costs several system
// calls, so it isn't asked again about a closed segment unless that changes.
pub fn Tracker.survey(
  edit self,
  listing: [io.Entry],
  now: MonotonicTime,
  has_writer: fn(Str) -> Bool,
) -> Survey {
  var survey = Survey { segments: [], used: 0 }, sightings = Map<Text, Sighting>()
  for entry in listing {
    if entry.stat.kind is not :file { continue }
    size = Natural.of(entry.stat.size) else panic("a file's size isn't negative")
    survey.used = survey.used.checked_add(size) else fail TooLarge {}
    number = @naming.number_in(entry.name) else continue
    survey.segments.push(Segment { number, size, is_finished: false, name: entry.name })

    var sighting = Sighting { stat: entry.stat, since: now }
    if @sightings is some(earlier) {
      last = earlier.get(entry.name)
      survey.growth += max(size - (last?.stat.size else 0), 0)
      if last is some(known) and known.stat == entry.stat { sighting = known }
    }

    sightings[entry.name] = sighting
  }

  survey.segments.sort_by_int(segment => segment.number)
  for index in 0..count_superseded(survey.segments) {
    if shares_its_number(survey.segments, index) { continue }
    edit segment = survey.segments[index]
    edit sighting = sightings.get(segment.name) else panic("every segment was just sighted")
    if now - sighting.since < @settle { continue }
    if not sighting.is_closed { sighting.is_closed = not has_writer(segment.name) }
    segment.is_finished = sighting.is_closed
  }

  @sightings = sightings
  survey
}

// Whether the file is still as it was in the last survey.
pub fn Tracker.is_unchanged(self, name: Str, stat: io.Stat) -> Bool {
  @sightings is some(sightings) and sightings.get(name)?.stat == stat
}

// Makes the next survey ask again whether the segment has a writer.
pub fn Tracker.mark_reopened(edit self, name: Str) {
  if edit @sightings is some(sightings) {
    if edit sightings.get(name) is some(sighting) { sighting.is_closed = false }
  }
}

// The number of segments that come before the newest one with data. An empty one doesn't count as
// newer, since a writer may create its next file ahead of time.
fn count_superseded(segments: [Segment]) -> Int {
  segments.find_last_where(segment => segment.size > 0) else 0
}

// A position can't tell 7.seg from 007.seg, so neither is ever safe to delete.
fn shares_its_number(segments: [Segment], index: Int) -> Bool {
  number = segments[index].number
  segments.get(index - 1)?.number == number or segments.get(index + 1)?.number == number
}
