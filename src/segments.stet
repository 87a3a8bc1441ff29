// Follows the segment folder from one listing to the next, and decides which segments are finished.
import io
import ./positions { Natural, Position, Span, parse_natural }

// A segment's name is `prefix`, its number in decimal, and `suffix`.
pub data Naming { prefix: Text, suffix: Text }

pub fn Naming.number_in(self, name: Str) -> Natural? {
  parse_natural(try (try name.strip_prefix(@prefix)).strip_suffix(@suffix))
}

// Whether it's the name that a segment has until it's complete.
pub fn Naming.is_temporary(self, name: Str) -> Bool {
  name.strip_suffix(".part") is some(stem) and @number_in(stem) is not none
}

pub data Segment {
  number: Natural,
  size: Natural,
  is_finished: Bool,
  is_immutable: Bool = false,  // as far as is known, since a listing doesn't say
  name: Text = "",
}

// Whether it could be deleted if no reader needed it.
pub fn Segment.can_go(self) -> Bool { @is_finished and not @is_immutable }

// The bytes that it gives back once it's finished and every reader is past it.
pub fn Segment.room(self) -> Natural {
  if @is_immutable { 0 } else { @size }
}

pub fn Segment.end(self) -> Position { Position { segment: @number, offset: @size } }

pub data Listing {
  files: List<io.Entry>,
  folder_number: Int = 0,  // which changes when another folder takes the last one's place
}

// What a listing means for the segments.
pub data Survey {
  segments: List<Segment>,  // oldest first
  used: Natural,            // the size of all its files, whether or not they're segments
  growth: Natural = 0,      // the bytes that were written since the last survey
  overtaken: Text? = none,  // the newest segment's name, if a lower one was written after it
  keeps_new: Bool = false,  // whether the segments that are being written now can't be freed
  is_early: Bool = false,   // whether it's too soon for any of the segments to have settled
}

pub spec fn is_in_order(segments: [Segment]) -> Bool {
  every i in 0..segments.size {
    every j in i..segments.size { segments[i].number <= segments[j].number }
  }
}

// The index of the first segment whose number is at least `number`.
fn Survey.index_from(self, number: Natural) -> Int {
  @segments.partition_point(segment => segment.number < number)
}

pub fn Survey.has_segment(self, number: Natural) -> Bool {
  @segments.get(@index_from(number))?.number == number
}

// Whether the folder has this segment or a later one.
pub fn Survey.goes_up_to(self, number: Natural) -> Bool {
  @segments.last() is some(newest) and newest.number >= number
}

// Whether a reader can have got to `position`, which at the furthest is the start of the segment
// after the newest. Any offset passes in a segment that's gone.
pub fn Survey.reaches(self, position: Position) -> Bool {
  claim if result {
    any segment in @segments {
      position <= segment.end() or (position.segment == segment.number + 1 and position.offset == 0)
    }
  }

  // A reader may be anywhere in a listed segment, or have just finished one.
  claim if is_in_order(@segments) {
    every segment in @segments {
      is_inside = position.segment == segment.number and position.offset <= segment.size
      is_just_after = position.segment == segment.number + 1 and position.offset == 0
      if is_inside or is_just_after { result }
    }
  }

  if not @has_segment(position.segment) {
    return @goes_up_to(position.segment)
      or (position.offset == 0 and @segments.last()?.number == position.segment - 1)
  }

  // Two files may have its number.
  for segment in @segments[@index_from(position.segment)..] {
    if segment.number != position.segment { break }
    if position.offset <= segment.size { return true }
  }

  false
}

// How many of the bytes on the disk `to` is ahead of `from`. It's negative if it's behind.
pub fn Survey.distance(self, from: Position, to: Position) -> Int {
  if from <= to { @bytes_in(Span { from, to }) } else { -@bytes_in(Span { from: to, to: from }) }
}

// The number of bytes in `span` that are on the disk.
pub fn Survey.bytes_in(self, span: Span) -> Int {
  var total = 0
  for segment in @segments[@index_from(span.from.segment)..] {
    if segment.number > span.to.segment { break }
    total += span.bytes_of_segment(segment.end())
  }

  total
}

// A file as it has been in every listing since `since`.
type Sighting { stat: io.Stat, since: MonotonicTime, is_closed: Bool = false }

pub type Tracker {
  pub readonly naming: Naming,
  pub readonly settle: Duration,
  sightings: Map<Text, Sighting> = Map(),
  folder_number: Int = 0,   // of the last survey's listing
  newest: Segment? = none,  // in that survey
  other_bytes: Int = 0,     // in its files that weren't segments
  // When the folder's segments last came into sight. Until they do, it's the first listing's time.
  first_seen: MonotonicTime? = none,
}

pub fn Tracker.new(naming: Naming, settle: Duration) -> Tracker { Tracker { naming, settle } }

// Only sparse files could add up to this much.
pub data TooLarge {}

pub TooLarge is Shown {
  fn text(self) -> LogLine { "the files in the segment folder add up to more than 8 EiB" }
}

// Takes in a new listing. A segment is finished once a later one has data, it wasn't written after
// the newest of those, it has stayed the same for the settling time, and nobody has it open for
// writing. `has_writer` costs several system calls, so it isn't asked again about a closed segment
// unless that changes. `is_in_doubt` says whether it will be kept because Linux can't tell.
pub fn Tracker.survey(
  edit self,
  listing: Listing,
  now: MonotonicTime,
  has_writer: fn(Str) -> Bool,
  is_in_doubt: fn(Str) -> Bool,
) -> Survey {
  // The segments are just the listing's files that have a segment's name.
  claim if succeeds {
    every segment in result.segments { is_listed(segment, listing.files, @naming) }
  }

  claim if succeeds {
    every entry in listing.files { is_surveyed(entry, result.segments, @naming) }
  }

  claim if succeeds { is_in_order(result.segments) }

  // The telescope has moved on from a finished segment, and no other file has its number.
  claim if succeeds {
    every index, segment in result.segments {
      if segment.is_finished { is_superseded(result.segments, index) }
    }
  }

  // That's so in time too. What's written behind the newest segment may be new to every reader,
  // whatever its number.
  claim if succeeds {
    every segment in result.segments {
      if segment.is_finished { not @is_written_behind(segment, result.segments) }
    }
  }

  // It has also been the same for the settling time, and was found to have no writer.
  claim if succeeds {
    every segment in result.segments {
      if segment.is_finished {
        @sighting(segment.name) is some(seen) and is_quiet(seen, now, @settle)
      }
    }
  }

  // A file's time carries over from the last survey just if it's unchanged, and only then may its
  // lack of a writer.
  claim if succeeds {
    every name: Text {
      if @sighting(name) is some(seen) {
        earlier = (old self).sighting(name)
        is_same = earlier?.stat == seen.stat
        (any entry in listing.files { entry.name == name and entry.stat == seen.stat })
          and (if is_same { earlier?.since == seen.since } else { seen.since == now })
          and (if seen.is_closed {
            (is_same and earlier?.is_closed == true) or ask(name: name) returned false
          })
      }
    }
  }

  // Nothing else keeps a segment from being finished.
  claim if succeeds {
    every index, segment in result.segments {
      if is_superseded(result.segments, index) and not segment.is_finished {
        @sighting(segment.name) is some(seen)
          and (now - seen.since < @settle
            or ask(name: segment.name) returned true
            or @is_written_behind(segment, result.segments))
      }
    }
  }

  claim @naming == old @naming and @settle == old @settle

  var (survey, sightings) = @take_stock(listing.files, now)
  var is_any_held = false
  survey.growth = @growth_in(listing)
  survey.segments.sort_by_int(segment => segment.number)
  newest = count_superseded(survey.segments)
  for index in 0..newest {
    if shares_its_number(survey.segments, index) { continue }
    front = survey.segments[newest].name
    moved_on_at = (sightings.get(front) else panic("every segment was just sighted")).stat.modified
    edit segment = survey.segments[index]
    edit sighting = sightings.get(segment.name) else panic("every segment was just sighted")
    if now - sighting.since < @settle { continue }
    if not sighting.is_closed { sighting.is_closed = not ask(segment.name, has_writer) }
    if not sighting.is_closed {
      is_any_held = true
    } else if sighting.stat.modified > moved_on_at {
      survey.overtaken = front
    } else {
      segment.is_finished = true
    }
  }

  has_turned_up = @last_newest(listing) is none and not survey.segments.is_empty()
  first_seen = if has_turned_up { now } else { @first_seen else now }
  survey.is_early = now - first_seen < @settle

  @first_seen = first_seen
  @folder_number = listing.folder_number
  @sightings = sightings
  @newest = survey.segments.last()
  @other_bytes = survey.used - survey.segments.sum(segment => segment.size)

  // An old segment that's held says nothing of new ones, unless Linux can't tell about those.
  survey.keeps_new = @is_writing_behind(survey.segments)
    or (is_any_held and is_in_doubt(survey.segments[newest].name))
  survey
}

// The newest segment of the last survey, unless that was of another folder than this listing.
fn Tracker.last_newest(self, listing: Listing) -> read Segment? {
  if listing.folder_number == @folder_number { @newest } else { none }
}

// The bytes that have been written since the last survey. Other files count too, since a segment
// may have another name until it's complete. Old data that only turns up now doesn't, and nor does
// anything in another folder or one that had no segments, whose disk may just have been mounted.
fn Tracker.growth_in(self, listing: Listing) -> Natural {
  newest = @last_newest(listing) else return 0
  front = @sightings.get(newest.name) else panic("every segment was sighted")
  var growth = -@other_bytes
  for entry in listing.files {
    if entry.stat.kind is not :file { continue }
    number = @naming.number_in(entry.name)
    last = @sightings.get(entry.name)
    is_next = number is some(own) and own > newest.number
    if last is none and not is_next and entry.stat.modified < front.stat.modified { continue }
    size = entry.stat.size
    growth += if number is none { size } else { max(size - (last?.stat.size else 0), 0) }
  }

  max(growth, 0)
}

// A claim can name this function's calls, and not a callback's.
fn ask(name: Str, has_writer: fn(Str) -> Bool) -> Bool { has_writer(name) }

// The listing's segments, with none of them finished yet, and the sightings of all its files.
fn Tracker.take_stock(
  self,
  listing: [io.Entry],
  now: MonotonicTime,
) -> (Survey, Map<Text, Sighting>) {
  claim if succeeds {
    every segment in result.0.segments {
      is_listed(segment, listing, @naming) and not segment.is_finished
    }
  }

  claim if succeeds {
    every entry in listing { is_surveyed(entry, result.0.segments, @naming) }
  }

  claim if succeeds {
    every name, seen in result.1 {
      (any entry in listing { entry.name == name and entry.stat == seen.stat })
        and (if @sighting(name)?.stat == seen.stat {
          @sighting(name) == seen
        } else {
          seen.since == now and not seen.is_closed
        })
    }
  }

  var survey = Survey { segments: [], used: 0 }, sightings = Map<Text, Sighting>()
  for entry in listing {
    if entry.stat.kind is not :file { continue }
    size = Natural.of(entry.stat.size) else panic("a file's size isn't negative")
    survey.used = survey.used.checked_add(size) else fail TooLarge {}
    var sighting = Sighting { stat: entry.stat, since: now }
    if @sightings.get(entry.name) is some(known) and known.stat == entry.stat { sighting = known }
    sightings[entry.name] = sighting

    number = @naming.number_in(entry.name) else continue
    survey.segments.push(Segment { number, size, is_finished: false, name: entry.name })
  }

  (survey, sightings)
}

spec fn Tracker.sighting(self, name: Str) -> Sighting? { @sightings.get(name) }

spec fn is_file_of(entry: io.Entry, segment: Segment, naming: Naming) -> Bool {
  entry.stat.kind is :file
    and entry.name == segment.name
    and entry.stat.size == segment.size
    and naming.number_in(entry.name) == segment.number
}

spec fn is_listed(segment: Segment, listing: [io.Entry], naming: Naming) -> Bool {
  any entry in listing { is_file_of(entry, segment, naming) }
}

spec fn is_surveyed(entry: io.Entry, segments: [Segment], naming: Naming) -> Bool {
  entry.stat.kind is not :file
    or naming.number_in(entry.name) is none
    or any segment in segments { is_file_of(entry, segment, naming) }
}

// Whether a segment with a higher number has data, and no other has the same number.
spec fn is_superseded(segments: [Segment], index: Int) -> Bool {
  segment = segments.get(index) else return false
  number = segment.number
  (any later in segments { later.number > number and later.size > 0 })
    and every other in 0..segments.size { other == index or segments[other].number != number }
}

// Whether it was written after the highest-numbered segment that has data.
spec fn Tracker.is_written_behind(self, segment: Segment, segments: [Segment]) -> Bool {
  newest = segments.find_last_where(each => each.size > 0) else return false
  @sighting(segment.name) is some(seen)
    and @sighting(segments[newest].name) is some(front)
    and seen.stat.modified > front.stat.modified
}

spec fn is_quiet(seen: Sighting, now: MonotonicTime, settle: Duration) -> Bool {
  seen.is_closed and now - seen.since >= settle
}

// Whether the telescope is adding segments below a higher one, going by the last survey. A late
// write to an old segment isn't that, since the next one is already there.
fn Tracker.is_writing_behind(self, segments: [Segment]) -> Bool {
  latest = segments.max_by(segment => {
    seen = @sightings.get(segment.name) else panic("every segment was sighted")
    (segment.size > 0, seen.stat.modified, segment.number)
  }) else return false

  next = segments.first_where(segment => segment.number > latest.number and segment.size > 0)
  next is some(higher) and higher.number - latest.number > 1
}

// Whether the file is still as it was in the last survey.
pub fn Tracker.is_unchanged(self, name: Str, stat: io.Stat) -> Bool {
  claim result == (@sighting(name)?.stat == stat)

  @sightings.get(name)?.stat == stat
}

// Whether a file in a new listing has stayed the same for the settling time. An old one that has
// just been moved in counts too, since the telescope isn't writing that.
pub fn Tracker.has_settled(self, entry: io.Entry, listing: Listing, now: MonotonicTime) -> Bool {
  if @settle <= 0s { return true }
  if @sightings.get(entry.name) is some(seen) {
    return seen.stat == entry.stat and now - seen.since >= @settle
  }

  newest = @last_newest(listing) else return false
  front = @sightings.get(newest.name) else panic("every segment was sighted")
  entry.stat.modified < front.stat.modified
}

// Takes a deleted file that wasn't a segment out of the last survey. Otherwise its loss would be
// set against what the telescope writes next.
pub fn Tracker.forget_other(edit self, file: io.Entry) { @other_bytes -= file.stat.size }

// Makes the next survey ask again whether the segment has a writer.
pub fn Tracker.mark_reopened(edit self, name: Str) {
  if edit @sightings.get(name) is some(sighting) { sighting.is_closed = false }
}

// The number of segments that come before the newest one with data. An empty one doesn't count as
// newer, since a writer may create its next file ahead of time.
fn count_superseded(segments: [Segment]) -> Int {
  segments.find_last_where(segment => segment.size > 0) else 0
}

// A position can't tell 7.seg from 007.seg, so neither is ever safe to delete.
fn shares_its_number(segments: [Segment], index: Int) -> Bool {
  number = segments[index].number
  segments.get(index - 1)?.number == number or segments.get(index + 1)?.number == number
}
