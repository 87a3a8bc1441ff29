// Where each reader is, and the rule for when a segment may be deleted.
import ./positions { Natural, Position, start_of }
import ./progress { Report }
import ./segments { Segment, Survey, is_in_order }

pub data Reader {
  name: Text,
  is_required: Bool,
  position: Position? = none,  // the last one that it has reported in this run
  speed: F64 = 0.0,            // in bytes a second
  skip_to: Natural = 0,        // the segment that it has been told to skip to
}

// Where the data that it still needs begins. A reader that has since been made required isn't
// held to an old order.
pub fn Reader.needs_from(self) -> Position {
  position = @position else start_of(0)
  if @is_required { position } else { max(position, start_of(@skip_to)) }
}

pub fn Reader.needs(self, segment: Segment) -> Bool { @needs_from() < segment.end() }

pub fn Reader.unread_in(self, segment: Segment) -> Int {
  if not @needs(segment) { return 0 }
  from = @needs_from()
  if from.segment == segment.number { segment.size - from.offset } else { segment.size }
}

// How far an old order may still take a required reader. If its segment is gone, it's sent to the
// next, or it would think that it had read what it has lost. Otherwise it's sent past nothing.
pub fn Reader.furthest_order(self, segments: [Segment]) -> Natural {
  claim if is_in_order(segments) {
    every segment in segments { segment.number >= result or has_read(self, segment) }
  }

  at = @position?.segment else 0
  if segments.first_where(segment => segment.number >= at) is some(next) and next.number > at {
    return next.number
  }

  segments.first()?.number else 0
}

// Whether the reader has reported a position past every byte of the segment.
pub spec fn has_read(reader: Reader, segment: Segment) -> Bool {
  match reader.position {
    some(at) if at.segment == segment.number => at.offset >= segment.size
    some(at) if at.segment > segment.number => true
    else => segment.size == 0
  }
}

pub spec fn is_excused(reader: Reader, segment: Segment) -> Bool {
  not reader.is_required and reader.skip_to > segment.number
}

pub fn may_delete(segment: Segment, readers: [Reader]) -> Bool {
  // Nothing is deleted that's still being written, or that a reader has yet to read, unless that
  // reader is optional and has been told to skip it.
  claim if result { segment.is_finished and not segment.is_immutable }
  claim if result {
    every reader in readers { has_read(reader, segment) or is_excused(reader, segment) }
  }

  // Data that everyone has read or skipped isn't kept, unless it's immutable.
  claim if segment.is_finished and not segment.is_immutable and segment.size > 0 and not result {
    any reader in readers {
      not has_read(reader, segment) and not is_excused(reader, segment)
    }
  }

  segment.can_go() and not readers.any(reader => reader.needs(segment))
}

// Takes in what its progress file says, which is none if that's missing or torn. Returns whether
// the report is believed. An earlier position is, since the reader may have been restarted.
pub fn Reader.follow(edit self, report: Report?, survey: Survey) -> Bool {
  claim result == (report is some(given) and survey.reaches(given.position))
  claim if result { @position == report?.position }
  claim if not result { @position == old @position or @position is none }
  claim @skip_to == old @skip_to or @skip_to == 0
  claim identical(self, Reader { ..old self, position: @position, skip_to: @skip_to })

  // Neither its position nor its order releases what the telescope has yet to write.
  claim if not survey.segments.is_empty() {
    survey.goes_up_to(@skip_to) and (if @position is some(at) { survey.reaches(at) })
  }

  // If the stream has been cut back, what's written there next is new to this reader.
  if not survey.segments.is_empty() {
    if @position is some(last) and not survey.reaches(last) { @position = none }
    if not survey.goes_up_to(@skip_to) { @skip_to = 0 }
  }

  if report is some(given) and survey.reaches(given.position) {
    @position = given.position
    return true
  }

  false
}
