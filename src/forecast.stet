// Predicts when the space will run out, if everyone keeps their present speed.
import ./positions { Natural }
import ./readers { Reader, has_read, is_excused, may_delete }
import ./segments { Segment, Survey }

pub data Conditions {
  limit: Natural,    // how many bytes the segment folder may hold
  write_speed: F64,  // in bytes a second
  // The seconds between a reader finishing a segment and the watcher deleting it. It's also the
  // margin for a reader that stalls just before it was due to finish one.
  delay: F64,
}

pub type Outlook = over(bytes: Int) | full_in(seconds: F64) | lasts

pub fn predict(survey: Survey, readers: [Reader], conditions: Conditions) -> Outlook {
  // It's over just when what can't be deleted is more than the limit.
  claim (result is :over(_)) == (kept_bytes(survey, readers) > conditions.limit)
  claim if result is :over(bytes) { bytes == kept_bytes(survey, readers) - conditions.limit }

  // It never says that the space lasts while the telescope adds what can't be freed.
  claim if survey.keeps_new and conditions.write_speed > 0.0 { result is not :lasts }

  unneeded = survey.segments.sum(each => if may_delete(each, readers) { each.size } else { 0 })
  used = survey.used - unneeded
  if used > conditions.limit { return :over(used - conditions.limit) }
  write_speed = conditions.write_speed
  if write_speed <= 0.0 { return :lasts }

  // Space comes back a whole segment at a time, so the folder is fullest just before each goes.
  // `room` is how much can be written in all, given the segments that have gone so far.
  var room = conditions.limit - used
  var backlogs = List.filled(readers.size, 0)
  for segment in survey.segments {
    if may_delete(segment, readers) { continue }
    var freed_at = 0.0
    for index, reader in readers {
      if not reader.needs(segment) { continue }
      backlogs[index] += reader.unread_in(segment)
      freed_at = max(freed_at, seconds_to_read(backlogs[index], reader.speed) + conditions.delay)
    }

    if not segment.can_go() { continue }
    if write_speed * freed_at > F64(room) { return :full_in(F64(room) / write_speed) }
    room += segment.size
  }

  if survey.keeps_new { return :full_in(F64(room) / write_speed) }

  // Later segments' sizes aren't known yet. A reader that's slower than the telescope falls
  // steadily behind, until what it holds fills the room.
  var seconds = F64.infinity()
  for reader in readers {
    if reader.speed >= write_speed { continue }
    held = survey.segments.sum(each => if each.can_go() { reader.unread_in(each) } else { 0 })
    seconds = min(seconds, F64(room - held) / (write_speed - reader.speed))
  }

  if seconds < F64.infinity() { :full_in(seconds) } else { :lasts }
}

// The time that the operator is told is left, or none if the space lasts.
pub fn seconds_left(survey: Survey, readers: [Reader], conditions: Conditions) -> F64? {
  match predict(survey, readers, conditions) {
    :over(_) => 0.0
    // Unless the operator acts, it will run out, so the notice errs on the early side.
    :full_in(seconds) if survey.keeps_new => seconds - min(conditions.delay, seconds / 2.0)
    :full_in(seconds) => seconds
    :lasts => none
  }
}

// What's left in the folder once everything that may be deleted has been.
pub spec fn kept_bytes(survey: Survey, readers: [Reader]) -> Int {
  survey.used - survey.segments.sum(each => free_bytes(each, readers))
}

pub spec fn free_bytes(segment: Segment, readers: [Reader]) -> Int {
  is_done_with = every reader in readers {
    has_read(reader, segment) or is_excused(reader, segment)
  }

  if segment.is_finished and not segment.is_immutable and is_done_with { segment.size } else { 0 }
}

fn seconds_to_read(bytes: Int, speed: F64) -> F64 {
  if speed > 0.0 { F64(bytes) / speed } else { F64.infinity() }
}
