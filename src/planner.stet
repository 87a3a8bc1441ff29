// Decides which optional readers have to skip, and how far at least.
part proofs/planner

import ./forecast { Conditions, free_bytes, kept_bytes }
import ./readers { Reader, may_delete }
import ./segments { Segment, Survey, is_in_order }

// These readers have to skip `through`, and their ways may take them further. They're indexes into
// the list of readers, with the least important first.
pub data Skip { through: Segment, readers: List<Int> }

// How safe the space is, where more is better. It's the seconds that are left, up to `lead`, or
// minus the bytes by which it's over.
fn safety(survey: Survey, all: [Reader], conditions: Conditions, lead: F64) -> F64 {
  spec excess = kept_bytes(survey, all) - conditions.limit
  claim if lead > 0.0 and excess <= 0 { 0.0 <= result <= lead }
  claim if excess > 0 { result == -F64(excess) }

  match forecast.predict(survey, all, conditions) {
    :over(bytes) => -F64(bytes)
    :full_in(seconds) => if seconds > 0.0 { min(seconds, lead) } else { 0.0 }
    :lasts => lead
  }
}

// The readers that are left if the optional ones from index `first` on are dropped.
fn without(all: [Reader], first: Int) -> List<Reader> {
  claim every index in 0..all.size {
    if all[index].is_required or index < first {
      any kept in result { identical(kept, all[index]) }
    }
  }

  claim every kept in result {
    any index in 0..all.size {
      identical(kept, all[index]) and (kept.is_required or index < first)
    }
  }

  var left = List<Reader>()
  for index, reader in all {
    if reader.is_required or index < first { left.push(reader) }
  }

  left
}

// The readers as they'd be if those same ones skipped `through` and all before it.
fn after_skipping(all: [Reader], first: Int, through: Segment) -> List<Reader> {
  claim result.size == all.size and every index, reader in result {
    skip_to = if index < first {
      all[index].skip_to
    } else {
      max(all[index].skip_to, through.number + 1)
    }

    reader.skip_to == skip_to
      and identical(reader, Reader { ..all[index], skip_to: reader.skip_to })
  }

  var moved = copy all
  for edit reader in moved[first..] { reader.skip_to = max(reader.skip_to, through.number + 1) }
  moved
}

// Whether the space would run out within `lead` seconds even with no optional readers.
pub fn is_too_late(survey: Survey, all: [Reader], conditions: Conditions, lead: F64) -> Bool {
  safety(survey, without(all, 0), conditions, lead) < lead
}

// `all` has the most important readers first. Returns none if the space lasts for `lead` seconds,
// or if no skip would make it last longer just now.
pub fn plan(survey: Survey, all: [Reader], conditions: Conditions, lead: F64) -> Skip? {
  require lead > 0.0

  // Nobody skips unless the space is about to run out.
  claim if result is not none { safety(survey, all, conditions, lead) < lead }

  // A required reader never skips. Everyone who does was holding a segment that has data in it...
  claim if result is some(skip) {
    skip.through.size > 0
      and skip.through.can_go()
      and survey.segments.has(skip.through)
      and every index in skip.readers {
        0 <= index < all.size and not all[index].is_required and all[index].needs(skip.through)
      }
  }

  // ...and that nobody else needs, so that the skip frees it.
  claim if result is some(skip) {
    every index in 0..all.size {
      skip.readers.has(index) or not all[index].needs(skip.through)
    }
  }

  // Nobody skips if dropping only less important readers would do as well as dropping them all.
  claim if result is some(skip) {
    every index in skip.readers { falls_short(survey, all, index + 1, conditions, lead) }
  }

  spec dropped = first_to_drop(survey, all, conditions, lead)
  spec places = stopping_places(survey, all, dropped)
  spec at_best = safety(survey, without(all, 0), conditions, lead)

  // There's a skip if the space is short, and both dropping readers and their furthest skip help.
  claim if places.last() is some(end) {
    now = safety(survey, all, conditions, lead)
    at_end = safety(survey, after_skipping(all, dropped, end), conditions, lead)
    if now < lead and now < at_best and now < at_end { result is not none }
  }

  // It goes far enough to do as well as one of those two...
  claim if result is some(skip) and places.last() is some(end) {
    gained = safety(survey, after_skipping(all, dropped, skip.through), conditions, lead)
    at_end = safety(survey, after_skipping(all, dropped, end), conditions, lead)
    not (gained < at_best and gained < at_end)
  }

  // ...and stopping one place sooner would leave the space short, and less safe.
  claim if result is some(skip) {
    gained = safety(survey, after_skipping(all, dropped, skip.through), conditions, lead)
    any at in 0..places.size {
      sooner =
        safety(survey, after_skipping(all, dropped, places[max(at - 1, 0)]), conditions, lead)
      places[at] == skip.through and (at == 0 or (sooner < lead and sooner < gained))
    }
  }

  present = safety(survey, all, conditions, lead)
  if not (present < lead) { return none }
  first = first_to_drop(survey, all, conditions, lead)
  stops = stopping_places(survey, all, first)
  furthest = try stops.last()
  goal = min(
    safety(survey, without(all, 0), conditions, lead),
    safety(survey, after_skipping(all, first, furthest), conditions, lead),
  )
  if not (present < goal) { return none }

  // They go no further than they have to.
  too_near = stops[..stops.size - 1].partition_point(stop => {
    safety(survey, after_skipping(all, first, stop), conditions, lead) < goal
  })

  through = stops[too_near]

  // The search ended just past a place that falls short.
  prove too_near == 0
    or safety(survey, after_skipping(all, first, stops[too_near - 1]), conditions, lead) < goal
  Skip { through, readers: holders(all, first, through) }
}

// Drops one more reader at a time, from the end, until that's as good as dropping them all.
fn first_to_drop(survey: Survey, all: [Reader], conditions: Conditions, lead: F64) -> Int {
  claim 0 <= result <= all.size
  claim every index in result..all.size { falls_short(survey, all, index + 1, conditions, lead) }
  claim result == 0 or not falls_short(survey, all, result, conditions, lead)

  var first = all.size
  while first > 0 and falls_short(survey, all, first, conditions, lead) { first -= 1 }
  first
}

// Whether dropping the optional readers from index `first` on is worse than dropping them all.
fn falls_short(
  survey: Survey,
  all: [Reader],
  first: Int,
  conditions: Conditions,
  lead: F64,
) -> Bool {
  safety(survey, without(all, first), conditions, lead)
    < safety(survey, without(all, 0), conditions, lead)
}

// The segments that the dropped readers may skip through, which are those that could then be
// deleted at once. One that a spared reader is still due to read is left for a later round.
fn stopping_places(survey: Survey, all: [Reader], first: Int) -> List<Segment> {
  claim every stop in result {
    stop.size > 0 and stop.can_go() and survey.segments.has(stop) and every index in 0..all.size {
      if all[index].needs(stop) { index >= first and not all[index].is_required }
    }
  }

  claim every segment in survey.segments {
    if segment.size > 0 and segment.can_go() {
      result.has(segment) or any index in 0..all.size {
        all[index].needs(segment) and (index < first or all[index].is_required)
      }
    }
  }

  claim if is_in_order(survey.segments) { is_in_order(result) }

  spared = without(all, first)
  survey.segments.filter(segment => segment.size > 0 and may_delete(segment, spared))
}

// The indexes from `first` on of the readers that need the segment, from the last to the first.
fn holders(all: [Reader], first: Int, segment: Segment) -> List<Int> {
  require 0 <= first <= all.size
  claim every index in result { first <= index < all.size and all[index].needs(segment) }
  claim every index in first..all.size { result.has(index) or not all[index].needs(segment) }

  var found = List<Int>()
  for index in reverse first..all.size {
    if all[index].needs(segment) { found.push(index) }
  }

  found
}
