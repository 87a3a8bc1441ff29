// Shows, in bytes and without the forecast's speeds, that the planner acts when the folder is over
// its limit.
part of planner

// If what can't be deleted is over the limit, and skipping could free any of it, there's a skip.
// Above 2^53 bytes, or 9 PB, the planner's floats can't tell every two sizes apart.
pub proof fn an_overfull_folder_gets_a_skip(
  survey: Survey,
  all: [Reader],
  conditions: Conditions,
  lead: F64,
  held: Segment,
) {
  require lead > 0.0, survey.used <= 1 << 53, is_in_order(survey.segments)
  require kept_bytes(survey, all) > conditions.limit
  require survey.segments.has(held), held.can_go(), held.size > 0
  require any reader in all { reader.needs(held) }
  require every reader in all { not (reader.is_required and reader.needs(held)) }
  claim plan(survey, all, conditions, lead) is not none

  // Dropping every optional reader helps, so dropping the chosen ones does too.
  first = first_to_drop(survey, all, conditions, lead)
  spared = without(all, first)
  freeing_more_keeps_less(survey, all, without(all, 0), held)
  keeping_less_is_safer(survey, all, without(all, 0), conditions, lead)
  keeping_less_is_safer(survey, all, spared, conditions, lead)

  // So there's a segment that only they hold, and their furthest skip frees it.
  keeping_less_frees_one(survey, all, spared)
  if survey.segments.first_where(each => is_gained(each, all, spared)) is some(gained) {
    places = stopping_places(survey, all, first)
    prove places.has(gained)
    if places.last() is some(end) {
      prove gained.number <= end.number
      freeing_more_keeps_less(survey, all, after_skipping(all, first, end), gained)
      keeping_less_is_safer(survey, all, after_skipping(all, first, end), conditions, lead)
    }
  }
}

spec fn is_gained(segment: Segment, before: [Reader], after: [Reader]) -> Bool {
  free_bytes(segment, before) < free_bytes(segment, after)
}

proof fn freeing_more_keeps_less(
  survey: Survey,
  before: [Reader],
  after: [Reader],
  gained: Segment,
) {
  require survey.segments.has(gained), is_gained(gained, before, after)
  require every each in survey.segments { free_bytes(each, before) <= free_bytes(each, after) }
  claim kept_bytes(survey, after) < kept_bytes(survey, before)
}

proof fn keeping_less_frees_one(survey: Survey, before: [Reader], after: [Reader]) {
  require kept_bytes(survey, after) < kept_bytes(survey, before)
  claim any each in survey.segments { is_gained(each, before, after) }
}

proof fn keeping_less_is_safer(
  survey: Survey,
  before: [Reader],
  after: [Reader],
  conditions: Conditions,
  lead: F64,
) {
  require lead > 0.0, survey.used <= 1 << 53, kept_bytes(survey, before) > conditions.limit
  claim (safety(survey, before, conditions, lead) < safety(survey, after, conditions, lead))
    == (kept_bytes(survey, after) < kept_bytes(survey, before))
}
