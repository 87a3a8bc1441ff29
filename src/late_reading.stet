// Measures what a reader's runs say that it read of the data that it was told to skip. It may read
// on for a while before it sees its order, and most of that is deleted by the time that it reports.
import sorted { SortedMap }
import ./positions { Natural, Position, Span, start_of }
import ./progress { Report }
import ./segments { Survey }

// The sizes of skipped segments that a listing no longer gives, by number.
//
// The journal's sizes won't do. They're written down before a skip, and leave out a segment that
// was unfinished then, or didn't fit in the entry. These begin as the journal's, for what earlier
// runs deleted, and then get the real size of each skipped segment that this run deletes. They're
// only for speeds, and aren't saved.
pub type GoneSegments { sizes: SortedMap<Natural, Natural> }

pub fn GoneSegments.new(ends: [Position]) -> GoneSegments {
  var gone = GoneSegments { sizes: SortedMap() }
  for end in ends { gone.add(end) }
  gone
}

pub fn GoneSegments.add(edit self, end: Position) { _ = @sizes.put(end.segment, end.offset) }

// It leaves out a segment that's on the disk after all, which the survey counts.
fn GoneSegments.bytes_in(self, span: Span, survey: Survey) -> Int {
  var total = 0
  for (segment, size) in @sizes.iter()
      .at_least(span.from.segment)
      .at_most(span.to.segment)
      .pairs() {
    bytes = span.bytes_of_segment(Position { segment, offset: size })
    if bytes > 0 and not survey.has_segment(segment) { total += bytes }
  }

  total
}

// The bytes that a reader has gained from one report to the next, in the segments before `order`.
// They're negative for a step back. What it jumped over doesn't count either way.
pub fn advance(
  before: Report,
  after: Report,
  order: Natural,
  survey: Survey,
  gone: GoneSegments,
) -> Int {
  (from, to) = (before.position, after.position)
  if from == to or min(from, to) >= start_of(order) { return 0 }
  if from < to {
    gained = Span { from, to: min(to, start_of(order)) }
    return bytes_read(new_runs(before, after), gained, survey, gone)
  }

  // It can't go back to a segment that's gone, apart from the one that it has open.
  oldest = start_of(min(survey.segments.first()?.number else 0, from.segment))
  lost = Span { from: max(to, oldest), to: min(from, start_of(order)) }
  -bytes_read(before.runs, lost, survey, gone)
}

// After a step back, an earlier run may lie ahead of the reader. That isn't read anew just because
// it's still in the line.
fn new_runs(before: Report, after: Report) -> List<Span> {
  var seen = Map<Span, Int>(), found = List<Span>()
  for run in before.runs { seen.increment(run) }
  for index, run in after.runs {
    edit count = seen.get_or_insert(run, 0)
    if count > 0 and index < after.runs.size - 1 { count -= 1 } else { found.push(run) }
  }

  found
}

// How many of the bytes in `span` are in at least one of the runs.
fn bytes_read(runs: [Span], span: Span, survey: Survey, gone: GoneSegments) -> Int {
  var total = 0, done = span.from
  for run in runs.sorted_by(each => each.from) {
    part = Span { from: max(run.from, done), to: min(run.to, span.to) }
    if part.from >= part.to { continue }
    total += survey.bytes_in(part) + gone.bytes_in(part, survey)
    done = part.to
  }

  total
}
