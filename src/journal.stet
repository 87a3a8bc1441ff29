// The lasting record of what readers have missed, with a line of JSON for each event.
import json { Json }
import ./missed { Missed }
import ./positions { Natural, Position, Span, start_of }

pub type Event =
  | skip      // The reader is to skip the span, which ends at the start of a segment.
  | consumed  // The reader reported reading the span, though it had been told to skip some of it.
  | grew      // A segment grew by the span after a skip had recorded its end. It has no reader.

pub data Entry {
  at: Moment,
  reader: Text,
  event: Event,
  from: Position,
  to: Position,
  // Where the segments that a skip releases end, for checking reports once they're gone. If several
  // readers skip together, the first entry has them all.
  ends: List<Position>? = none,
}

pub Entry is Json { is_saved = true }

pub fn encode(entries: [Entry]) -> Text { entries.map(entry => "{json.encode(entry)}\n").join("") }

// The entries that these contents of the journal's file don't have.
pub fn lacking(entries: [Entry], contents: [u8]) -> List<Entry> {
  if entries.is_empty() { return [] }
  lines = Set.of(contents.split('\n').map(line => line.utf8_lossy()))
  entries.filter(entry => not lines.has(json.encode(entry)))
}

pub type Journal {
  by_reader: Map<Text, Missed> = Map(),
  // The skipped segments' sizes that are in the entries, by number, whether or not they're gone
  // yet. Reports and gaps are judged by these alone, so that a restart changes no answer. Speeds go
  // by late_reading's GoneSegments, which also has sizes that never reached the record.
  recorded_sizes: Map<Natural, Natural> = Map(),
  pub readonly damaged_lines: List<Int> = [],
}

// A crash can leave part of a line. Nothing was done on the strength of it, so it's passed over.
pub fn Journal.parse(contents: [u8]) -> Journal {
  var journal = Journal {}, line_number = 0
  for line in contents.split('\n') {
    line_number += 1
    if line.is_empty() { continue }
    match json.try_decode<Entry>(line.utf8_lossy()) {
      some(entry) => journal.apply(entry)
      none => journal.damaged_lines.push(line_number)
    }
  }

  journal
}

pub fn Journal.apply(edit self, entry: Entry) {
  for end in entry.ends else [] { @recorded_sizes[end.segment] = end.offset }
  match entry.event {
    :skip => @by_reader.get_or_insert(entry.reader, Missed()).skip(entry.from, entry.to.segment)
    :consumed => if edit @by_reader.get(entry.reader) is some(record) {
      record.mark_read(Span { from: entry.from, to: entry.to })
    }
    :grew => @recorded_sizes[entry.to.segment] = entry.to.offset
  }
}

// The segment that the reader is to skip to, or 0 if it has never had to.
pub fn Journal.skip_to(self, reader: Str) -> Natural { @by_reader.get(reader)?.skip_to else 0 }

// Where a skipped segment ends, if that's on record.
pub fn Journal.end_of(self, segment: Natural) -> Position? {
  Position { segment, offset: try @recorded_sizes.get(segment) }
}

// All the ends that are on record.
pub fn Journal.ends(self) -> List<Position> {
  @recorded_sizes.map((segment, offset) => Position { segment, offset })
}

// Whether the position is past its segment's recorded end.
pub fn Journal.is_past_the_end(self, position: Position) -> Bool {
  @recorded_sizes.get(position.segment) is some(size) and position.offset > size
}

// Whether the record says that the reader missed any of `span`.
pub fn Journal.has_missed(self, reader: Str, span: Span) -> Bool {
  @by_reader.get(reader) is some(record) and record.overlaps(span)
}

// Whether it's known that there was no data in the gap, as from a segment's end to the next's
// start.
fn Journal.holds_nothing(self, gap: Span) -> Bool {
  var at = gap.from
  while at < gap.to {
    if not (@recorded_sizes.get(at.segment) is some(size) and size <= at.offset) { return false }
    if at.segment == gap.to.segment { break }
    at = start_of(at.segment + 1)
  }

  true
}

fn Journal.gaps_of(self, reader: Str) -> List<Span> {
  @by_reader[reader].gaps.filter(gap => not @holds_nothing(gap))
}

// A line for each gap, with the reader, the first byte that it missed and the place where it
// resumed.
pub fn Journal.describe(self) -> Text {
  var lines = ""
  for reader in @by_reader.keys().sorted() {
    for gap in @gaps_of(reader) { lines.add("{reader} {gap.from} {gap.to}\n") }
  }

  lines
}

// A line for each stretch between two gaps, with the reader, its ends and its whole segments.
pub fn Journal.describe_stretches(self) -> Text {
  var lines = ""
  for reader in @by_reader.keys().sorted() {
    gaps = @gaps_of(reader)
    for index in 1..gaps.size {
      stretch = Span { from: gaps[index - 1].to, to: gaps[index].from }
      lines.add("{reader} {stretch.from} {stretch.to} {@count_whole(stretch)}\n")
    }
  }

  lines
}

// It counts by number, since the record doesn't say which segments there were.
fn Journal.count_whole(self, stretch: Span) -> Int {
  first = stretch.from.segment + if stretch.from.offset == 0 { 0 } else { 1 }
  reaches_end = @end_of(stretch.to.segment) is some(end) and end <= stretch.to
  last = stretch.to.segment - if reaches_end { 0 } else { 1 }
  if first <= last { last - first + 1 } else { 0 }
}
