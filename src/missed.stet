// The data that one reader has missed: what it was told to skip, less what it read anyway.
import ./positions { Natural, Position, Span, start_of }

pub type Missed {
  pub readonly gaps: List<Span> = [],
  pub readonly skip_to: Natural = 0,  // the furthest segment that it has been sent to
}
  claim every gap in @gaps { gap.from < gap.to and gap.to <= start_of(@skip_to) }
  claim every i in 0..@gaps.size {
    every j in i + 1..@gaps.size { @gaps[i].to <= @gaps[j].from }
  }

pub fn Missed.new() -> Missed { Missed {} }

spec fn is_in(byte: Position, span: Span) -> Bool { span.from <= byte and byte < span.to }

spec fn Missed.has(self, byte: Position) -> Bool {
  any gap in @gaps { is_in(byte, gap) }
}

// Adds the data from `from` up to segment `to`. What an earlier skip covered isn't added again.
pub fn Missed.skip(edit self, from: Position, to: Natural) {
  claim @skip_to == max(old @skip_to, to)
  claim every byte: Position {
    @has(byte) == ((old self).has(byte) or (from <= byte and old @skip_to <= byte.segment < to))
  }

  gap = Span { from: max(from, start_of(@skip_to)), to: start_of(to) }
  @skip_to = max(@skip_to, to)
  if gap.from >= gap.to { return }
  if edit @gaps.last() is some(last) and last.to == gap.from {
    last.to = gap.to
  } else {
    @gaps.push(gap)
  }
}

// The gaps that have data in common with `run` are those from the first index up to the second.
fn Missed.touched_by(self, run: Span) -> (Int, Int) {
  require run.from < run.to
  claim 0 <= result.0 <= result.1 <= @gaps.size
  claim every i in 0..@gaps.size {
    (i < result.0) == (@gaps[i].to <= run.from) and (i < result.1) == (@gaps[i].from < run.to)
  }

  (
    @gaps.partition_point(gap => gap.to <= run.from),
    @gaps.partition_point(gap => gap.from < run.to),
  )
}

pub fn Missed.overlaps(self, run: Span) -> Bool {
  if run.from >= run.to { return false }
  (first, end) = @touched_by(run)
  first < end
}

// Takes out what the reader turns out to have read.
pub fn Missed.mark_read(edit self, run: Span) {
  claim @skip_to == old @skip_to
  claim every byte: Position {
    @has(byte) == ((old self).has(byte) and not is_in(byte, run))
  }

  if run.from >= run.to { return }
  (first, end) = @touched_by(run)
  if first == end { return }
  before = Span { from: @gaps[first].from, to: run.from }
  after = Span { from: run.to, to: @gaps[end - 1].to }
  @gaps.remove_range(first, end)
  if after.from < after.to { @gaps.insert(first, after) }
  if before.from < before.to { @gaps.insert(first, before) }

  // The gaps on either side are still there, and so are the two ends that were left over.
  spec earlier = old @gaps
  prove every i in 0..first { @gaps[i] == earlier[i] }
  prove every i in end..earlier.size { @gaps[i + @gaps.size - earlier.size] == earlier[i] }
  prove if before.from < before.to { @gaps[first] == before }
  prove if after.from < after.to { @gaps[end - 1 + @gaps.size - earlier.size] == after }
}
