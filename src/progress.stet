// The format of a reader's progress file.
//
// The file has one line, written twice. A reader that overwrites its file in place can be caught
// halfway, and with a single line, half of "200:0" over "199:0" would read as "299:0".
import ./positions { Position, Span, parse_natural, start_of }

// `runs` are stretches that the reader has read without a break. The last one ends at `position`.
pub data Report { position: Position, runs: List<Span> }

// Returns none if the file is torn or malformed.
pub fn parse(contents: [u8]) -> Report? {
  claim if result is not none { is_one_line_twice(contents) }

  line = try repeated_line(contents)
  var runs = List<Span>()
  for word in line.words() { runs.push(try parse_run(word)) }
  position = (try runs.last()).to
  if runs.any(run => run.to > position) { return none }
  Report { position, runs }
}

spec fn is_one_line_twice(contents: [u8]) -> Bool {
  half = contents.size / 2
  half > 0 and contents.size == 2 * half and every i in 0..half {
    contents[i] == contents[half + i] and (contents[i] == '\n') == (i == half - 1)
  }
}

// Returns the line, without its newline, if `contents` is exactly two copies of it.
fn repeated_line(contents: [u8]) -> [u8]? {
  claim if result is some(line) {
    is_one_line_twice(contents) and line == contents[..contents.size / 2 - 1]
  }

  end = try contents.find('\n')
  if contents[..end + 1] != contents[end + 1..] { return none }
  contents[..end]
}

// A write that has only got as far as `cut` leaves the old report, the new one, or a file that's
// refused. The old file may also have been emptied first.
pub proof fn a_torn_write_invents_nothing(before: [u8], after: [u8], torn: [u8], cut: Size) {
  require before.is_empty() or is_one_line_twice(before)
  require is_one_line_twice(after), cut <= after.size, torn.size == max(cut, before.size)
  require every i in 0..torn.size {
    torn[i] == if i < cut { after[i] } else { before[i] }
  }

  claim if is_one_line_twice(torn) { torn == before or torn == after }
}

// Reads "12-17:4096", which runs from the start of segment 12 up to byte 4096 of segment 17, or
// "17:4096", which is short for "17-17:4096".
fn parse_run(word: [u8]) -> Span? {
  (segments, offset) = word.cut(':')
  (first, last) = segments.cut('-')
  from = start_of(try parse_natural(first))
  to = Position {
    segment: try parse_natural(last else first),
    offset: try parse_natural(try offset),
  }

  if from > to { return none }
  Span { from, to }
}
