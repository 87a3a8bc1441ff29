// The format of a reader's progress file.
//
// The file has one line, written twice. A reader that overwrites its file in place can be caught
// halfway, and with a single line, half of "200:0" over "199:0" would read as "299:0".
import ./positions { Position, Span, parse_natural, start_of }

// `runs` are stretches that the reader has read without a break, in any order. The last one ends at
// `position`.
pub data Report { position: Position, runs: List<Span> }

// Returns none if the file is torn or malformed.
pub fn parse(contents: [u8]) -> Report? {
  claim if result is not none { is_one_line_twice(contents) }

  // The position is the one that ends the line, and each run is one of the line's words, in order.
  claim if result is some(report) {
    words = words_of(contents)
    report.runs.size == words.size
      and (every i in 0..words.size { spells(words[i], report.runs[i]) })
      and words.size > 0
      and ends_at(words[words.size - 1], report.position)
  }

  // A whole file is only refused if it has no words, or one that isn't a run.
  claim if is_one_line_twice(contents) and result is none {
    words = words_of(contents)
    words.size == 0 or any i in 0..words.size {
      every run: Span { not (spells(words[i], run) and run.from <= run.to) }
    }
  }

  line = try repeated_line(contents)
  var runs = List<Span>()
  for word in line.words() { runs.push(try parse_run(word)) }
  Report { position: (try runs.last()).to, runs }
}

// The words of the first of the file's two lines.
spec fn words_of(contents: [u8]) -> [[u8]] { contents[..max(contents.size / 2 - 1, 0)].word_list() }

// Whether the word is SEGMENT:OFFSET or FIRST-SEGMENT:OFFSET, with this position's numbers.
spec fn ends_at(word: [u8], position: Position) -> Bool {
  colon = word.find_where(b => b == ':') else return false
  start = if word[..colon].find_where(b => b == '-') is some(dash) { dash + 1 } else { 0 }
  word[start..colon].parse_digits(10) == position.segment
    and word[colon + 1..].parse_digits(10) == position.offset
}

// Whether the run goes from the start of the word's first segment to the position that ends it.
spec fn spells(word: [u8], run: Span) -> Bool {
  end = word.find_where(b => b == '-' or b == ':') else return false
  word[..end].parse_digits(10) == run.from.segment
    and run.from.offset == 0
    and ends_at(word, run.to)
}

spec fn is_one_line_twice(contents: [u8]) -> Bool {
  half = contents.size / 2
  half > 0 and contents.size == 2 * half and every i in 0..half {
    contents[i] == contents[half + i] and (contents[i] == '\n') == (i == half - 1)
  }
}

// Returns the line, without its newline, if `contents` is exactly two copies of it.
fn repeated_line(contents: [u8]) -> [u8]? {
  claim if is_one_line_twice(contents) { result is not none }
  claim if result is some(line) {
    is_one_line_twice(contents) and line == contents[..contents.size / 2 - 1]
  }

  end = try contents.find('\n')
  if contents[..end + 1] != contents[end + 1..] { return none }
  contents[..end]
}

// A write that has only got as far as `cut` leaves the old report, the new one, or a file that's
// refused. The old file may also have been emptied first.
pub proof fn a_torn_write_invents_nothing(before: [u8], after: [u8], torn: [u8], cut: Size) {
  require before.is_empty() or is_one_line_twice(before)
  require is_one_line_twice(after), cut <= after.size, torn.size == max(cut, before.size)
  require every i in 0..torn.size {
    torn[i] == if i < cut { after[i] } else { before[i] }
  }

  claim if is_one_line_twice(torn) { torn == before or torn == after }
}

// Reads "12-17:4096", which runs from the start of segment 12 up to byte 4096 of segment 17, or
// "17:4096", which is short for "17-17:4096".
fn parse_run(word: [u8]) -> Span? {
  claim if result is some(run) { spells(word, run) }
  claim every run: Span {
    if spells(word, run) and run.from <= run.to { result == run }
  }

  (segments, offset) = word.cut(':')
  (first, last) = segments.cut('-')
  from = start_of(try parse_natural(first))
  to = Position {
    segment: try parse_natural(last else first),
    offset: try parse_natural(try offset),
  }

  if from > to { return none }
  Span { from, to }
}
