// Places in the telescope's stream of data.

pub type Natural = Int where it >= 0

// The place just before byte `offset` of a segment.
pub data Position { segment: Natural, offset: Natural }

pub Position is Ordered

pub Position is Shown {
  fn text(self) -> Text { "{@segment}:{@offset}" }
}

pub Position is FromText {
  fn read(text: Str) -> Position? {
    (segment, offset) = text.cut(':')
    Position { segment: try parse_natural(segment), offset: try parse_natural(try offset) }
  }
}

pub fn start_of(segment: Natural) -> Position { Position { segment, offset: 0 } }

// The data from `from` up to `to`, which isn't included.
pub data Span { from: Position, to: Position }

// How many bytes it has of the segment that ends at `end`.
pub fn Span.bytes_of_segment(self, end: Position) -> Int {
  (first, last) = (max(@from, start_of(end.segment)), min(@to, end))
  if first < last { last.offset - first.offset } else { 0 }
}

// Accepts only digits, so no sign or space.
pub fn parse_natural(digits: [u8]) -> Natural? { Natural.of(try digits.parse_digits(10)) }
