fn at(segment: Int, offset: Int) -> Position { Position { segment, offset } }

fn Missed.listed(self) -> Text { @gaps.map(gap => "{gap.from}..{gap.to}").join(" ") }

test "skips with no reading in between make one gap" {
  var missed = Missed()
  missed.skip(at(3, 40), 5)
  missed.skip(at(5, 0), 7)
  missed.skip(at(7, 10), 8)
  expect missed.listed() == "3:40..7:0 7:10..8:0"
}

test "what was read after all is taken out" {
  var missed = Missed()
  missed.skip(at(3, 40), 9)
  missed.mark_read(Span { from: at(1, 0), to: at(3, 70) })
  missed.mark_read(Span { from: at(5, 0), to: at(5, 20) })
  expect missed.listed() == "3:70..5:0 5:20..9:0"
  missed.mark_read(Span { from: at(3, 0), to: at(9, 0) })
  expect missed.listed() == "" and missed.skip_to == 9
}

// The model has a flag for each byte of eight segments of four bytes.
type Byte = Int where 0 <= it < 32
type Step = skip(from: Byte, to: Byte) | ran(from: Byte, to: Byte)

fn place(byte: Int) -> Position { at(byte / 4, byte % 4) }

test "it matches a flag for each byte" (steps: [Step]) {
  var missed = Missed(), flags = [false; 32], sent_to = 0
  for step in steps {
    match step {
      :skip(from, to) => {
        missed.skip(place(from), to / 4)
        for byte in 0..32 {
          if byte >= from and sent_to <= byte / 4 < to / 4 { flags[byte] = true }
        }

        sent_to = max(sent_to, to / 4)
      }
      :ran(from, to) => {
        run = Span { from: place(from), to: place(to) }
        var overlaps = false
        for byte in 0..32 {
          if from <= byte < to and flags[byte] { (overlaps, flags[byte]) = (true, false) }
        }

        expect missed.overlaps(run) == overlaps
        missed.mark_read(run)
      }
    }

    for byte, flag in flags {
      expect missed.gaps.any(gap => gap.from <= place(byte) and place(byte) < gap.to) == flag
    }
  }
}
