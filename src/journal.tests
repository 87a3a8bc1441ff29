fn entry(reader: Str, event: Event, from: Str, to: Str) -> Entry {
  Entry {
    at: Moment.epoch(),
    reader,
    event,
    from: Position.read(from) else panic("a position"),
    to: Position.read(to) else panic("a position"),
  }
}

test "an entry is one line of JSON" {
  line = `{"at":"1970-01-01T00:00:00.000Z","reader":"a","event":"skip","from":"3:40","to":"5:0"}`
  expect encode([entry("a", :skip, "3:40", "5:0")]) == "{line}\n"
}

test "replaying the entries gives each reader's gaps" {
  journal = Journal.parse(encode([
    entry("b", :skip, "1:0", "5:0"),
    entry("a", :skip, "3:40", "5:0"),
    entry("a", :consumed, "3:0", "3:70"),
    entry("b", :skip, "5:0", "6:0"),
  ]))
  expect journal.describe() == "a 3:70 5:0\nb 1:0 6:0\n" and journal.damaged_lines == []
  expect journal.skip_to("b") == 6 and journal.skip_to("c") == 0
}

test "a line that a crash cut short is passed over" {
  torn = encode([entry("a", :skip, "1:0", "50:0")])
  cut = each(1..torn.size - 1)
  journal = Journal.parse("{torn[..cut]}\n{encode([entry("a", :skip, "1:0", "2:0")])}")
  expect journal.describe() == "a 1:0 2:0\n" and journal.damaged_lines == [1]
}

test "the ends of skipped segments are read back" {
  skip = Entry { ..entry("a", :skip, "3:40", "5:0"), ends: [Position { segment: 3, offset: 93 }] }
  expect encode([skip]).ends_with(`"to":"5:0","ends":["3:93"]}` + "\n")
  journal = Journal.parse(encode([skip]))
  for (segment, offset, is_past) in [(3, 93, false), (3, 94, true), (2, 94, false)] {
    expect journal.is_past_the_end(Position { segment, offset }) == is_past
  }
}

test "a segment is whole if the stretch has its start, and reaches a later one or its end" {
  // Segment 3 is empty, and 4 has no end on record.
  ends = ["2:2", "3:0", "5:1"].filter_map(text => Position.read(text))
  from = Position { segment: each(2..=5), offset: each(0..=2) }
  to = Position { segment: each(2..=5), offset: each(0..=2) }
  if from >= to { return }
  journal = Journal.parse(encode([
    Entry { ..entry("a", :skip, "1:0", "9:0"), ends },
    entry("a", :consumed, "{from}", "{to}"),
  ]))
  whole = [2, 3, 4, 5].count(number => {
    from <= start_of(number)
      and (number < to.segment or ends.any(end => end.segment == number and end <= to))
  })

  expect journal.describe_stretches() == "a {from} {to} {whole}\n"
}
