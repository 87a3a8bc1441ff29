fn twice(line: Str) -> Text { "{line}\n{line}\n" }

fn runs_in(line: Str) -> Text {
  report = parse(twice(line)) else return "refused"
  report.runs.map(run => "{run.from}..{run.to}").join(" ")
}

test "a position means that its segment has been read that far" {
  expect parse(twice("17:4096"))?.position == Position { segment: 17, offset: 4096 }
  expect runs_in("17:4096") == "17:0..17:4096"
  expect runs_in("0017:0000   ") == "17:0..17:0"
}

test "a reader may list the stretches that it has read" {
  expect runs_in("3-10:900 12-17:4096") == "3:0..10:900 12:0..17:4096"
  expect parse(twice("3-10:900 12:0"))?.position == start_of(12)
  expect parse(twice("9:0 8:0"))?.position == start_of(8)
}

test "a malformed line is refused" {
  line = each("", "17", "17:", ":4", "-1:0", "1:-1", "+1:0", "1:2:3", "9-8:0", "1-2-3:0")
  expect runs_in(line) == "refused"
  expect runs_in("9223372036854775808:0") == "refused"
}

test "a file that isn't one line twice is refused" {
  contents = each("", "1:0\n", "1:0\n1:0", "2:0\n1:0\n", "1:0\n1:0\n\n", "1:0\n1:0\n1:0\n1:0\n")
  expect parse(contents) is none
}

test "a write that's caught halfway reads as the old position, the new one or neither" (
  before: Position,
  after: Position,
) {
  old_file = twice("{before}")
  new_file = twice("{after}")
  expect parse(new_file)?.position == after
  for cut in 0..new_file.size {
    expect parse(new_file[..cut]) is none
    torn = concat([new_file[..cut], old_file[min(cut, old_file.size)..]])
    if parse(torn) is some(report) { expect report.position == before or report.position == after }
  }
}
