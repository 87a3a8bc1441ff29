fn segment(number: Int, is_finished: Bool = true) -> Segment {
  Segment { number, size: 100, is_finished }
}

fn reader_at(segment: Int, offset: Int) -> Reader {
  Reader { name: "reader", is_required: true, position: Position { segment, offset } }
}

fn report_of(segment: Int, offset: Int) -> Report {
  Report { position: Position { segment, offset }, runs: [] }
}

fn survey_up_to(newest: Int) -> Survey { Survey { segments: [segment(newest)], used: 100 } }

test "a segment may go once every reader has read its last byte" {
  expect may_delete(segment(5), [reader_at(5, 100), reader_at(6, 0)])
  expect not may_delete(segment(5), [reader_at(5, 99), reader_at(6, 0)])
  expect not may_delete(segment(5, is_finished: false), [reader_at(6, 0)])
}

test "a reader that has never reported needs everything" {
  expect not may_delete(segment(each(0, 5)), [Reader { name: "new", is_required: false }])
}

test "a reader stays where it was if its report is missing or ahead of the telescope" {
  var reader = reader_at(5, 10)
  report = each(none, report_of(9, 101), report_of(10, 1), report_of(11, 0))
  expect not reader.follow(report, survey_up_to(9))
  expect reader == reader_at(5, 10)
}

test "a reader may go forward or back" {
  var reader = reader_at(5, 10)
  to = each(3, 9)
  expect reader.follow(report_of(to, 0), survey_up_to(9)) and reader == reader_at(to, 0)
}

test "a position is forgotten if the stream no longer reaches it" {
  var reader = reader_at(500, 0)
  expect not reader.follow(none, Survey { segments: [], used: 0 }) and reader == reader_at(500, 0)
  expect not reader.follow(report_of(500, 0), survey_up_to(9)) and reader.position is none
}

test "an order to skip releases an optional reader's segments, but never a required one's" {
  told = Reader { ..reader_at(2, 0), skip_to: 5 }
  expect not may_delete(segment(4), [told])
  expect may_delete(segment(4), [Reader { ..told, is_required: false }])
  expect not may_delete(segment(5), [Reader { ..told, is_required: false }])
}
