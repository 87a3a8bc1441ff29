import ./config { ByteCount }
import ./positions { start_of }

fn size(bytes: Int) -> Way { :further(ByteCount { bytes }) }

// Segments of 100 bytes with these numbers. The last is still being written.
fn folder_of(numbers: [Int]) -> List<Segment> {
  numbers.map(number => Segment { number, size: 100, is_finished: number != numbers.last() })
}

fn ten() -> List<Segment> { folder_of(List.filled_by(10, index => index + 1)) }

test "each way goes on from the least order" {
  (way, to) = each(
    (Way.least, 2),
    (size(1), 3),
    (size(200), 4),
    (size(201), 5),
    (size(Int.max_value()), 10),
    (Way.live, 10),
  )
  expect order(way, 2, ten()) == to
  expect order(way, 10, ten()) == 10 and order(way, 2, []) == 2
}

test "only an unfinished segment after the least order stops a reader" {
  var folder = ten()
  folder[5].is_finished = false
  way = each(Way.live, size(1000))
  expect [2, 6, 7].map(least => order(way, least, folder)) == [6, 6, 10]
}

test "an immutable or empty segment is passed, but doesn't count" {
  var folder = ten()
  if each(true, false) { folder[2].is_immutable = true } else { folder[2].size = 0 }
  expect order(size(200), 2, folder) == 5 and order(size(100), 2, folder) == 3
}

test "with holes in the numbering, the order is one more than the last segment passed" {
  folder = folder_of([1, 5, 20, 90])
  expect [Way.least, size(100), Way.live].map(way => order(way, 2, folder)) == [2, 6, 21]
}

test "each step may be up to 100 above the last segment passed, even the least skip's" {
  way = each(Way.live, size(1000))
  expect order(way, 2, folder_of([1, 101, 201, 302, 303])) == 202
  expect order(way, 2, folder_of([1, 102, 103])) == 2
}

test "a reader has its own way once a report of its is believed" {
  chosen = Map<Text, Way>.of_pairs([("q", Way.live)])
  reader = Reader { name: "q", is_required: false, position: start_of(1) }
  expect way_of(reader, chosen) is :live
  expect way_of(Reader { ..reader, name: "p" }, chosen) is :least
  expect way_of(Reader { ..reader, position: none, skip_to: each(0, 3) }, chosen) is :least
}
