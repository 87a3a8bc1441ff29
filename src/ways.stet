// How far a reader's way takes it, once the planner has decided that it has to skip.
import ./config { Way }
import ./positions { Natural }
import ./readers { Reader }
import ./segments { Segment }

// A reader with no believed report only seems to be at the back, and may really be well ahead.
pub fn way_of(reader: Reader, chosen: Map<Text, Way>) -> Way {
  claim if reader.position is none or not chosen.has(reader.name) {
    result is :least
  } else {
    chosen.get(reader.name) == result
  }

  if reader.position is none { return :least }
  chosen.get(reader.name) else :least
}

// A segment that's numbered more than this above the last one passed is probably a stray.
const max_jump = 100

// A reader on its way beyond the least skip.
pub type Walk {
  last: Int,      // the number of the last segment that it has passed
  room: Int = 0,  // what its further segments make
}

pub fn Walk.new(least: Natural) -> Walk { Walk { last: least - 1 } }

// Every reason to stop belongs here, since the watcher also goes by it to check the segments.
pub fn Walk.stops_at(self, next: Segment, way: Way) -> Bool {
  not next.is_finished or is_far_enough(way, @room) or next.number - max_jump > @last
}

pub fn Walk.pass(edit self, segment: Segment) {
  @last = segment.number
  @room += segment.room()
}

table is_far_enough(way: Way, room: Int) -> Bool {
  :least         | _ => true
  :further(size) | _ => room >= size.bytes
  :live          | _ => false
}

// The order for a reader that has to skip to segment `least` at least.
pub fn order(way: Way, least: Natural, folder: [Segment]) -> Natural {
  // No way sends a reader less far, or past a segment that isn't finished.
  claim result >= least and (if way is :least { result == least })
  claim if is_as_surveyed(folder) {
    every segment in folder {
      if least <= segment.number < result { segment.is_finished }
    }
  }

  // Nor does one send it across 100 numbers in a row that have no segment.
  claim every number in least..result {
    any segment in folder { number <= segment.number < number + 100 }
  }

  spec further = folder.filter(segment => segment.number >= least)
  spec passed = count_passed(way, least, further)
  claim result == if passed == 0 { least } else { further[passed - 1].number + 1 }

  ahead = folder.filter(segment => segment.number >= least)
  last = ahead[..count_passed(way, least, ahead)].last() else return least
  last.number + 1
}

// How many of the segments after the least skip the reader passes too.
fn count_passed(way: Way, least: Natural, ahead: [Segment]) -> Int {
  claim 0 <= result <= ahead.size

  // It passes a segment only if that's finished and near, and those before it weren't enough...
  claim every index in 0..result {
    ahead[index].is_finished and is_near(least, ahead, index) and wants_more(way, ahead[..index])
  }

  // ...and nothing else stops it.
  claim if ahead.get(result) is some(next) {
    not (next.is_finished and is_near(least, ahead, result) and wants_more(way, ahead[..result]))
  }

  // So there's no long hole in the numbers that it passes.
  claim if ahead[..result].last() is some(end) {
    every number in least..=end.number { is_near_one_of(ahead, number) }
  }

  var walk = Walk(least)
  for index, segment in ahead {
    if walk.stops_at(segment, way) { return index }
    walk.pass(segment)
  }

  ahead.size
}

// Whether this one is numbered no more than 100 above the one before, or above the least skip's
// last.
spec fn is_near(least: Natural, ahead: [Segment], index: Int) -> Bool {
  ahead.get(index) is some(segment)
    and segment.number <= (ahead.get(index - 1)?.number else (least - 1)) + 100
}

spec fn is_near_one_of(ahead: [Segment], number: Int) -> Bool {
  any segment in ahead { number <= segment.number < number + 100 }
}

spec fn wants_more(way: Way, passed: [Segment]) -> Bool {
  match way {
    :least => false
    :further(size) => passed.sum(each => if each.is_immutable { 0 } else { each.size }) < size.bytes
    :live => true
  }
}

// Whether the segments are in order, and no finished one shares its number.
spec fn is_as_surveyed(folder: [Segment]) -> Bool {
  segments.is_in_order(folder) and every one in folder {
    every other in folder {
      if one.number == other.number { one.is_finished == other.is_finished }
    }
  }
}
