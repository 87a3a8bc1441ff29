// Plays a reader.
import server/scenarios { read_file }
import ./segment_files { segment_path }
import ./sites { order_number, report }

// A reader that follows README.md. It counts its place in bytes, and every segment has 100.
pub data Actor {
  name: Text,
  pace: Int,
  report_period: Int = 1,  // in seconds
  seconds_since_report: Int = 0,
  place: Int = 100,
  run_began: Int = 1,
  earlier_runs: List<Text> = [],
  runs_kept: Int = 1,
  bytes_read: Int = 0,
  gaps: List<(Int, Int)> = [],
}

pub fn position_text(place: Int) -> Text { "{place / 100}:{place % 100}" }

// Reads for a second, and then obeys its order, as late as a reader could.
pub fn Actor.act(edit self, written: Int) {
  // It can't open a segment that has been deleted, but can finish the one that it has open.
  for _ in 0..min(@pace, written - @place) {
    if @place % 100 == 0 and read_file(segment_path(@place / 100)) is none {
      expect @order() * 100 > @place
      break
    }

    @place += 1
    @bytes_read += 1
  }

  target = @order() * 100
  if target > @place {
    @gaps.push((@place, target))
    @earlier_runs.push("{@run_began}-{position_text(@place)} ")
    (@place, @run_began) = (target, target / 100)
  }

  @seconds_since_report += 1
  if @seconds_since_report >= @report_period { @report() }
}

pub fn Actor.report(edit self) {
  @seconds_since_report = 0
  earlier = @earlier_runs.last_items(@runs_kept).join("")
  report(@name, "{earlier}{@run_began}-{position_text(@place)}")
}

pub fn Actor.order(self) -> Int { order_number(@name) }

pub fn Actor.missed_lines(self) -> Text {
  var merged = List<(Int, Int)>()
  for (from, to) in @gaps {
    if edit merged.last() is some(last) and last.1 == from {
      last.1 = to
    } else {
      merged.push((from, to))
    }
  }

  merged.map(((from, to)) => "{@name} {position_text(from)} {position_text(to)}\n").join("")
}
