// Plays the telescope. It counts its place in bytes from the start of segment 0, and every segment
// has 100.
import server/scenarios { wait }
import /src/status { Status }
import ./segment_files { write_segment }
import ./sites { latest_status }

pub type Habit =
  | plain
  | makes_next_early   // It creates the next segment, empty, as soon as one is full.
  | touches_when_idle  // It writes the newest segment again in each second between bursts.

pub data Telescope {
  last_full: Int = 5,  // the newest segment at the start
  burst: Int,          // the bytes that it writes at a time, which has to divide 100
  period: Int = 1,     // the seconds between bursts
  first: Int? = none,  // the second of the first burst, if that isn't a whole period in
  habit: Habit = :plain,
}

// Plays for this many seconds, half a round behind a watcher that has just been started. In each
// second it writes, and then gives `others` the second and the place that it has reached. Returns
// the status at the end of each.
pub fn Telescope.play(self, seconds: Int, others: fn(Int, Int)) -> List<Status> {
  var statuses = List<Status>(), written = 100 * (@last_full + 1)
  first = @first else @period
  wait(500ms)
  for second in 1..=seconds {
    is_due = second >= first and (second - first) % @period == 0
    if is_due { written += @burst }
    if is_due or @habit is :touches_when_idle {
      write_segment((written - 1) / 100, (written - 1) % 100 + 1)
    }

    if @habit is :makes_next_early and written % 100 == 0 { write_segment(written / 100, 0) }
    others(second, written)
    wait(1s)
    statuses.push(latest_status())
  }

  statuses
}
