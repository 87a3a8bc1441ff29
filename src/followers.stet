// All that the watcher remembers of one reader. In each round its report is judged, it's moved by
// the verdict, and its speed is measured.
import ./journal { Journal }
import ./late_reading { GoneSegments }
import ./positions { Natural, Position, Span, start_of }
import ./progress { Report }
import ./readers { Reader }
import ./refusals { Refusal, Versions }
import ./segments { Survey }
import ./speed { Meter }

pub type Follower {
  pub reader: Reader,          // the part that deleting and planning go by
  recalled: Position? = none,  // from the last run, or refused since it was believed
  believed: Report? = none,    // the latest that was, with just its possible runs
  pub readonly meter: Meter,
  // A refused position is remembered until another is refused, even if a report is believed in
  // between. Refused runs are those of the latest believed report.
  pub readonly refused_position: Refusal = Refusal.empty(),
  refused_runs: Refusal = Refusal.empty(),
}

// A report, and the versions of the file that it was read from.
pub data Reading { report: Report, versions: Versions }

pub type Verdict =
  | no_report                                      // The file is missing or torn.
  | refused(Position)                              // It's past the data.
  | believed(report: Report, ignored: List<Span>)  // The ignored runs are left out of the report.

pub fn Follower.new(name: Str, is_required: Bool, window: Duration) -> Follower {
  Follower { reader: Reader { name, is_required }, meter: Meter(window) }
}

// The last run's position may be out of date, since it isn't synced, and a reader can step back
// while no watcher runs. So it's for the status and the record, and never releases a segment.
pub fn Follower.recall(edit self, position: Position) { @recalled = position }

pub fn Follower.last_known_position(self) -> Position? { @reader.position else @recalled }

// Where the reader's gap would begin. A skip doesn't make it miss what's no longer there. One that
// hasn't reported in this run holds every segment, but hasn't missed what an earlier run saw it
// read.
pub fn Follower.gap_start(self, survey: Survey) -> Position {
  from = max(@reader.needs_from(), @last_known_position() else start_of(0))
  next = survey.segments.first_where(segment => {
    if segment.is_finished { from < segment.end() } else { from.segment <= segment.number }
  })

  max(from, start_of(next?.number else 0))
}

// What's past the data stays refused until the file is written again, even if the data catches up.
pub fn Follower.judge(edit self, reading: Reading?, survey: Survey, record: Journal) -> Verdict {
  Reading { report, versions } = reading else return :no_report
  position = report.position
  if @refused_position.covers(position, versions) { return :refused(position) }
  if not was_written(position, survey, record) {
    @refused_position = Refusal([position], versions)
    return :refused(position)
  }

  var runs = List<Span>(), ignored = List<Span>()
  for run in report.runs {
    if @refused_runs.covers(run.to, versions) or not was_written(run.to, survey, record) {
      ignored.push(run)
    } else {
      runs.push(run)
    }
  }

  @refused_runs = Refusal(ignored.map(run => run.to), versions)
  :believed(Report { position, runs }, ignored)
}

// The disk has the last word on a segment that's still there, since it may have grown.
fn was_written(position: Position, survey: Survey, record: Journal) -> Bool {
  survey.reaches(position)
    and (survey.has_segment(position.segment) or not record.is_past_the_end(position))
}

pub fn Follower.move(edit self, verdict: Verdict, survey: Survey) {
  // The stream may have been cut back.
  if @recalled is some(last) and not survey.segments.is_empty() and not survey.reaches(last) {
    @recalled = none
  }

  match verdict {
    :no_report => _ = @reader.follow(none, survey)
    :refused(position) => {
      _ = @reader.follow(none, survey)

      // It may have been believed before its data went away.
      if @reader.position == position { @recalled = @reader.position.take() }
    }
    :believed(report, _) => if @reader.follow(report, survey) { @recalled = none }
  }
}

// `before` is the reader as it was before this verdict moved it.
pub fn Follower.measure_speed(
  edit self,
  before: Reader,
  take verdict: Verdict,
  survey: Survey,
  record: Journal,
  gone: GoneSegments,
  now: MonotonicTime,
) {
  // A skip has already moved where its needs began, so the jump doesn't count as speed. Only the
  // runs say what was read before it.
  var advance = survey.distance(before.needs_from(), @reader.needs_from())
  if take verdict is :believed(report, _) {
    if @believed is some(last) {
      advance += late_reading.advance(last, report, @skipped_up_to(survey, record), survey, gone)
    }

    @believed = report
    if before.position is none { @meter.restart() }
  }

  @meter.add(now, if before.position is none { 0 } else { advance })
  @reader.speed = @meter.reported_speed()
}

// An old order that no longer holds the reader still covers the segments that it has freed.
fn Follower.skipped_up_to(self, survey: Survey, record: Journal) -> Natural {
  freed = min(record.skip_to(@reader.name), survey.segments.first()?.number else 0)
  max(@reader.skip_to, freed)
}
