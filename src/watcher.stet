// The watcher's loop. In each round it looks at both sides, and frees what it can.
//
// It polls. Speeds need samples at a steady pace anyway, inotify would report each of the
// telescope's writes, and it wouldn't see a reader on another machine.
part leftovers, orders

import io
import printf
import tasks
import ./config { Config, Way }
import ./forecast { Conditions, Outlook }
import ./journal { Entry, Journal }
import ./output { ErrorLog }
import ./positions { Natural, Position, Span, start_of }
import ./progress { Report }
import ./readers { Reader, may_delete }
import ./refusals { Refusal, Versions }
import ./segments { Naming, Segment, Survey, Tracker }
import ./site { Locks, Site, Taken }
import ./skipped { Skipped }
import ./skips { Skip }
import ./speed { Meter }
import ./status { ReaderStatus, Status }
import ./warnings { Warnings }
import ./ways

pub type Watcher {
  site: Site,
  locks: Locks,
  config: Config,
  tracker: Tracker,
  journal: Journal,
  is_journal_in_doubt: Bool = false,  // after a failed append, or a change of state folder
  recorded: List<Entry> = [],  // in this run
  readers: List<Reader>,  // the required ones, and then the others from the most important down
  recalled: Map<Text, Position> = Map(),  // from the last run, or refused since it was believed
  refused: Map<Text, Refusal> = Map(),  // each reader's latest report that was past the data
  believed: Map<Text, Report> = Map(),  // its latest believed report, with just the possible runs
  refused_runs: Map<Text, Set<Refusal>> = Map(),  // the rest of that report's runs
  write_meter: Meter,
  read_meters: List<Meter>,  // one for each reader
  skipped: Skipped,
  immutable: Set<Text> = Set(),         // the segments whose mark has been found
  fruitless_skips: List<Text> = [],     // the last segment of each skip since the latest deletion
  first_listed: MonotonicTime? = none,  // when the folder's segments first came into sight
  has_checked_orders: Bool = false,     // against a listing that had segments
  warnings: Warnings,
}
  claim are_as_listed(@readers, @config) and is_set_up(@tracker, @config)

// A report, and the versions of the file that it was read from.
data Reading { report: Report, versions: Versions }

// Whether these are the required readers of the settings, and then the optional ones, in order.
pub spec fn are_as_listed(all: [Reader], settings: Config) -> Bool {
  count = settings.required.size
  all.size == count + settings.optional.size and every index, reader in all {
    reader.is_required == (index < count)
      and reader.name
        == if index < count { settings.required[index] } else { settings.optional[index - count] }
  }
}

pub spec fn is_set_up(tracker: Tracker, settings: Config) -> Bool {
  tracker.settle == settings.settle
    and tracker.naming.prefix == settings.prefix
    and tracker.naming.suffix == settings.suffix
}

// Whether the position, if there is one, has been read from this reader's progress file.
pub spec fn is_report_of(reader: Str, position: Position?) -> Bool {
  position is none
    or any Site.read_progress(_, name) returned file {
      name == reader and progress.parse(file.0)?.position == position
    }
}

pub spec fn is_told(reader: Reader) -> Bool {
  reader.skip_to == 0 or Site.save_order(_, reader.name, reader.skip_to) returned _
}

// Whether the readers have only been moved by their own reports and by saved orders.
spec fn have_moved_fairly(before: [Reader], after: [Reader]) -> Bool {
  before.size == after.size and every index, reader in after {
    reader.name == before[index].name
      and (reader.position == before[index].position or is_report_of(reader.name, reader.position))
      and (reader.skip_to == before[index].skip_to or is_told(reader))
  }
}

// Whether each segment that can still be freed is just as it was surveyed.
spec fn frees_no_more(corrected: [Segment], surveyed: [Segment]) -> Bool {
  every segment in corrected { not segment.can_go() or surveyed.has(segment) }
}

pub fn Watcher.new(
  place: Site,
  take locks: Locks,
  settings: Config,
  take record: Journal,
) -> Watcher {
  required = settings.required.map(name => Reader { name, is_required: true })
  optional = settings.optional.map(name => Reader { name, is_required: false })
  naming = Naming { prefix: settings.prefix, suffix: settings.suffix }
  Watcher {
    site: place,
    locks,
    config: settings,
    tracker: Tracker.new(naming, settings.settle),
    skipped: Skipped(record.ends()),
    journal: record,
    readers: required + optional,
    write_meter: Meter(settings.window),
    read_meters: List.filled(required.size + optional.size, Meter(settings.window)),
    warnings: Warnings(ErrorLog.open()),
  }
}

// Runs until the task is canceled, or another watcher turns out to have the segment folder. The
// telescope doesn't stop for a failed round, so nor does this.
pub fn Watcher.run(edit self) {
  claim before Site.save_order(_, name, _) { (old @config).optional.has(name) }
  claim before Site.remove_segment(_, _, all) { all.size == old @readers.size }

  @recall_positions()
  loop {
    invariant have_moved_fairly(old @readers, @readers)

    @warnings.begin_round()
    @round() catch e {
      if e is Taken(taken) { fail taken }
      if not tasks.is_canceled() {
        @warnings.add("{e}")
        @cut_old_orders([])
      }
    }

    if tasks.sleep(@config.interval) is not :woke { return }
  }
}

// The saved positions may be out of date, since they aren't synced, and a reader can step back
// while no watcher runs. So they're for the status and the record, and never release a segment.
fn Watcher.recall_positions(edit self) {
  saved = @site.read_status() catch e {
    return @warnings.add("can't recall the readers' last positions: {e}")
  }

  some(last) = saved else return
  for reader in last.readers {
    if reader.position is some(position) { @recalled[reader.name] = position }
  }
}

fn Watcher.last_known_position(self, reader: Reader) -> Position? {
  reader.position else @recalled.get(reader.name)
}

fn Watcher.round(edit self) {
  claim have_moved_fairly(old @readers, @readers)

  var survey = @observe()
  @cut_old_orders(survey.segments)
  @recover_journal()
  @recall_immutable(edit survey)
  @record_growth(survey)
  @send_orders(survey)

  // This comes before any skip, since on a full disk it makes room to record one.
  @sweep(edit survey)
  conditions = @conditions(survey)
  if @record_skips(edit survey, conditions) {
    @send_orders(survey)
    @sweep(edit survey)
  }

  if survey.segments.first_where(segment => segment.is_immutable) is some(oldest) {
    @warnings.add("immutable segments, such as {oldest.name}, are kept and worked around")
  }

  @publish(survey, conditions)

  // A reserve would make an empty folder look like the one that's away.
  if not @is_journal_in_doubt { @site.keep_reserve() }
}

fn Watcher.observe(edit self) -> Survey {
  claim have_moved_fairly(old @readers, @readers)

  // Progress is read before the listing, so that an honest reader is never ahead of that.
  var readings = List<Reading?>()
  for index in 0..@readers.size {
    invariant readings.size == index
    invariant every done, reading in readings {
      is_report_of(@readers[done].name, reading?.report.position)
    }

    readings.push(@read_report(@readers[index].name))
  }

  listing = @site.list_segments(edit @locks)
  now = Clock.monotonic()
  if @locks.take_move() { @tracker.change_folder() }
  had_segments = @tracker.has_segments()
  leftovers = @find_leftovers(listing, now)
  var is_any_kept = false
  var survey = @tracker.survey(listing, now, name => {
    is_kept = may_have_writer(@site, name, @config, edit @warnings)
    if is_kept { is_any_kept = true }
    is_kept
  })

  since = if @tracker.has_segments() and not had_segments { now } else { @first_listed else now }
  @first_listed = since
  survey.is_early = now - since < @config.settle
  survey.keeps_new =
    @tracker.is_writing_behind(survey.segments) or (is_any_kept and @doubts_newest(survey))

  prove every file in leftovers { was_leftover(file, @config) }
  @clear(leftovers, edit survey)
  if survey.overtaken is some(name) {
    @warnings.add("lower-numbered segments were written after {name}, and are kept for now")
  }

  @write_meter.add(now, survey.growth)

  // The stream may have been cut back.
  if not survey.segments.is_empty() { @recalled.retain((_, position) => survey.reaches(position)) }
  for index, reading in readings {
    invariant have_moved_fairly(old @readers, @readers)

    @follow_reader(index, reading, survey, now)
  }

  survey
}

fn may_have_writer(place: Site, name: Str, settings: Config, edit log: Warnings) -> Bool {
  claim if not result {
    last Site.has_writer(_, name) returned said
      and (said == false or (said is none and settings.trust_settle))
  }

  // Doubt keeps a segment only if the operator hasn't set `trust_settle`.
  claim every Site.has_writer(_, _) returned said {
    result == (said == true or (said is none and not settings.trust_settle))
  }

  answer = place.has_writer(name) catch e {
    log.add_fault("can't tell whether a segment is still being written: {e}")
    return true
  }

  if answer is some(has_writer) { return has_writer }
  if settings.trust_settle { return false }
  log.add(
    "some segments are kept, since Linux can't say whether they're still being written, as for "
      + "another user's files or on a network disk. To go by settle alone, set trust_settle"
  )
  true
}

// Whether the newest segment will be kept because Linux can't say if it has a writer. An error says
// nothing of that, and is reported once the segment is due to be finished.
fn Watcher.doubts_newest(self, survey: Survey) -> Bool {
  newest = survey.segments.last_where(segment => segment.size > 0) else return false
  not @config.trust_settle and (@site.has_writer(newest.name) catch _ { return false }) is none
}

fn Watcher.follow_reader(
  edit self,
  index: Int,
  reading: Reading?,
  survey: Survey,
  now: MonotonicTime,
) {
  claim @readers.size == old @readers.size and every each, reader in @readers {
    before = (old @readers)[each]
    reader.name == before.name
      and (reader.skip_to == before.skip_to or reader.skip_to == 0)
      and (reader.position == before.position
        or reader.position is none
        or (each == index and reader.position == reading?.report.position))
  }

  // A report that isn't believed is remembered, and isn't the reader's position while that lasts.
  spec name = (old @readers)[index].name
  claim match reading {
    some(given) => {
      is_position = @readers[index].position == given.report.position
      if (old self).has_refused(name, given) {
        not is_position and identical(@refused, old @refused)
      } else {
        is_position or @refused.get(name) == Refusal(given.report.position, given.versions)
      }
    }
    none => identical(@refused, old @refused)
  }

  is_possible = reading is some(given) and @judge(@readers[index].name, given, survey)
  edit reader = @readers[index]
  was_known = reader.position is not none
  from = reader.needs_from()
  is_believed = reader.follow(if is_possible { reading?.report } else { none }, survey)

  // A skip has already moved `from`, so the jump doesn't count as speed. Only the runs say what was
  // read before it.
  var advance = survey.distance(from, reader.needs_from())
  if reading is some(given) {
    if is_believed {
      _ = @recalled.swap_remove(reader.name)
      advance += @follow_runs(@readers[index], given, survey)
    } else {
      @warnings.add("{reader.name} hasn't advanced: its position is past the data")

      // It may have been believed before its data went away.
      if reader.position == given.report.position {
        @recalled[reader.name] = given.report.position
        reader.position = none
      }
    }
  }

  edit meter = @read_meters[index]
  if is_believed and not was_known { meter = Meter(@config.window) }
  meter.add(now, if was_known { advance } else { 0 })
  @readers[index].speed = meter.reported_speed()
}

// Takes in the runs of a believed report. Returns how far they advance in what was to be skipped.
fn Watcher.follow_runs(edit self, reader: Reader, reading: Reading, survey: Survey) -> Int {
  runs = @judge_runs(reader.name, reading.report.runs, reading.versions, survey)
  @record_reading(reader.name, runs)
  after = Report { position: reading.report.position, runs }
  before = @believed.put(reader.name, after) else return 0

  // An old order that no longer holds the reader still covers the segments that it has freed.
  freed = min(@journal.skip_to(reader.name), survey.segments.first()?.number else 0)
  @skipped.advance(before, after, max(reader.skip_to, freed), survey)
}

// Returns whether the report is possible. If it isn't, it stays refused until it's written again.
fn Watcher.judge(edit self, reader: Str, reading: Reading, survey: Survey) -> Bool {
  if @has_refused(reader, reading) { return false }
  if @was_written(reading.report.position, survey) { return true }
  @refused[reader] = Refusal(reading.report.position, reading.versions)
  false
}

// Returns the runs that are possible. The others stay refused in the same way.
fn Watcher.judge_runs(
  edit self,
  reader: Str,
  runs: [Span],
  versions: Versions,
  survey: Survey,
) -> List<Span> {
  earlier = @refused_runs.swap_remove(reader) else Set()
  var possible = List<Span>(), refused = Set<Refusal>()
  for run in runs {
    if @was_written(run.to, survey) and not refusals.any_covers(earlier, run.to, versions) {
      possible.push(run)
      continue
    }

    refused.add(Refusal(run.to, versions))
    if @journal.has_missed(reader, run) {
      @warnings.add("{reader}'s run to {run.to} ends past the data, and is ignored")
    }
  }

  @refused_runs[reader] = refused
  possible
}

fn Watcher.has_refused(self, reader: Str, reading: Reading) -> Bool {
  @refused.get(reader) is some(refusal)
    and refusal.covers(reading.report.position, reading.versions)
}

// The disk has the last word on a segment that's still there, since it may have grown.
fn Watcher.was_written(self, position: Position, survey: Survey) -> Bool {
  survey.reaches(position)
    and (survey.has_segment(position.segment) or not @journal.is_past_the_end(position))
}

fn Watcher.read_report(edit self, name: Str) -> Reading? {
  claim is_report_of(name, result?.report.position)

  (contents, versions) = @site.read_progress(name) catch e {
    message = "{name} hasn't advanced: {e}"
    if e.reason is :missing { @warnings.add(message) } else { @warnings.add_fault(message) }
    return none
  }

  report = progress.parse(contents)
  if report is none {
    @warnings.add("{name} hasn't advanced: its progress file is torn")
  }

  Reading { report: try report, versions }
}

// Asking about every segment would make a round several times slower. So a mark is found when the
// segment is to be freed, and only then is it checked in each round.
fn Watcher.recall_immutable(edit self, edit survey: Survey) {
  claim frees_no_more(survey.segments, (old survey).segments)

  if @immutable.is_empty() { return }
  known = replace(edit @immutable, Set())
  for edit segment in survey.segments {
    if known.has(segment.name) and @check_immutable(segment.name) { segment.is_immutable = true }
  }
}

// Returns whether the segment is immutable. If so, a skip that it foiled says nothing of the
// others.
fn Watcher.check_immutable(edit self, name: Str) -> Bool {
  if not @site.is_immutable(name) { return false }
  @immutable.add(name)
  @fruitless_skips.retain(last => last != name)
  true
}

// Deletes the segments that nobody needs, and takes them out of the survey.
fn Watcher.sweep(edit self, edit survey: Survey) {
  claim frees_no_more(survey.segments, (old survey).segments)

  var kept = List<Segment>(), freed = 0, count = 0
  for segment in survey.segments {
    invariant frees_no_more(kept, survey.segments)

    if not may_delete(segment, @readers) {
      kept.push(segment)
    } else if @delete(segment) {
      freed += segment.size
      count += 1

      // The record doesn't have the end of every segment that's skipped.
      if @readers.any(reader => reader.skip_to > segment.number) { @skipped.add(segment.end()) }
    } else if @immutable.has(segment.name) {
      kept.push(Segment { ..segment, is_immutable: true })
    } else {
      // Nothing that follows may count on freeing it.
      kept.push(Segment { ..segment, is_finished: false })
    }
  }

  survey.segments = kept
  survey.used -= freed
  if count > 0 {
    @fruitless_skips.clear()
    size = printf.format_size(freed, :decimal)
    _ = @announce("deleted {count.with_noun("segment", "segments")}, {size}")
  }
}

// Returns whether the segment is gone. A long sweep leaves the survey behind, so it looks again.
fn Watcher.delete(edit self, segment: Segment) -> Bool {
  proved require may_delete(segment, @readers)

  if tasks.is_canceled() { return false }
  {
    has_writer = may_have_writer(@site, segment.name, @config, edit @warnings)
    stat = @site.stat_segment(segment.name) else return true
    if has_writer or not @tracker.is_unchanged(segment.name, stat) { return false }
    @site.remove_segment(segment, @readers)
    true
  } catch e {
    if not @check_immutable(segment.name) { @warnings.add_fault("can't delete {e}") }
    false
  }
}

// Returns whether the line was taken.
fn Watcher.announce(edit self, line: Str) -> Bool {
  output.print(line) catch _ {
    @warnings.add("standard output isn't taking lines, so some are lost")
    return false
  }

  true
}

fn Watcher.conditions(self, survey: Survey) -> Conditions {
  var limit = @config.allowance.bytes
  if @site.free_bytes() is some(free) {
    // A full disk stops the telescope, and with nothing being written the space would seem to last.
    // So the disk counts as full a segment early.
    largest = survey.segments.max_by(segment => segment.size)?.size else 0
    spare = free - largest
    if spare < limit - survey.used { limit = survey.used + spare }
  }

  // A telescope that writes in bursts needs room for the next one, however soon the watcher acts.
  delay = max(@config.delay().float_seconds(), @write_meter.burst_seconds())
  Conditions { limit, write_speed: @write_meter.speed(), delay }
}

fn Watcher.publish(self, survey: Survey, conditions: Conditions) {
  full_in_seconds: F64? = match forecast.predict(survey, @readers, conditions) {
    :over(_) => 0.0
    // Unless the operator acts, it will run out, so the notice errs on the early side.
    :full_in(seconds) if survey.keeps_new => seconds - min(conditions.delay, seconds / 2.0)
    :full_in(seconds) => seconds
    :lasts => none
  }

  @site.save_status(Status {
    at: Clock.now(),
    used_bytes: survey.used,
    limit_bytes: conditions.limit,
    bytes_per_second: conditions.write_speed,
    full_in_seconds,
    readers: @readers.map(reader => ReaderStatus {
      name: reader.name,
      is_required: reader.is_required,
      position: @last_known_position(reader),
      unread_bytes: survey.segments.sum(segment => reader.unread_in(segment)),
      bytes_per_second: reader.speed,
    }),
  })
}
