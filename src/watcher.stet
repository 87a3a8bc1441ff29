// The watcher's loop. In each round it looks at both sides, and frees what it can.
//
// It polls. Speeds need samples at a steady pace anyway, inotify would report each of the
// telescope's writes, and it wouldn't see a reader on another machine.
part leftovers, orders

import io
import printf
import tasks
import ./config { Config, Way }
import ./followers { Follower, Reading }
import ./forecast { Conditions, Outlook }
import ./journal { Entry, Journal }
import ./output { ErrorLog }
import ./positions { Natural, Position, Span, start_of }
import ./progress
import ./readers { Reader, may_delete }
import ./segments { Naming, Segment, Survey, Tracker }
import ./site { Locks, Site, Taken }
import ./skipped { Skipped }
import ./skips { Skip }
import ./speed { Meter }
import ./status { ReaderStatus, Status }
import ./warnings { Warnings }
import ./ways

pub type Watcher {
  site: Site,
  locks: Locks,
  config: Config,
  tracker: Tracker,
  journal: Journal,
  is_journal_in_doubt: Bool = false,  // after a failed append, or a change of state folder
  recorded: List<Entry> = [],  // in this run
  followers: List<Follower>,  // the required readers, and then the rest from the most important
  write_meter: Meter,
  skipped: Skipped,
  immutable: Set<Text> = Set(),         // the segments whose mark has been found
  fruitless_skips: List<Text> = [],     // the last segment of each skip since the latest deletion
  first_listed: MonotonicTime? = none,  // when the folder's segments first came into sight
  has_checked_orders: Bool = false,     // against a listing that had segments
  warnings: Warnings,
}
  claim are_as_listed(readers_of(@followers), @config) and is_set_up(@tracker, @config)

fn readers_of(all: [Follower]) -> List<Reader> { all.map(follower => follower.reader) }

// Whether these are the required readers of the settings, and then the optional ones, in order.
pub spec fn are_as_listed(all: [Reader], settings: Config) -> Bool {
  count = settings.required.size
  all.size == count + settings.optional.size and every index, reader in all {
    reader.is_required == (index < count)
      and reader.name
        == if index < count { settings.required[index] } else { settings.optional[index - count] }
  }
}

pub spec fn is_set_up(tracker: Tracker, settings: Config) -> Bool {
  tracker.settle == settings.settle
    and tracker.naming.prefix == settings.prefix
    and tracker.naming.suffix == settings.suffix
}

// Whether the position, if there is one, has been read from this reader's progress file.
pub spec fn is_report_of(reader: Str, position: Position?) -> Bool {
  position is none
    or any Site.read_progress(_, name) returned file {
      name == reader and progress.parse(file.0)?.position == position
    }
}

pub spec fn is_told(reader: Reader) -> Bool {
  reader.skip_to == 0 or Site.save_order(_, reader.name, reader.skip_to) returned _
}

// Whether the readers have only been moved by their own reports and by saved orders.
spec fn have_moved_fairly(before: [Follower], after: [Follower]) -> Bool {
  before.size == after.size and every index, follower in after {
    reader = follower.reader
    earlier = before[index].reader
    reader.name == earlier.name
      and (reader.position == earlier.position or is_report_of(reader.name, reader.position))
      and (reader.skip_to == earlier.skip_to or is_told(reader))
  }
}

// Whether each segment that can still be freed is just as it was surveyed.
spec fn frees_no_more(corrected: [Segment], surveyed: [Segment]) -> Bool {
  every segment in corrected { not segment.can_go() or surveyed.has(segment) }
}

pub fn Watcher.new(
  place: Site,
  take locks: Locks,
  settings: Config,
  take record: Journal,
) -> Watcher {
  required = settings.required.map(name => Follower(name, is_required: true, settings.window))
  optional = settings.optional.map(name => Follower(name, is_required: false, settings.window))
  naming = Naming { prefix: settings.prefix, suffix: settings.suffix }
  Watcher {
    site: place,
    locks,
    config: settings,
    tracker: Tracker.new(naming, settings.settle),
    skipped: Skipped(record.ends()),
    journal: record,
    followers: required + optional,
    write_meter: Meter(settings.window),
    warnings: Warnings(ErrorLog.open()),
  }
}

// Runs until the task is canceled, or another watcher turns out to have the segment folder. The
// telescope doesn't stop for a failed round, so nor does this.
pub fn Watcher.run(edit self) {
  claim before Site.save_order(_, name, _) { (old @config).optional.has(name) }
  claim before Site.remove_segment(_, _, all) { all.size == old @followers.size }

  @recall_positions()
  loop {
    invariant have_moved_fairly(old @followers, @followers)

    @warnings.begin_round()
    @round() catch e {
      if e is Taken(taken) { fail taken }
      if not tasks.is_canceled() {
        @warnings.add("{e}")
        @cut_old_orders([])
      }
    }

    if tasks.sleep(@config.interval) is not :woke { return }
  }
}

fn Watcher.recall_positions(edit self) {
  saved = @site.read_status() catch e {
    return @warnings.add("can't recall the readers' last positions: {e}")
  }

  some(last) = saved else return
  for reader in last.readers {
    position = reader.position else continue
    edit follower = @followers.first_where(each => each.reader.name == reader.name) else continue
    follower.recall(position)
  }
}

fn Watcher.round(edit self) {
  claim have_moved_fairly(old @followers, @followers)

  var survey = @observe()
  @cut_old_orders(survey.segments)
  @recover_journal()
  @recall_immutable(edit survey)
  @record_growth(survey)
  @send_orders(survey)

  // This comes before any skip, since on a full disk it makes room to record one.
  @sweep(edit survey)
  conditions = @conditions(survey)
  if @record_skips(edit survey, conditions) {
    @send_orders(survey)
    @sweep(edit survey)
  }

  if survey.segments.first_where(segment => segment.is_immutable) is some(oldest) {
    @warnings.add("immutable segments, such as {oldest.name}, are kept and worked around")
  }

  @publish(survey, conditions)

  // A reserve would make an empty folder look like the one that's away.
  if not @is_journal_in_doubt { @site.keep_reserve() }
}

fn Watcher.observe(edit self) -> Survey {
  claim have_moved_fairly(old @followers, @followers)

  // Progress is read before the listing, so that an honest reader is never ahead of that.
  var readings = List<Reading?>()
  for index in 0..@followers.size {
    invariant readings.size == index
    invariant every done, reading in readings {
      is_report_of(@followers[done].reader.name, reading?.report.position)
    }

    readings.push(@read_report(@followers[index].reader.name))
  }

  listing = @site.list_segments(edit @locks)
  now = Clock.monotonic()
  if @locks.take_move() { @tracker.change_folder() }
  had_segments = @tracker.has_segments()
  leftovers = @find_leftovers(listing, now)
  var is_any_kept = false
  var survey = @tracker.survey(listing, now, name => {
    is_kept = may_have_writer(@site, name, @config, edit @warnings)
    if is_kept { is_any_kept = true }
    is_kept
  })

  since = if @tracker.has_segments() and not had_segments { now } else { @first_listed else now }
  @first_listed = since
  survey.is_early = now - since < @config.settle
  survey.keeps_new =
    @tracker.is_writing_behind(survey.segments) or (is_any_kept and @doubts_newest(survey))

  prove every file in leftovers { was_leftover(file, @config) }
  @clear(leftovers, edit survey)
  if survey.overtaken is some(name) {
    @warnings.add("lower-numbered segments were written after {name}, and are kept for now")
  }

  @write_meter.add(now, survey.growth)

  for index, reading in readings {
    invariant have_moved_fairly(old @followers, @followers)

    @follow_reader(index, reading, survey, now)
  }

  survey
}

fn may_have_writer(place: Site, name: Str, settings: Config, edit log: Warnings) -> Bool {
  claim if not result {
    last Site.has_writer(_, name) returned said
      and (said == false or (said is none and settings.trust_settle))
  }

  // Doubt keeps a segment only if the operator hasn't set `trust_settle`.
  claim every Site.has_writer(_, _) returned said {
    result == (said == true or (said is none and not settings.trust_settle))
  }

  answer = place.has_writer(name) catch e {
    log.add_fault("can't tell whether a segment is still being written: {e}")
    return true
  }

  if answer is some(has_writer) { return has_writer }
  if settings.trust_settle { return false }
  log.add(
    "some segments are kept, since Linux can't say whether they're still being written, as for "
      + "another user's files or on a network disk. To go by settle alone, set trust_settle"
  )
  true
}

// Whether the newest segment will be kept because Linux can't say if it has a writer. An error says
// nothing of that, and is reported once the segment is due to be finished.
fn Watcher.doubts_newest(self, survey: Survey) -> Bool {
  newest = survey.segments.last_where(segment => segment.size > 0) else return false
  not @config.trust_settle and (@site.has_writer(newest.name) catch _ { return false }) is none
}

fn Watcher.follow_reader(
  edit self,
  index: Int,
  reading: Reading?,
  survey: Survey,
  now: MonotonicTime,
) {
  claim @followers.size == old @followers.size and every each, follower in @followers {
    reader = follower.reader
    before = (old @followers)[each].reader
    reader.name == before.name
      and (reader.skip_to == before.skip_to or reader.skip_to == 0)
      and (reader.position == before.position
        or reader.position is none
        or (each == index and reader.position == reading?.report.position))
  }

  // A report that isn't believed is remembered, and isn't the reader's position while that lasts.
  spec earlier = (old @followers)[index].refused_position
  claim match reading {
    some(given) => {
      position = given.report.position
      is_position = @followers[index].reader.position == position
      refusal = @followers[index].refused_position
      if earlier.covers(position, given.versions) {
        not is_position and identical(refusal, earlier)
      } else {
        is_position or refusal.has(position, given.versions.after)
      }
    }
    none => identical(@followers[index].refused_position, earlier)
  }

  claim every each, follower in @followers {
    each == index or identical(follower, (old @followers)[each])
  }

  before = @followers[index].reader
  verdict = @followers[index].judge(reading, survey, @journal)
  @followers[index].move(verdict, survey)
  match verdict {
    :no_report => {}
    :refused(_) => @warnings.add("{before.name} hasn't advanced: its position is past the data")
    :believed(report, ignored) => @correct_record(before.name, report.runs, ignored)
  }

  @followers[index].measure_speed(before, verdict, survey, @journal, @skipped, now)
}

fn Watcher.correct_record(edit self, reader: Str, runs: [Span], ignored: [Span]) {
  for run in ignored {
    if @journal.has_missed(reader, run) {
      @warnings.add("{reader}'s run to {run.to} ends past the data, and is ignored")
    }
  }

  @record_reading(reader, runs)
}

fn Watcher.read_report(edit self, name: Str) -> Reading? {
  claim is_report_of(name, result?.report.position)

  (contents, versions) = @site.read_progress(name) catch e {
    message = "{name} hasn't advanced: {e}"
    if e.reason is :missing { @warnings.add(message) } else { @warnings.add_fault(message) }
    return none
  }

  report = progress.parse(contents)
  if report is none {
    @warnings.add("{name} hasn't advanced: its progress file is torn")
  }

  Reading { report: try report, versions }
}

// Asking about every segment would make a round several times slower. So a mark is found when the
// segment is to be freed, and only then is it checked in each round.
fn Watcher.recall_immutable(edit self, edit survey: Survey) {
  claim frees_no_more(survey.segments, (old survey).segments)

  if @immutable.is_empty() { return }
  known = replace(edit @immutable, Set())
  for edit segment in survey.segments {
    if known.has(segment.name) and @check_immutable(segment.name) { segment.is_immutable = true }
  }
}

// Returns whether the segment is immutable. If so, a skip that it foiled says nothing of the
// others.
fn Watcher.check_immutable(edit self, name: Str) -> Bool {
  if not @site.is_immutable(name) { return false }
  @immutable.add(name)
  @fruitless_skips.retain(last => last != name)
  true
}

// Deletes the segments that nobody needs, and takes them out of the survey.
fn Watcher.sweep(edit self, edit survey: Survey) {
  claim frees_no_more(survey.segments, (old survey).segments)

  all = readers_of(@followers)
  var kept = List<Segment>(), freed = 0, count = 0
  for segment in survey.segments {
    invariant frees_no_more(kept, survey.segments)

    if not may_delete(segment, all) {
      kept.push(segment)
    } else if @delete(segment, all) {
      freed += segment.size
      count += 1

      // The record doesn't have the end of every segment that's skipped.
      if all.any(reader => reader.skip_to > segment.number) { @skipped.add(segment.end()) }
    } else if @immutable.has(segment.name) {
      kept.push(Segment { ..segment, is_immutable: true })
    } else {
      // Nothing that follows may count on freeing it.
      kept.push(Segment { ..segment, is_finished: false })
    }
  }

  survey.segments = kept
  survey.used -= freed
  if count > 0 {
    @fruitless_skips.clear()
    size = printf.format_size(freed, :decimal)
    _ = @announce("deleted {count.with_noun("segment", "segments")}, {size}")
  }
}

// Returns whether the segment is gone. A long sweep leaves the survey behind, so it looks again.
fn Watcher.delete(edit self, segment: Segment, all: [Reader]) -> Bool {
  proved require may_delete(segment, all)

  if tasks.is_canceled() { return false }
  {
    has_writer = may_have_writer(@site, segment.name, @config, edit @warnings)
    stat = @site.stat_segment(segment.name) else return true
    if has_writer or not @tracker.is_unchanged(segment.name, stat) { return false }
    @site.remove_segment(segment, all)
    true
  } catch e {
    if not @check_immutable(segment.name) { @warnings.add_fault("can't delete {e}") }
    false
  }
}

// Returns whether the line was taken.
fn Watcher.announce(edit self, line: Str) -> Bool {
  output.print(line) catch _ {
    @warnings.add("standard output isn't taking lines, so some are lost")
    return false
  }

  true
}

fn Watcher.conditions(self, survey: Survey) -> Conditions {
  var limit = @config.allowance.bytes
  if @site.free_bytes() is some(free) {
    // A full disk stops the telescope, and with nothing being written the space would seem to last.
    // So the disk counts as full a segment early.
    largest = survey.segments.max_by(segment => segment.size)?.size else 0
    spare = free - largest
    if spare < limit - survey.used { limit = survey.used + spare }
  }

  // A telescope that writes in bursts needs room for the next one, however soon the watcher acts.
  delay = max(@config.delay().float_seconds(), @write_meter.burst_seconds())
  Conditions { limit, write_speed: @write_meter.speed(), delay }
}

fn Watcher.publish(self, survey: Survey, conditions: Conditions) {
  full_in_seconds: F64? = match forecast.predict(survey, readers_of(@followers), conditions) {
    :over(_) => 0.0
    // Unless the operator acts, it will run out, so the notice errs on the early side.
    :full_in(seconds) if survey.keeps_new => seconds - min(conditions.delay, seconds / 2.0)
    :full_in(seconds) => seconds
    :lasts => none
  }

  @site.save_status(Status {
    at: Clock.now(),
    used_bytes: survey.used,
    limit_bytes: conditions.limit,
    bytes_per_second: conditions.write_speed,
    full_in_seconds,
    readers: @followers.map(follower => {
      reader = follower.reader
      ReaderStatus {
        name: reader.name,
        is_required: reader.is_required,
        position: follower.last_known_position(),
        unread_bytes: survey.segments.sum(segment => reader.unread_in(segment)),
        bytes_per_second: reader.speed,
      }
    }),
  })
}
