// The watcher's loop. In each round it looks at both sides, and frees what it can.
//
// It polls. Speeds need samples at a steady pace anyway, inotify would report each of the
// telescope's writes, and it wouldn't see a reader on another machine.
part corrections, leftovers, old_orders, orders, reports

import io
import printf
import tasks
import ./config { Config, Way }
import ./followers { Follower, Reading }
import ./forecast { Conditions }
import ./journal { Entry, Journal }
import ./late_reading { GoneSegments }
import ./output { ErrorLog }
import ./planner { Skip }
import ./positions { Natural, Position, Span, start_of }
import ./progress
import ./readers { Reader, may_delete }
import ./recorder { Recorder }
import ./segments { Listing, Naming, Segment, Survey, Tracker }
import ./site { Locks, Site, Taken }
import ./speed { Meter }
import ./status { ReaderStatus, Status }
import ./warnings { Warnings }
import ./ways { Walk }
import ./writers { find_writer, is_in_doubt, may_have_writer }

pub type Watcher {
  site: Site,
  locks: Locks,
  config: Config,
  tracker: Tracker,
  recorder: Recorder,
  followers: List<Follower>,  // the required readers, and then the rest from the most important
  write_meter: Meter,
  gone: GoneSegments,
  immutable: Set<Text> = Set(),      // the segments whose mark has been found
  fruitless_skips: List<Text> = [],  // the last segment of each skip since the latest deletion
  has_seen_segments: Bool = false,   // in any round of this run
  warnings: Warnings,
}
  claim are_as_listed(readers_of(@followers), @config) and is_set_up(@tracker, @config)

fn readers_of(all: [Follower]) -> List<Reader> {
  claim result.size == all.size
    and every index, reader in result { identical(reader, all[index].reader) }

  all.map(follower => follower.reader)
}

// Whether these are the required readers of the settings, and then the optional ones, in order.
pub spec fn are_as_listed(all: [Reader], settings: Config) -> Bool {
  count = settings.required.size
  all.size == count + settings.optional.size and every index, reader in all {
    reader.is_required == (index < count)
      and reader.name
        == if index < count { settings.required[index] } else { settings.optional[index - count] }
  }
}

pub spec fn is_set_up(tracker: Tracker, settings: Config) -> Bool {
  tracker.settle == settings.settle
    and tracker.naming.prefix == settings.prefix
    and tracker.naming.suffix == settings.suffix
}

// Whether the position, if there is one, has been read from this reader's progress file.
pub spec fn is_report_of(reader: Str, position: Position?) -> Bool {
  position is none
    or any Site.read_progress(_, name) returned file {
      name == reader and progress.parse(file.0)?.position == position
    }
}

pub spec fn is_told(reader: Reader) -> Bool {
  reader.skip_to == 0 or Site.save_order(_, reader.name, reader.skip_to) returned _
}

// Whether the readers have only been moved by their own reports and by saved orders.
spec fn have_moved_fairly(before: [Follower], after: [Follower]) -> Bool {
  before.size == after.size and every index, follower in after {
    reader = follower.reader
    earlier = before[index].reader
    reader.name == earlier.name
      and (reader.position == earlier.position or is_report_of(reader.name, reader.position))
      and (reader.skip_to == earlier.skip_to or is_told(reader))
  }
}

// Whether each segment that can still be freed is just as it was surveyed.
spec fn frees_no_more(corrected: [Segment], surveyed: [Segment]) -> Bool {
  every segment in corrected { not segment.can_go() or surveyed.has(segment) }
}

pub fn Watcher.new(
  place: Site,
  take locks: Locks,
  settings: Config,
  take record: Journal,
) -> Watcher {
  claim identical(result.config, settings)

  required = settings.required.map(name => Follower(name, is_required: true, settings.window))
  optional = settings.optional.map(name => Follower(name, is_required: false, settings.window))
  naming = Naming { prefix: settings.prefix, suffix: settings.suffix }
  Watcher {
    site: place,
    locks,
    config: settings,
    tracker: Tracker.new(naming, settings.settle),
    gone: GoneSegments(record.ends()),
    recorder: Recorder(place, record),
    followers: required + optional,
    write_meter: Meter(settings.window),
    warnings: Warnings(ErrorLog.open()),
  }
}

// Runs until the task is canceled, or another watcher turns out to have the segment folder. The
// telescope doesn't stop for a failed round, so nor does this.
pub fn Watcher.run(edit self) {
  claim before Site.save_order(_, name, _) { (old @config).optional.has(name) }
  claim before Site.remove_segment(_, _, all) { all.size == old @followers.size }

  @recall_positions()
  loop {
    invariant have_moved_fairly(old @followers, @followers)

    @warnings.begin_round()
    @round() catch e {
      if e is Taken(taken) { fail taken }
      if not tasks.is_canceled() {
        @warnings.add("{e}")
        @cut_old_orders_blind()
      }
    }

    if tasks.sleep(@config.interval) is not :woke { return }
  }
}

fn Watcher.recall_positions(edit self) {
  saved = @site.read_status() catch e {
    return @warnings.add("can't recall the readers' last positions: {e}")
  }

  some(last) = saved else return
  for reader in last.readers {
    position = reader.position else continue
    edit follower = @followers.first_where(each => each.reader.name == reader.name) else continue
    follower.recall(position)
  }
}

fn Watcher.round(edit self) {
  claim have_moved_fairly(old @followers, @followers)

  // Progress is read before the listing, so that an honest reader is never ahead of that.
  readings = @read_reports()
  listing = @site.list_segments(edit @locks)
  now = Clock.monotonic()
  leftovers = @find_leftovers(listing, now)
  var survey = @survey_folder(listing, now)
  prove every file in leftovers { was_leftover(file, @config) }
  @clear(leftovers, edit survey)
  if survey.overtaken is some(name) {
    @warnings.add("lower-numbered segments were written after {name}, and are kept for now")
  }

  @write_meter.add(now, survey.growth)
  for index, reading in readings {
    invariant have_moved_fairly(old @followers, @followers)

    @follow_reader(index, reading, survey, now)
  }

  @cut_old_orders(survey)
  if @recorder.recover(edit @locks, edit @warnings) { @forget_sent_orders() }
  @recall_immutable(edit survey)
  @record_growth(survey)
  @send_orders(survey)

  // This comes before any skip, since on a full disk it makes room to record one.
  @sweep(edit survey)
  conditions = @conditions(survey)
  if @record_skips(edit survey, conditions) {
    @send_orders(survey)
    @sweep(edit survey)
  }

  if survey.segments.first_where(segment => segment.is_immutable) is some(oldest) {
    @warnings.add("immutable segments, such as {oldest.name}, are kept and worked around")
  }

  @publish(survey, conditions)
  @recorder.keep_reserve()
}

fn Watcher.survey_folder(edit self, listing: Listing, now: MonotonicTime) -> Survey {
  @tracker.survey(
    listing,
    now,
    has_writer: name => may_have_writer(@site, name, @config, edit @warnings),
    is_in_doubt: name => is_in_doubt(@site, name, @config),
  )
}

// Asking about every segment would make a round several times slower. So a mark is found when the
// segment is to be freed, and only then is it checked in each round.
fn Watcher.recall_immutable(edit self, edit survey: Survey) {
  claim frees_no_more(survey.segments, (old survey).segments)

  if @immutable.is_empty() { return }
  known = replace(edit @immutable, Set())
  for edit segment in survey.segments {
    if known.has(segment.name) and @check_immutable(segment.name) { segment.is_immutable = true }
  }
}

// Returns whether the segment is immutable. If so, a skip that it foiled says nothing of the
// others.
fn Watcher.check_immutable(edit self, name: Str) -> Bool {
  if not @site.is_immutable(name) { return false }
  @immutable.add(name)
  @fruitless_skips.retain(last => last != name)
  true
}

// Deletes the segments that nobody needs, and takes them out of the survey.
fn Watcher.sweep(edit self, edit survey: Survey) {
  claim frees_no_more(survey.segments, (old survey).segments)

  all = readers_of(@followers)
  var kept = List<Segment>(), freed = 0, count = 0
  for segment in survey.segments {
    invariant frees_no_more(kept, survey.segments)

    if not may_delete(segment, all) {
      kept.push(segment)
    } else if @delete(segment, all) {
      freed += segment.size
      count += 1

      // The record doesn't have the end of every segment that's skipped.
      if all.any(reader => reader.skip_to > segment.number) { @gone.add(segment.end()) }
    } else if @immutable.has(segment.name) {
      kept.push(Segment { ..segment, is_immutable: true })
    } else {
      // Nothing that follows may count on freeing it.
      kept.push(Segment { ..segment, is_finished: false })
    }
  }

  survey.segments = kept
  survey.used -= freed
  if count > 0 {
    @fruitless_skips.clear()
    size = printf.format_size(freed, :decimal)
    _ = @announce("deleted {count.with_noun("segment", "segments")}, {size}")
  }
}

// Returns whether the segment is gone. A long sweep leaves the survey behind, so it looks again.
fn Watcher.delete(edit self, segment: Segment, all: [Reader]) -> Bool {
  proved require may_delete(segment, all)

  if tasks.is_canceled() { return false }
  {
    has_writer = may_have_writer(@site, segment.name, @config, edit @warnings)
    stat = @site.stat_listed_file(segment.name) else return true
    if has_writer or not @tracker.is_unchanged(segment.name, stat) { return false }
    @site.remove_segment(segment, all)
    true
  } catch e {
    if not @check_immutable(segment.name) { @warnings.add_fault("can't delete {e}") }
    false
  }
}

// Returns whether the line was taken.
fn Watcher.announce(edit self, line: Str) -> Bool {
  output.print(line) catch _ {
    @warnings.add("standard output isn't taking lines, so some are lost")
    return false
  }

  true
}

fn Watcher.conditions(self, survey: Survey) -> Conditions {
  var limit = @config.allowance.bytes
  if @site.free_bytes() is some(free) {
    // A full disk stops the telescope, and with nothing being written the space would seem to last.
    // So the disk counts as full a segment early.
    largest = survey.segments.max_by(segment => segment.size)?.size else 0
    spare = free - largest
    if spare < limit - survey.used { limit = survey.used + spare }
  }

  // A telescope that writes in bursts needs room for the next one, however soon the watcher acts.
  delay = max(@config.delay().float_seconds(), @write_meter.burst_seconds())
  Conditions { limit, write_speed: @write_meter.speed(), delay }
}

fn Watcher.publish(self, survey: Survey, conditions: Conditions) {
  @site.save_status(Status {
    at: Clock.now(),
    used_bytes: survey.used,
    limit_bytes: conditions.limit,
    bytes_per_second: conditions.write_speed,
    full_in_seconds: forecast.seconds_left(survey, readers_of(@followers), conditions),
    readers: @followers.map(follower => {
      reader = follower.reader
      ReaderStatus {
        name: reader.name,
        is_required: reader.is_required,
        position: follower.last_known_position(),
        unread_bytes: survey.segments.sum(segment => reader.unread_in(segment)),
        bytes_per_second: reader.speed,
      }
    }),
  })
}
