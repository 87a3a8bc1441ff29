// The watcher's loop. In each round it looks at both sides, and frees what it can.
//
// It polls. Speeds need samples at a steady pace anyway, inotify would report each of the
// telescope's writes, and it wouldn't see a reader on another machine.
import printf
import tasks
import ./config { Config }
import ./progress { Report }
import ./readers { Reader, may_delete }
import ./segments { Naming, Segment, Survey, Tracker }
import ./site { Site }
import ./warnings { Warnings }

pub type Watcher {
  site: Site,
  config: Config,
  tracker: Tracker,
  readers: List<Reader>,  // the required ones, and then the others from the most important down
  warnings: Warnings,
}

pub fn Watcher.new(place: Site, settings: Config) -> Watcher {
  required = settings.required.map(name => Reader { name, is_required: true })
  optional = settings.optional.map(name => Reader { name, is_required: false })
  naming = Naming { prefix: settings.prefix, suffix: settings.suffix }
  Watcher {
    site: place,
    config: settings,
    tracker: Tracker.new(naming, settings.settle),
    readers: required + optional,
    warnings: Warnings.new(),
  }
}

// Runs until the task is canceled. The telescope doesn't stop for a failed round, so nor does this.
pub fn Watcher.run(edit self) {
  loop {
    @warnings.begin_round()
    @round() catch e {
      if not tasks.is_canceled() { @warnings.add("{e}") }
    }

    if tasks.sleep(@config.interval) is not :woke { return }
  }
}

fn Watcher.round(edit self) {
  var survey = @observe()
  @sweep(edit survey)
}

fn Watcher.observe(edit self) -> Survey {
  // Progress is read before the listing, so that an honest reader is never ahead of that.
  var reports = List<Report?>()
  for index in 0..@readers.size { reports.push(@read_report(@readers[index].name)) }
  listing = @site.list_segments()
  survey = @tracker.survey(listing, Clock.monotonic(), name => @site.has_writer(name))

  for index, report in reports {
    edit reader = @readers[index]
    if not reader.follow(report, survey) and report is not none {
      @warnings.add("{reader.name} hasn't advanced: its position is past the data")
    }
  }

  survey
}

fn Watcher.read_report(edit self, name: Str) -> Report? {
  contents = @site.read_progress(name) catch e {
    @warnings.add("{name} hasn't advanced: {e}")
    return none
  }

  report = progress.parse(contents)
  if report is none {
    @warnings.add("{name} hasn't advanced: its progress file is torn")
  }

  report
}

// Deletes the segments that nobody needs, and takes them out of the survey.
fn Watcher.sweep(edit self, edit survey: Survey) {
  var kept = List<Segment>(), freed = 0, count = 0
  for segment in survey.segments {
    if not may_delete(segment, @readers) {
      kept.push(segment)
    } else if @delete(segment) {
      freed += segment.size
      count += 1
    } else {
      // Nothing that follows may count on freeing it.
      kept.push(Segment { ..segment, is_finished: false })
    }
  }

  survey.segments = kept
  survey.used -= freed
  if count > 0 {
    size = printf.format_size(freed, :decimal)
    Console.print("deleted {count.with_noun("segment", "segments")}, {size}")
  }
}

// Returns whether the segment is gone. A long sweep leaves the survey behind, so it looks again.
fn Watcher.delete(edit self, segment: Segment) -> Bool {
  proved require may_delete(segment, @readers)

  if tasks.is_canceled() { return false }
  {
    has_writer = @site.has_writer(segment.name)
    stat = @site.stat_segment(segment.name) else return true
    if has_writer or not @tracker.is_unchanged(segment.name, stat) { return false }
    @site.remove_segment(segment, @readers)
    true
  } catch e {
    @warnings.add("can't delete {e}")
    false
  }
}
