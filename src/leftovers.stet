// Clears away the .part files that the telescope leaves behind when it crashes.
part of watcher

// A line is only dropped after a wait, so thousands of them would hold up the round for minutes.
const max_dropped_lines = 20

fn is_leftover(file: io.Entry, naming: Naming, clear_after: F64, now: Moment) -> Bool {
  file.stat.kind is :file
    and naming.is_temporary(file.name)
    and (now - file.stat.modified.moment()).float_seconds() >= clear_after
}

spec fn was_leftover(file: io.Entry, settings: Config) -> Bool {
  naming = Naming { prefix: settings.prefix, suffix: settings.suffix }
  settings.clear_after is some(seconds)
    and any Clock.now returned now { is_leftover(file, naming, seconds, now) }
}

// Call it before the tracker takes in this listing. A file that hasn't settled may be a segment
// that's still being written, whatever its time says.
fn Watcher.find_leftovers(self, listing: Listing, now: MonotonicTime) -> List<io.Entry> {
  claim every file in result { was_leftover(file, @config) }

  clear_after = @config.clear_after else return []
  time = Clock.now()
  listing.files.filter(file => {
    is_leftover(file, @tracker.naming, clear_after, time)
      and @tracker.has_settled(file, listing, now)
  })
}

// Deletes the leftovers, and takes them out of the survey.
fn Watcher.clear(edit self, leftovers: [io.Entry], edit survey: Survey) {
  var dropped_lines = 0
  for file in leftovers {
    if tasks.is_canceled() { return }
    if not @delete_leftover(file) { continue }
    survey.used -= file.stat.size
    @tracker.forget_other(file)
    line = "cleared {file.name}, {printf.format_size(file.stat.size, :decimal)}"
    if dropped_lines < max_dropped_lines and not @announce(line) { dropped_lines += 1 }
  }
}

// Returns whether it deleted the file. An error isn't counted as a fault, since that would put off
// skips, and then hide the start of a fault that should.
fn Watcher.delete_leftover(edit self, file: io.Entry) -> Bool {
  // At a last look, it was just as it was listed.
  claim before Site.remove_leftover(_, name) {
    name == file.name
      and last Site.stat_listed_file(_, name) returned some(stat)
      and stat == file.stat
  }

  {
    writer = find_writer(@site, file.name, @config)
    if @site.stat_listed_file(file.name) != file.stat { return false }
    match writer {
      :absent => @site.remove_leftover(file.name)
      :present => @warnings.add("{file.name} is kept, since it's still open for writing")
      :unknown => @warnings.add(
        "some .part files are kept, since Linux can't say whether they're still being written. "
          + "To go by settle alone, set trust_settle"
      )
    }

    writer is :absent
  } catch e {
    @warnings.add("can't clear {e}")
    false
  }
}
