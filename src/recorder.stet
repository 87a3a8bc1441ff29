// Keeps the journal in memory in step with the one on the disk, for as long as the watcher runs.
//
// The journal is in doubt after a failed append, and while the state folder is away or has just
// become another. Until it has been read again, nothing is added to it, and no order is sent.
import tasks
import ./journal { Entry, Journal }
import ./positions { Natural }
import ./readers { Reader }
import ./site { Locks, Site }
import ./warnings { Warnings }

pub type Recorder {
  site: Site,
  pub readonly journal: Journal,
  is_in_doubt: Bool = false,
  added: List<Entry> = [],  // in this run
}

pub fn Recorder.new(place: Site, take record: Journal) -> Recorder {
  Recorder { site: place, journal: record }
}

// Returns whether the entries were saved. Until they are, nothing is done on the strength of them.
pub fn Recorder.add(edit self, entries: [Entry], locks: Locks, edit log: Warnings) -> Bool {
  claim before Journal.apply(_, _) { Site.append_to_journal returned _ }

  // A round that's being stopped has left work undone, which may have made a skip needless.
  if @is_in_doubt or tasks.is_canceled() { return false }
  @site.append_to_journal(locks, entries) catch e {
    @is_in_doubt = true
    log.add("can't add to the record, so nobody is told to skip: {e}")
    return false
  }

  for entry in entries { @journal.apply(entry) }
  @added.extend(entries)
  true
}

// Reads the journal again if it's in doubt, and gives it whatever it lacks of this run's entries.
// Returns whether the state folder has become another.
pub fn Recorder.recover(edit self, edit locks: Locks, edit log: Warnings) -> Bool {
  var has_moved = false
  {
    has_moved = @site.relock_state(edit locks)
    if has_moved or @is_in_doubt { @journal = @site.recover_journal(locks, @added) }
    @is_in_doubt = false
  } catch e {
    @is_in_doubt = true
    log.add("can't recover the record, so nobody is told to skip: {e}")
  }

  has_moved
}

pub fn Recorder.has_unsent_order(self, reader: Reader) -> Bool {
  not reader.is_required and @journal.skip_to(reader.name) > reader.skip_to
}

// The reader's unsent order, if it's sure to be on record.
pub fn Recorder.order_to_send(self, reader: Reader) -> Natural? {
  if @is_in_doubt or not @has_unsent_order(reader) { return none }
  @journal.skip_to(reader.name)
}

pub fn Recorder.keep_reserve(self) {
  // A reserve would make an empty folder look like the one that's away.
  if not @is_in_doubt { @site.keep_reserve() }
}
