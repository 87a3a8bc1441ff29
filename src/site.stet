// The files that the watcher shares with the telescope, the readers and the operator.
import file_details
import io
import json
import random
import unix { FileInfo, Metadata }
import ./config { Config }
import ./journal { Entry, Journal }
import ./positions { Natural, parse_natural }
import ./readers { Reader }
import ./refusals { Version, Versions }
import ./segments { Listing, Segment }
import ./status { Status }

// Progress files and required readers' orders are read in every round, so a runaway one mustn't be
// read whole.
const max_progress_bytes = 65_536
const max_order_bytes = 65_536

// Enough for a journal entry and an order for each of dozens of readers.
const reserve_bytes = 262_144

const journal_name = "missed.jsonl"

pub type Site { top: Path }

pub fn Site.new(top: Path) -> Site { Site { top } }

// A file in the segment folder, such as a segment or a leftover.
fn Site.listed_file(self, name: Str) -> Path { "{@top}/segments/{name}" }

fn Site.order_file(self, reader: Str) -> Path { "{@top}/state/orders/{reader}" }

fn Site.reserve_file(self) -> Path { "{@top}/state/reserve" }

pub fn Site.read_config(self) -> Config {
  claim if succeeds { result.required.size + result.optional.size > 0 }
  claim if succeeds {
    every name in result.optional { not result.required.has(name) }
  }

  config.parse(io.read("{@top}/ahead.json"))
}

// These keep other watchers out. The system releases them however this process ends.
pub type Locks {
  state: FolderLock,
  segments: FolderLock? = none,
  segment_folders: Int = 0,  // how many have been locked in this run
}

type FolderLock { lock: io.Lock, folder: Metadata }

fn FolderLock.new(folder: io.Folder, if_busy: Taken) -> FolderLock {
  lock = folder.lock(0s) catch io.Error { reason: :busy, .. } { fail if_busy }
  FolderLock { lock, folder: file_details.metadata_of(folder) }
}

fn Locks.cover(self, folder: Metadata) -> Bool {
  @state.folder.is_same_file(folder)
    or (@segments is some(held) and held.folder.is_same_file(folder))
}

pub type Taken = site | segment_folder

pub Taken is Shown {
  fn text(self) -> LogLine {
    match self {
      :site => "another watcher is running on this site"
      :segment_folder => "another watcher is running on this segment folder"
    }
  }
}

pub fn Site.lock(self) -> Locks {
  io.make_folders("{@top}/state/orders")
  Locks { state: FolderLock(io.Folder.open_to_edit("{@top}/state"), :site) }
}

pub data StateIsAway {}

pub StateIsAway is Shown {
  fn text(self) -> LogLine {
    "state isn't the folder that it was, as when its disk is away"
  }
}

// While its disk is away, the path leads to an empty folder.
fn Site.open_state(self) -> io.Folder {
  folder = io.Folder.open_to_edit("{@top}/state")
  if not folder.exists("orders") { fail StateIsAway {} }
  folder
}

// The journal is written through this, so that it's in the locked folder whatever the path then
// leads to.
fn Site.open_locked_state(self, locks: Locks) -> io.Folder {
  folder = @open_state()
  if not locks.cover(file_details.metadata_of(folder)) { fail StateIsAway {} }
  folder
}

// Returns whether the path has come to lead to another folder that a watcher has worked in, as when
// its disk has been mounted again. If so, that's locked in place of the last.
pub fn Site.relock_state(self, edit locks: Locks) -> Bool {
  folder = @open_state()
  if locks.cover(file_details.metadata_of(folder)) { return false }
  if not folder.exists(journal_name) and not folder.exists("reserve") { fail StateIsAway {} }
  locks.state = FolderLock(folder, :site)
  true
}

// The path may lead to another folder than it last did, as when a disk has been mounted there.
fn Site.lock_segments(self, edit locks: Locks) -> io.Folder {
  folder = io.Folder.open_to_edit("{@top}/segments")
  if not locks.cover(file_details.metadata_of(folder)) {
    locks.segments = FolderLock(folder, :segment_folder)
    locks.segment_folders += 1
  }

  folder
}

// It lists the very folder that's locked, so nothing is ever decided about another watcher's files.
pub fn Site.list_segments(self, edit locks: Locks) -> Listing {
  files = @lock_segments(edit locks).list()
  Listing { files, folder_number: locks.segment_folders }
}

// The free space on the segments' disk, or none if it doesn't say.
pub fn Site.free_bytes(self) -> Int? { free_bytes_at("{@top}/segments") }

fn free_bytes_at(folder: Path) -> Int? {
  :ok(space) = FileInfo.disk_space(folder) else return none
  if space.total > 0 { space.available } else { none }
}

pub fn Site.can_remove_segments(self) -> Bool {
  FileInfo.check_access("{@top}/segments", :write) is not :failed(_)
}

// Asked whether a file may be written, Linux says EPERM if it's immutable, whoever asks. For one
// that's merely read-only it says EACCES.
pub fn Site.is_immutable(self, name: Str) -> Bool {
  FileInfo.forget_causes()
  FileInfo.check_access(@listed_file(name), :write) is :failed(reason)
    and FileInfo.take_cause(reason)?.name() == "EPERM"
}

pub fn Site.stat_listed_file(self, name: Str) -> io.Stat? { io.stat_no_follow(@listed_file(name)) }

// Returns none if Linux can't tell, as for another user's file or on a network disk.
pub fn Site.has_writer(self, name: Str) -> Bool? {
  claim if succeeds {
    last io.is_open_for_writing(@listed_file(name)) returned answer and answer == result
  }

  io.is_open_for_writing(@listed_file(name))
}

// It isn't synced. A segment that comes back after a power cut is just removed again.
pub fn Site.remove_segment(self, segment: Segment, _readers: [Reader]) {
  proved require readers.may_delete(segment, _readers)
  claim before io.remove(path, _) { identical(path, @listed_file(segment.name)) }

  io.remove(@listed_file(segment.name), durable: false)
}

// Nor is this, for the same reason.
pub fn Site.remove_leftover(self, name: Str) {
  claim before io.remove(path, _) { identical(path, @listed_file(name)) }

  io.remove(@listed_file(name), durable: false)
}

// It doesn't hang if someone has put a named pipe there.
pub fn Site.read_progress(self, reader: Str) -> (List<u8>, Versions) {
  file = file_details.open_regular_file("{@top}/progress/{reader}")
  before = Version.of(file.stat())
  contents = file.read_all(max_progress_bytes)
  (contents, Versions { before, after: Version.of(file.stat()) })
}

// It's written in every round, so it isn't synced. No deletion depends on it.
pub fn Site.save_status(self, latest: Status) {
  io.save("{@top}/state/status.json", "{json.encode(latest)}\n", durable: false)
}

// Returns none if no watcher has finished a round here.
pub fn Site.read_status(self) -> Status? {
  contents = io.read("{@top}/state/status.json") catch io.Error { reason: :missing, .. } {
    return none
  }

  json.decode_saved<Status>(contents)
}

// It fails if the whole folder is missing, since its disk may only be away.
pub fn Site.read_journal(self) -> Journal {
  has_never_run = io.stat_no_follow("{@top}/state") is none
  if has_never_run { return Journal.parse([]) }
  contents = io.read("{@top}/state/{journal_name}") catch io.Error { reason: :missing, .. } {
    if io.stat("{@top}/state") is none { fail io.error("{@top}/state", :missing) }
    return Journal.parse([])
  }

  Journal.parse(contents)
}

// Returns the journal once all of it is durable, and has the entries in `recorded`. A kill or a
// failed append may have left bytes that read back but aren't on the disk, and after a failed sync
// only a new copy saves those.
pub fn Site.recover_journal(self, locks: Locks, recorded: [Entry]) -> Journal {
  folder = @open_locked_state(locks)
  contents = folder.read(journal_name) catch io.Error { reason: :missing, .. } { List<u8>() }
  if not contents.is_empty() {
    folder.save(journal_name, contents) catch io.Error { reason: :full, .. } {
      // Waiting for room would be waiting for ever, since only the watcher makes any.
      folder.sync_all([journal_name, ""])
    }
  }

  var record = Journal.parse(contents)
  lacking = journal.lacking(recorded, contents)
  if not lacking.is_empty() { @append_to_journal(locks, lacking) }
  for entry in lacking { record.apply(entry) }
  record
}

// The entries are durable when this returns.
pub fn Site.append_to_journal(self, locks: Locks, entries: [Entry]) {
  folder = @open_locked_state(locks)
  @with_room(() => {
    var log = folder.open_appender(journal_name, wait: 1s)

    // A crash may have left part of a line.
    if log.size > 0 and log.file.read_exact(log.size - 1, 1)?.first() != '\n' { log.add("\n") }
    log.add(journal.encode(entries))
    log.sync()
  })
}

// Returns none if the reader has no order. It doesn't hang on a named pipe.
pub fn Site.read_order(self, reader: Str) -> Natural? {
  path = @order_file(reader)
  file = file_details.open_regular_file(path) catch io.Error { reason: :missing, .. } {
    return none
  }

  parse_natural(file.read_all(max_order_bytes).trim())
}

// This and `cut_order` write the same file. They're two functions so that main's claims can tell
// them apart: this one is never for a required reader, and that one only ever shortens an order.
pub fn Site.save_order(self, reader: Str, skip_to: Int) { @write_order(reader, skip_to) }

pub fn Site.cut_order(self, reader: Str, skip_to: Int) { @write_order(reader, skip_to) }

// The reader sees the old order or the new one, and never a part.
fn Site.write_order(self, reader: Str, skip_to: Int) {
  @with_room(() => io.save(@order_file(reader), "{skip_to}\n"))
}

// A skip has to be written down before it frees anything, which a full disk would prevent for good.
// So some space is held back. Its bytes are random, so that a compressing disk holds it too.
pub fn Site.keep_reserve(self) {
  if io.stat(@reserve_file())?.size == reserve_bytes { return }

  // Taking back space that has only just been freed would make readers skip again.
  if free_bytes_at("{@top}/state") is some(free) and free < 4 * reserve_bytes { return }
  var rng = random.new(0)
  io.save(@reserve_file(), List.filled_by(reserve_bytes, _ => u8(rng.below(256))), durable: false)
}

fn Site.with_room(self, write: fn() fails io.Error) {
  claim before io.remove(path, _) { identical(path, @reserve_file()) }

  write() catch io.Error { reason: :full, .. } {
    io.remove(@reserve_file())
    write()
  }
}
