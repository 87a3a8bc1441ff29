// ahead watch SITE
// ahead status SITE
// ahead missed SITE
// ahead stretches SITE
//
// Frees a telescope's data segments before their storage allowance runs out.
import cli
import io
import sockets
import ./journal { Journal }
import ./segments { Naming, Tracker }
import ./site { Site }
import ./watcher { Watcher }

// A segment only goes by `remove_segment`, whose callers have to prove the rule for deleting one.
// `remove_leftover` is for .part files, and `with_room` only removes the watcher's own reserve.
claim never uses io.remove except [Site.remove_segment, Site.remove_leftover, Site.with_room]

// Nor can one be renamed or overwritten by new code. The others that are listed take a lock, or
// write in state/.
claim never uses files except [
  files.read,
  Site.remove_segment,
  Site.remove_leftover,
  Site.lock,
  Site.lock_segments,
  Site.relock_state,
  Site.save_status,
  Site.recover_journal,
  Site.append_to_journal,
  Site.save_order,
  Site.cut_order,
  Site.keep_reserve,
]

// A segment that's deleted was found to be finished by the latest survey, of the latest listing.
claim before Site.remove_segment(_, segment, _) {
  segment.is_finished and last Tracker.survey returned survey and survey.segments.has(segment)
}

claim before Tracker.survey(_, listing, now, _) {
  last Site.list_segments returned listing and last Clock.monotonic returned now
}

// At a last look, Linux said that it had no writer. Only the operator can accept "can't tell".
claim before Site.remove_segment(_, segment, _) {
  last Site.has_writer(_, segment.name) returned answer
    and last Site.read_config returned settings
    and (answer == false or (answer is none and settings.trust_settle))
}

// Nor had it changed since that survey.
claim before Site.remove_segment(_, segment, _) {
  last Site.stat_listed_file(_, segment.name) returned some(stat)
    and last Tracker.is_unchanged(_, segment.name, stat) returned true
}

// The names and the settling time that decide this are the operator's.
claim before Tracker.survey(tracker, _, _, _) {
  last Site.read_config returned settings and watcher.is_set_up(tracker, settings)
}

// The readers that a deletion is checked against are all those in the settings.
claim before Site.remove_segment(_, _, all) {
  last Site.read_config returned settings and watcher.are_as_listed(all, settings)
}

claim before Site.remove_segment(_, _, all) { all.size > 0 }

// Each of them is where its own progress file has put it in this run, or at the very start, and
// any order that excuses it has been saved.
claim before Site.remove_segment(_, _, all) {
  every reader in all {
    watcher.is_report_of(reader.name, reader.position) and watcher.is_told(reader)
  }
}

// Clearing never takes a segment from under the telescope.
claim before Site.remove_leftover(_, name) {
  last Site.has_writer(_, name) returned answer
    and last Site.read_config returned settings
    and (answer == false or (answer is none and settings.trust_settle))
}

// A file that's cleared has a segment's name, and then ".part".
claim before Site.remove_leftover(_, name) {
  last Site.read_config returned settings
    and name.strip_suffix(".part") is some(stem)
    and Naming { prefix: settings.prefix, suffix: settings.suffix }.number_in(stem) is not none
}

// Nothing is cleared without `clear_after`. With it, a last look found a regular file of that age.
claim before Site.remove_leftover(_, name) {
  last Site.read_config returned settings
    and settings.clear_after is some(seconds)
    and last Site.stat_listed_file(_, name) returned some(stat)
    and stat.kind is :file
    and any Clock.now returned now { (now - stat.modified.moment()).float_seconds() >= seconds }
}

// No order is ever given to a reader that the settings require...
claim before Site.save_order(_, name, _) {
  last Site.read_config returned settings and not settings.required.has(name)
}

// ...and one that it already has is only ever made shorter.
claim before Site.cut_order(_, name, to) {
  last Site.read_order(_, name) returned some(order) and to < order
}

// Frees a telescope's data segments before their storage allowance runs out.
data Ahead { command: Command }

type Command =
  | watch(site: cli.File)      // follow the telescope and its readers until stopped
  | status(site: cli.File)     // print the latest speeds and prediction
  | missed(site: cli.File)     // list the data that each reader has missed
  | stretches(site: cli.File)  // list the unbroken stretches between each reader's gaps

Ahead is cli.Cli { command as "COMMAND" }

// How long a round has to finish after a signal.
const grace = 10s

fn watch(place: Site) -> u8 {
  settings = place.read_config() catch e { return io.report(2, "ahead: {e}") }
  locks = place.lock()
  record = place.recover_journal(locks, [])
  warn_of_damage(record)
  var running = Watcher(place, locks, settings, record)
  _ = sockets.until_signal([:int, :term, :hup], grace, () => running.run())
  0
}

fn print_status(place: Site) -> u8 {
  latest = place.read_status() else return io.report(1, "ahead: no watcher has run on this site")
  io.write_stdout(latest.describe())
  0
}

fn print_record(place: Site, describe: fn(Journal) -> Text) -> u8 {
  // A mistyped path mustn't look like a site where nothing was missed.
  _ = place.read_config() catch e { return io.report(2, "ahead: {e}") }
  record = place.read_journal()
  warn_of_damage(record)
  io.write_stdout(describe(record))
  0
}

fn warn_of_damage(record: Journal) {
  for number in record.damaged_lines {
    Log.line("warning: line {number} of missed.jsonl is damaged, as after a crash, and is ignored")
  }
}

fn run(command: Command) -> u8 {
  match command {
    :watch(folder) => watch(Site(folder.path()))
    :status(folder) => print_status(Site(folder.path()))
    :missed(folder) => print_record(Site(folder.path()), record => record.describe())
    :stretches(folder) => print_record(Site(folder.path()), record => record.describe_stretches())
  }
}

fn main() -> u8 {
  options = cli.read<Ahead>("ahead") catch e { return cli.report(e) }
  run(options.command) catch e { io.report(1, "ahead: {e}") }
}
