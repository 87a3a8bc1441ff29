import system
import ./positions { start_of }

fn file(name: Str, size: Int, modified: Int = 0) -> io.Entry {
  time = system.FileTime.from_seconds(modified)
  io.Entry { name, stat: io.Stat { kind: :file, size, modified: time, device: 1, inode: 1 } }
}

fn new_tracker() -> Tracker { Tracker.new(Naming { prefix: "", suffix: ".seg" }, 5s) }

fn Tracker.look(edit self, listing: [io.Entry], time: Duration, open: Str = "") -> Survey {
  now = MonotonicTime.distant_past() + time
  @survey(Listing { files: listing }, now, name => name == open, _ => false)
}

fn Survey.finished(self) -> List<Int> {
  @segments.filter(segment => segment.is_finished).map(segment => Int(segment.number))
}

// Surveys a folder that has been the same for a long time.
fn settled(listing: [io.Entry], open: Str = "") -> Survey {
  var tracker = new_tracker()
  _ = tracker.look(listing, 0s, open)
  tracker.look(listing, 1h, open)
}

test "only a name that fits the pattern is a segment's" {
  naming = Naming { prefix: "obs_", suffix: ".dat" }
  expect naming.number_in("obs_00017.dat") == 17
  name = each("obs_.dat", "17.dat", "obs_17", "obs_-1.dat", "obs_17.dat.part", "obs_1x.dat")
  expect naming.number_in(name) is none
}

test "the newest segment is never finished, and segments go by number, not by name" {
  expect settled([file("10.seg", 5), file("8.seg", 5), file("9.seg", 5)]).finished() == [8, 9]
  expect settled([]).finished() == []
}

test "a next segment that's created ahead of time doesn't finish the one before" {
  expect settled([file("1.seg", 0), file("2.seg", 5), file("3.seg", 0)]).finished() == [1]
}

test "a segment isn't finished while it's open for writing" {
  listing = [file("1.seg", 5), file("2.seg", 5), file("3.seg", 5)]
  var tracker = new_tracker()
  _ = tracker.look(listing, 0s)
  expect tracker.look(listing, 1h, open: "1.seg").finished() == [2]
  expect tracker.look(listing, 2h).finished() == [1, 2]
}

test "a segment has to settle again after each change" {
  var tracker = new_tracker()
  newest = file("2.seg", 5, modified: 1)
  before = [file("1.seg", 5), newest]
  after = [each(file("1.seg", 6), file("1.seg", 5, modified: 1)), newest]
  expect tracker.look(before, 0s).finished() == []
  expect tracker.look(before, 4s).finished() == []
  expect tracker.look(before, 5s).finished() == [1]
  expect tracker.is_unchanged("1.seg", before[0].stat)
  expect not tracker.is_unchanged("1.seg", after[0].stat)
  expect tracker.look(after, 6s).finished() == []
  expect tracker.look(after, 11s, open: "1.seg").finished() == []
  expect tracker.look(after, 12s).finished() == [1]
}

test "a segment that was written after the newest one waits until that's written again" {
  older = [file("1.seg", 5), file("2.seg", 5, modified: 2)]
  waiting = settled(older + [file("3.seg", 5, modified: 1), file("4.seg", 0, modified: 9)])
  expect waiting.finished() == [1] and waiting.overtaken == "3.seg"

  released = settled(older + [file("3.seg", 6, modified: 2)])
  expect released.finished() == [1, 2] and released.overtaken is none
}

test "two files with one number are both kept" {
  listing = [file("007.seg", 5), file("6.seg", 5), file("7.seg", 9), file("8.seg", 5)]
  expect settled(listing).finished() == [6]
}

test "other files take up space, but aren't segments" {
  survey = settled([file("1.seg", 5), file("notes.txt", 100)])
  expect survey.used == 105 and survey.segments.size == 1
}

test "a link or a folder isn't a segment, takes no space and finishes nothing" {
  other = io.Entry {
    name: "2.seg",
    stat: io.Stat { ..file("", 100).stat, kind: each(:link, :folder) },
  }

  survey = settled([file("1.seg", 5), other])
  expect survey.used == 5 and survey.segments.size == 1 and survey.finished() == []
}

test "growth counts only what was added since the last survey" {
  var tracker = new_tracker()
  expect tracker.look([file("1.seg", 100), file("2.seg", 30)], 0s).growth == 0
  expect tracker.look([file("2.seg", 100), file("3.seg", 15)], 1s).growth == 85
}

type Happening =
  | writes(u8)        // to its open file
  | starts(Bool, u8)  // its next segment, under a temporary name if true
  | oldest_goes
  | oldest_comes_back
  | old_file_arrives(u8)
  | index_is_rewritten
  | disk_blinks

test "whatever else happens in the folder, growth is what the telescope wrote" (
  happenings: [Happening],
) {
  var tracker = new_tracker(), gone = List<io.Entry>()
  var others: List<io.Entry> = [file("index", 50)]
  var closed: List<io.Entry> = [file("1.seg", 7, modified: 1), file("2.seg", 7, modified: 2)]
  var number = 3, open = file("3.seg", 7, modified: 3)
  _ = tracker.look(closed + others + [open], 0s)
  for index, happening in happenings {
    now = 4 + index
    var written = 0
    match happening {
      :writes(bytes) => {
        open = file(open.name, open.stat.size + bytes, now)
        written = bytes
      }
      :starts(is_temporary, bytes) => {
        closed.push(io.Entry { ..open, name: "{number}.seg" })
        number += 1
        open = file(if is_temporary { "{number}.part" } else { "{number}.seg" }, bytes, now)
        written = bytes
      }
      :oldest_goes => if closed.size > 1 { gone.push(closed.remove(0)) }
      :oldest_comes_back => if gone.pop() is some(entry) { closed.insert(0, entry) }
      :old_file_arrives(bytes) => others.push(file("archive-{now}", bytes))
      :index_is_rewritten => others[0] = file("index", 50, now)
      :disk_blinks => expect tracker.look([], 1s * now).growth == 0
    }

    expect tracker.look(closed + others + [open], 1s * now).growth == written
  }
}

test "sizes that overflow are refused" {
  expect settled([file("1.seg", Int.max_value()), file("2.seg", 1)]) fails TooLarge {}
}

test "positions are measured against what's on the disk" {
  survey = settled([file("2.seg", 100), file("3.seg", 100), file("5.seg", 40)])
  for (segment, offset) in [(1, 999), (2, 100), (4, 7), (5, 40), (6, 0)] {
    expect survey.reaches(Position { segment, offset })
  }

  for (segment, offset) in [(2, 101), (5, 41), (6, 1), (7, 0)] {
    expect not survey.reaches(Position { segment, offset })
  }

  from = Position { segment: 2, offset: 90 }
  expect survey.bytes_in(Span { from, to: Position { segment: 5, offset: 3 } }) == 113
  expect survey.bytes_in(Span { from, to: Position { segment: 2, offset: 95 } }) == 5
  expect survey.bytes_in(Span { from, to: start_of(1) }) == 0
}

test "it's early until the segments have had time to settle, from when they came into sight" {
  var tracker = new_tracker()
  files = [file("1.seg", 5), file("2.seg", 5)]
  expect tracker.look([], 0s).is_early and not tracker.look([], 5s).is_early
  expect tracker.look(files, 6s).is_early and tracker.look(files, 10s).is_early
  expect not tracker.look(files, 11s).is_early

  // Another folder's segments are new, but aren't growth.
  other = Listing { files: files + [file("3.seg", 5)], folder_number: 1 }
  survey = tracker.survey(other, MonotonicTime.distant_past() + 12s, _ => false, _ => false)
  expect survey.is_early and survey.growth == 0
}

test "new segments are kept if an old one is held and Linux can't tell about the newest" {
  (is_held, doubted) = (each(false, true), each("1.seg", "2.seg"))
  files = [file("1.seg", 5), file("2.seg", 5), file("3.seg", 0)]
  var tracker = new_tracker()
  _ = tracker.look(files, 0s)
  now = MonotonicTime.distant_past() + 1h
  survey = tracker.survey(Listing { files }, now, _ => is_held, name => name == doubted)
  expect survey.keeps_new == (is_held and doubted == "2.seg")
}
