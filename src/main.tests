// These tests run the real main on a simulated machine, and play the telescope and the readers.
import file_details
import io
import sim
import system { FileTime }
import server/scenarios {
  CommandResult, main_host, read_file, remove_file, run_command, start_command, wait, write_file,
}
import ./positions { Position }
import ./scenes/helpers/actors { Actor, position_text }
import ./scenes/helpers/chattr { MarkedFs, MarkedInfo, immutable_mode }
import ./scenes/helpers/drawn { DrawnWay, Few, Place, Room }
import ./scenes/helpers/machine { link, make_folder, move, set_mode }
import ./scenes/helpers/record {
  journal_entries, missed_data, record_path, skip_line, write_record,
}
import ./scenes/helpers/segment_files {
  bytes_on_disk, numbers, on_disk, other_user, protect, segment_path, set_owner, watcher_user,
  write_segment,
}
import ./scenes/helpers/sites {
  at_site, latest_status, order_for, order_number, report, roomy, settings_with, start_watcher,
  stop, with_ten_segments,
}
import ./scenes/helpers/telescope { Telescope }

pub fn main_with_marks() -> u8 {
  with FileInfo = MarkedInfo(), Fs = MarkedFs {} { main() }
}

// The telescope writes 50 bytes a second for a minute, while all of these read and the watcher
// runs.
fn observe_for_a_minute(edit actors: List<Actor>, pulsar_stalls_at: Int = 99) {
  settings = `"allowance": "1500", "required": ["imager"], "optional": ["pulsar", "quicklook"]`
  at_site("{settings}, \"lead\": 8, \"window\": 5, \"settle\": 1", () => {
    process = start_command("watch site")
    _ = Telescope { burst: 50, habit: :makes_next_early }.play(60, (second, written) => {
      if second == pulsar_stalls_at { actors[1].pace = 0 }
      for edit actor in actors { actor.act(written) }
      expect bytes_on_disk(40) <= 1500
    })

    // A last turn lets the readers obey the last orders, and the watcher see that.
    process.signal(:kill)
    for edit actor in actors { actor.act(3600) }
    write_file("site/ahead.json", "\{{settings.replace("1500", "1MB")}}")
    stop(start_watcher())

    expect actors[0].gaps == [] and order_for("imager") is none
    expect missed_data() == actors[1].missed_lines() + actors[2].missed_lines()
  })
}

fn actors_with(pulsar: Int, quicklook: Int) -> List<Actor> {
  [
    Actor { name: "imager", pace: 70 },
    Actor { name: "pulsar", pace: pulsar },
    Actor { name: "quicklook", pace: quicklook },
  ]
}

test "with everyone at work, the allowance is kept and the record is exact" with scenarios {
  set_time_limit(120s)
  (pulsar, quicklook) = (each(0, 25, 55), each(0, 30, 80))
  var actors = actors_with(pulsar, quicklook)
  observe_for_a_minute(edit actors)

  // Only a reader that's slower than the telescope loses anything.
  for actor in actors { expect actor.gaps.is_empty() == (actor.pace > 50) }
}

test "the allowance is kept when a reader that was keeping up stalls" with scenarios {
  set_time_limit(120s)
  var actors = actors_with(55, 10)
  observe_for_a_minute(edit actors, pulsar_stalls_at: each(10, 21, 30))
  expect not actors[1].gaps.is_empty()
}

// Starts a watcher with the default times when 1,600 bytes are used, and the telescope writes 10 a
// second, `burst` at a time. It plays for two windows, and expects the allowance to be kept.
fn start_far_behind(
  edit actor: Actor,
  has_reported: Bool = true,
  burst: Int = 10,
  allowance: Int = 2000,
  protected: [Int] = [],
) {
  at_site(`"optional": ["quicklook"], ` + "\"allowance\": \"{allowance}\"", () => {
    for number in 6..=16 { write_segment(number) }
    if has_reported { report(actor.name, position_text(actor.place)) }
    process = start_command("watch site")
    telescope = Telescope { last_full: 16, burst, period: burst / 10, habit: :touches_when_idle }
    _ = telescope.play(120, (second, written) => {
      if second == 10 {
        for number in protected { protect(number) }
      }

      actor.act(written)
      expect bytes_on_disk(30) <= allowance
    })

    stop(process)
    if not actor.gaps.is_empty() { return }
    if protected.is_empty() { expect order_for(actor.name) is none }

    // Its order may have come after its last turn.
    order = actor.order()
    pending = "{actor.name} {position_text(actor.place)} {order}:0\n"
    expect missed_data() == if 100 * order > actor.place { pending } else { "" }
  })
}

test "a reader that's catching up from far behind loses nothing, though it reports seldom"
    with scenarios {
  set_time_limit(120s)
  (report_period, seconds_since_report, has_reported) =
    each((1, 0, true), (20, 0, true), (20, 0, false), (20, 15, true), (25, 0, true))
  var actor = Actor { name: "quicklook", pace: 11, report_period, seconds_since_report }
  start_far_behind(edit actor, has_reported)
  expect actor.gaps == []
}

test "the allowance is kept while it waits to learn the speed of a reader that's stalled"
    with scenarios {
  set_time_limit(120s)
  var actor = Actor { name: "quicklook", pace: 0, place: each(100, 199) }
  start_far_behind(edit actor, burst: each(10, 100), allowance: each(2000, 2050))
  expect actor.gaps != []
}

type AnyPace = Int where 0 <= it <= 11

test "the allowance is kept whatever a reader's pace, though a run of segments is made immutable" (
  first: Few,
  count: Place,
  pace: AnyPace,
) with scenarios {
  set_time_limit(120s)
  var actor = Actor { name: "quicklook", pace }
  start_far_behind(edit actor, protected: List.filled_by(count, index => first + index))
}

// Starts a watcher when ten segments are there. The telescope adds a whole one every `period`
// seconds from `first` on. It plays for two minutes, and expects the allowance to be kept.
fn play_bursts(edit actor: Actor, period: Int, first: Int, allowance: Int, lead: Int = 60) {
  at_site(
    `"optional": ["quicklook"], ` + "\"allowance\": \"{allowance}\", \"lead\": {lead}",
    () => {
      for number in 6..=10 { write_segment(number) }
      actor.report()
      process = start_command("watch site")
      _ = Telescope { last_full: 10, burst: 100, period, first }.play(120, (_, written) => {
        expect bytes_on_disk(written / 100) <= allowance
        actor.act(written)
      })

      stop(process)
    },
  )
}

test "a reader that keeps pace isn't skipped because a run begins just before a burst"
    with scenarios {
  var actor = Actor { name: "quicklook", pace: 4 }
  play_bursts(edit actor, period: 25, first: 2, allowance: 1600)
  expect actor.gaps == []
}

type Period = Int where 4 <= it <= 50
type Phase = Int where 0 <= it <= 49

test "with four segments of room, a reader that keeps pace with any bursts loses nothing" (
  period: Period,
  phase: Phase,
  room: Room,
) with scenarios {
  set_time_limit(120s)
  var actor = Actor { name: "quicklook", pace: 100.ceil_div(period) }
  play_bursts(edit actor, period, first: 1 + phase % period, allowance: 1400 + room)
  expect actor.gaps == []
}

test "there's room for the next burst, though that's further off than the lead" with scenarios {
  var actor = Actor { name: "quicklook", pace: 0 }
  play_bursts(edit actor, period: 25, first: 10, allowance: 1350, lead: 10)
  expect actor.gaps != []
}

type Lead = Int where 4 <= it <= 60
type Pace = Int where 0 <= it <= 4

// Nothing can be known of the first burst, so there's room for that.
test "the allowance is kept, whatever the bursts, the lead and the reader's pace" (
  period: Period,
  lead: Lead,
  pace: Pace,
) with scenarios {
  set_time_limit(120s)
  var actor = Actor { name: "quicklook", pace }
  play_bursts(edit actor, period, first: period, allowance: each(1100, 1190, 1290), lead)
}

test "a way sends a reader further, in one order that keeps the segments' ends" with scenarios {
  (way, to) = each(("least", 2), ("250B", 5), ("200B", 4), ("1TB", 10), ("live", 10))
  with_ten_segments(settings_with([("quicklook", way)]), () => {
    process = start_watcher()
    stop(process)
    expect order_number("quicklook") == to and on_disk() == numbers(to, 10)
    expect missed_data() == "quicklook 1:40 {to}:0\n"
    expect process.stdout().count("told") == 1 and process.stderr() == ""
    [entry] = journal_entries() else panic("it should be one entry")
    expect entry.ends == numbers(1, to - 1).map(segment => Position { segment, offset: 100 })
  })
}

test "a way doesn't make a reader skip while there's room" with scenarios {
  with_ten_segments(settings_with([("quicklook", "live")], 1000), () => {
    stop(start_watcher())
    expect order_for("quicklook") is none and on_disk() == numbers(1, 10)
  })
}

test "readers that skip together get their own orders, and what others need stays" with scenarios {
  (place, to, oldest, gap) = each(("1:40", 4, 4, "pulsar 1:40 4:0\n"), ("3:0", 0, 3, ""))
  with_ten_segments(settings_with([("pulsar", "200B"), ("quicklook", "live")]), () => {
    report("imager", "6:0")
    report("pulsar", place)
    stop(start_watcher())
    expect order_number("pulsar") == to and order_number("quicklook") == 10
    expect on_disk() == numbers(oldest, 10) and missed_data() == "{gap}quicklook 1:40 10:0\n"
  })
}

test "going further stops short of a segment that's open, even one that's immutable"
    with scenarios {
  with_ten_segments(settings_with([("quicklook", each("live", "1TB"))]), () => {
    report("imager", "1:0")
    process = start_command("watch site")

    // It's opened before the watcher has found it to be finished, or afterward.
    wait(each(0s, 7s))
    main_host().run_function(() => {
      _file = io.open_to_write("site/segments/6.seg") catch e { panic("{e}") }
      if each(false, true) { protect(6) }
      report("imager", "10:0")
      wait(7s)
      stop(process)
    })

    expect order_number("quicklook") == 6 and on_disk() == numbers(6, 10)
  })
}

test "an immutable segment doesn't count toward a size" with scenarios {
  with_ten_segments(settings_with([("quicklook", "200B")]), () => {
    protect(3)
    stop(start_watcher())
    expect order_number("quicklook") == 5 and on_disk() == [3] + numbers(5, 10)
  })
}

test "a reader with no believed report skips the least, whatever its way" with scenarios {
  with_ten_segments(settings_with([("quicklook", "live")]), () => {
    // A position that's only remembered from the last run won't do.
    if each(false, true) {
      report("imager", "1:0")
      stop(start_watcher())
      report("imager", "10:0")
    }

    match each("missing", "1:40\n1:", "99:0\n99:0\n") {
      "missing" => remove_file("site/progress/quicklook")
      contents => write_file("site/progress/quicklook", contents)
    }

    stop(start_watcher())
    expect order_number("quicklook") == 2
  })
}

test "changing a way doesn't change an order, and runs correct a longer skip" with scenarios {
  with_ten_segments(settings_with([("quicklook", "250B")]), () => {
    stop(start_watcher())
    write_file("site/ahead.json", "\{{settings_with([("quicklook", each("least", "live"))])}}")

    // It had only been recorded.
    if each(false, true) { remove_file("site/state/orders/quicklook") }
    report("quicklook", "1-3:20")
    stop(start_watcher())
    expect order_number("quicklook") == 5 and missed_data() == "quicklook 3:20 5:0\n"
  })
}

type State = closed | empty | absent | immutable | reopened

// Plays one round in which the folder is `excess` segments too full, and returns pulsar's and
// quicklook's orders. Segments 1 to 9 are in these states, which the watcher has yet to find out.
fn orders_in_one_round(ways: [Text], places: [Few], states: [State], excess: Int) -> List<Int> {
  used = 100 + 100 * states.count(state => state is not :empty | :absent)
  settings =
    settings_with([("pulsar", ways[0]), ("quicklook", ways[1])], max(used - 100 * excess, 1))
  var orders = List<Int>()
  with_ten_segments(settings, () => {
    for index, state in states {
      if state is :empty { write_segment(index + 1, 0) }
      if state is :absent { remove_file(segment_path(index + 1)) }
    }

    write_segment(10)
    report("imager", "1:0")
    for index, reader in ["pulsar", "quicklook"] { report(reader, "{places[index]}:0") }
    process = start_watcher()
    main_host().run_function(() => {
      var open = List<io.File>()
      for index, state in states {
        if state is :immutable { protect(index + 1) }
        if state is :reopened {
          open.push(io.open_to_write("site/segments/{index + 1}.seg") catch e { panic("{e}") })
        }
      }

      report("imager", "10:0")
      wait(2s)
      stop(process)
    })

    orders = [order_number("pulsar"), order_number("quicklook")]
    expect journal_entries().size == orders.count(order => order > 0)
  })

  orders
}

// Tries each order in turn, and takes the first that the way is content with.
fn plain_order(way: DrawnWay, least: Int, states: [State]) -> Int {
  var order = least
  for next in least..=9 {
    room = 100 * states[least - 1..order - 1].count(state => state is :closed)
    if way is :least or (way is :further(bytes) and room >= bytes) { break }
    if states[next - 1] is :reopened { break }
    if states[next - 1] is not :absent { order = next + 1 }
  }

  order
}

test "whatever the ways, the same readers skip, and each goes on by its own way alone" (
  ways: [DrawnWay; 2],
  places: [Few; 2],
  odd_segments: [(Place, State); 4],
  excess: Few,
) with scenarios {
  set_time_limit(120s)
  var states = [State.closed; 9]
  for (place, state) in odd_segments { states[place] = state }
  least = orders_in_one_round(["least", "least"], places, states, excess)
  orders = orders_in_one_round(ways.map(way => way.setting()), places, states, excess)
  for index, way in ways {
    expect orders[index]
      == if least[index] == 0 { 0 } else { plain_order(way, least[index], states) }
  }
}

// README.md promises about 1,000 × 0.6 / 0.4 bytes, or 15 segments. The least skip adds a little.
test "a size gives a reader at 0.6 of the telescope's speed long stretches" with scenarios {
  set_time_limit(120s)
  times = `"lead": 8, "window": 5, "settle": 1`
  at_site("{settings_with([("quicklook", "1000B")], 2500)}, {times}", () => {
    var actors = [Actor { name: "imager", pace: 70 }, Actor { name: "quicklook", pace: 30 }]
    process = start_command("watch site")
    _ = Telescope { burst: 50, habit: :makes_next_early }.play(240, (_, written) => {
      for edit actor in actors { actor.act(written) }
      expect read_file(segment_path(written / 100 - 25)) is none  // The allowance is kept.
    })

    stop(process)
    expect missed_data() == actors[1].missed_lines()
    counts = run_command("stretches site").stdout.words().filter_map(word => word.to_int())
    expect counts.size >= 2 and counts.all(whole => 14 <= whole <= 17)
  })
}

test "the other commands accept clear_after, and clear nothing" with scenarios {
  at_site("{roomy}, \"clear_after\": {each("3600", "0.5")}", () => {
    lines = [skip_line("quicklook", "2:40", 4), skip_line("quicklook", "6:10", 7)]
    write_record(lines)
    write_file("site/segments/1.seg.part", "abc")
    write_file("site/segments/7.seg", "abcdef")
    wait(2h)
    expect run_command("missed site")
      == CommandResult { stdout: "quicklook 2:40 4:0\nquicklook 6:10 7:0\n" }
    expect run_command("stretches site") == CommandResult { stdout: "quicklook 4:0 6:10 2\n" }
    expect run_command("status site").exit_code == 1
    expect read_file("site/segments/1.seg.part") == "abc"
  })
}

const clearing = `"allowance": "1MB", "clear_after": 3600`
const clearing_when_full = `"allowance": "300B", "clear_after": 3600`

// A site with segments 4 to 6, a required reader at 6:0, and the optional reader quicklook at 4:40.
fn at_crashed_site(settings: Str, scene: fn()) {
  at_site("{settings}, " + `"required": ["imager"], "optional": ["quicklook"]`, () => {
    for number in 1..=3 { remove_file(segment_path(number)) }
    write_segment(6)
    report("imager", "6:0")
    report("quicklook", "4:40")
    scene()
  })
}

fn set_age(name: Str, age: Duration) {
  main_host().run_function(() => {
    time = FileTime.of(Clock.now() - age)
    file_details.set_times("site/segments/{name}", time, time) catch e { panic("{e}") }
  })
}

fn leave(name: Str, age: Duration = 2h) {
  write_file("site/segments/{name}", List.filled(100, u8('x')))
  set_age(name, age)
}

fn is_there(name: Str) -> Bool {
  main_host().run_function(() => {
    (io.stat_no_follow("site/segments/{name}") catch e { panic("{e}") }) is not none
  })
}

const cleared_three = "cleared 3.seg.part, 100 B\n"

test "an old .part file is cleared, and a younger one once it's old enough" with scenarios {
  at_crashed_site(clearing, () => {
    leave("3.seg.part")
    leave("2.seg.part", 10m)
    leave("5.seg.part", 1h - 20s)
    leave("1.seg.part", -2h)
    process = start_watcher()
    wait(12s)
    expect process.stdout() == cleared_three and not is_there("3.seg.part")
    expect latest_status().used_bytes == 600

    wait(3s)
    stop(process)
    expect process.stdout() == "{cleared_three}cleared 5.seg.part, 100 B\n"
    expect is_there("1.seg.part") and is_there("2.seg.part") and on_disk() == [4, 5, 6]
    expect process.stderr() == "" and missed_data() == ""
    expect read_file(record_path) is none
  })
}

test "without clear_after, .part files stay and count toward the allowance" with scenarios {
  is_full = each(false, true)
  at_crashed_site("\"allowance\": \"{if is_full { "300B" } else { "1MB" }}\"", () => {
    leave("3.seg.part")
    if not is_full { leave("2.seg.part", 10m) }
    stop(start_watcher())
    expect is_there("3.seg.part")
    expect if is_full { order_for("quicklook") == "5\n" } else { is_there("2.seg.part") }
  })
}

test "other names, links and folders aren't cleared" with scenarios {
  at_crashed_site("{clearing}, \"trust_settle\": {each(false, true)}", () => {
    files = ["notes.part", "3.part", "3.seg.tmp", ".seg.part", "3.seg.part.part", "3.seg.PART"]
    for name in files { leave(name) }
    link("notes.part", "site/segments/1.seg.part")
    make_folder("site/segments/2.seg.part")
    for name in ["1.seg.part", "2.seg.part"] { set_age(name, 2h) }
    process = start_watcher()
    stop(process)
    expect files.all(name => is_there(name)) and is_there("1.seg.part") and is_there("2.seg.part")
    expect process.stdout() == "" and process.stderr() == ""
  })
}

test "a leftover's name goes by the prefix and the suffix" with scenarios {
  suffix = each(".dat", ".part", "")
  at_crashed_site("{clearing}, \"prefix\": \"obs_\", \"suffix\": \"{suffix}\"", () => {
    for number in 4..=6 {
      remove_file(segment_path(number))
      leave("obs_00{number}{suffix}")
    }

    for name in ["obs_003{suffix}.part", "3.seg.part"] { leave(name) }
    process = start_watcher()
    stop(process)
    expect process.stdout() == "cleared obs_003{suffix}.part, 100 B\n"
    expect not is_there("obs_003{suffix}.part") and is_there("3.seg.part")
    expect numbers(4, 6).all(number => is_there("obs_00{number}{suffix}"))
  })
}

test "a leftover's space is freed before anyone is told to skip" with scenarios {
  at_crashed_site("{clearing_when_full}, \"settle\": {each(0, 1, 5)}", () => {
    leave("3.seg.part")
    process = start_watcher()
    expect process.stdout() == cleared_three

    // One that turns up later is no different.
    leave("1.seg.part")
    wait(10s)
    stop(process)
    expect process.stdout() == "{cleared_three}cleared 1.seg.part, 100 B\n"
    expect order_for("quicklook") is none and on_disk() == [4, 5, 6]
  })
}

test "a leftover that can't be deleted stays, and doesn't put off a skip" with scenarios {
  at_crashed_site(clearing_when_full, () => {
    for name in ["2.seg.part", "3.seg.part"] { leave(name) }
    set_mode("site/segments/2.seg.part", immutable_mode)
    process = start_watcher()
    expect process.stdout()
      == "{cleared_three}told quicklook to skip to segment 5\ndeleted 1 segment, 100 B\n"
    expect is_there("2.seg.part")
      and order_for("quicklook") == "5\n"
      and missed_data() == "quicklook 4:40 5:0\n"

    wait(10s)
    set_mode("site/segments/2.seg.part", 0o444)
    wait(2s)
    stop(process)
    expect not is_there("2.seg.part")
    expect process.stderr().lines().size == 1 and process.stderr().contains("2.seg.part")
  })
}

test "an old .part file stays while the telescope has it open" with scenarios {
  at_crashed_site("{clearing}, \"trust_settle\": {each(false, true)}", () => {
    leave("7.seg.part")
    main_host().run_function(() => {
      file = io.open_to_write("site/segments/7.seg.part") catch e { panic("{e}") }
      process = start_watcher()
      wait(10s)
      expect read_file("site/segments/7.seg.part") is not none
      file.close() catch e { panic("{e}") }
      wait(2s)
      stop(process)
      expect process.stdout() == "cleared 7.seg.part, 100 B\n"
      expect process.stderr() == "warning: 7.seg.part is kept, since it's still open for writing\n"
    })
  })
}

test "a .part file that keeps changing stays, however old it looks" with scenarios {
  at_crashed_site(`"allowance": "1MB", "clear_after": 0.5`, () => {
    process = start_watcher()
    later_age = each(0s, 2h)  // as when the clock has been put forward
    for index in 0..10 {
      leave("7.seg.part", if index == 0 { 0s } else { later_age })
      wait(3s)
      expect is_there("7.seg.part")
    }

    wait(4s)
    stop(process)
    expect process.stdout() == "cleared 7.seg.part, 100 B\n"
  })
}

test "a leftover that Linux can't tell about only goes with trust_settle" with scenarios {
  is_trusted = each(false, true)
  at_crashed_site("{clearing}, \"trust_settle\": {is_trusted}", () => {
    for number in 4..=6 { set_owner(number, watcher_user) }
    leave("3.seg")
    set_owner(3, other_user)
    move("site/segments/3.seg", "site/segments/3.seg.part")
    process = start_watcher()
    stop(process)
    expect is_there("3.seg.part") == not is_trusted
    expect process.stderr().count("trust_settle") == if is_trusted { 0 } else { 1 }
  })
}

test "clearing a leftover doesn't hide what the telescope writes" with scenarios {
  sim.set_max_delay(0ms)  // so that the window is exactly 30 rounds
  at_crashed_site("{clearing}, \"window\": 30", () => {
    leave("3.seg.part", 1h - 10s)
    process = start_watcher()
    for second in 1..=25 {
      if second == 15 { leave("2.seg.part") }
      write_file("site/segments/7.seg.part", List.filled(10 * second, u8('x')))
      wait(1s)
    }

    wait(1s)
    stop(process)
    expect process.stdout().count("cleared") == 2
    expect (latest_status().bytes_per_second * 30.0).round() == 250.0
  })
}

test "a .part file that's taken up again in the middle of a round isn't cleared" with scenarios {
  at_crashed_site("{clearing}, \"settle\": 0", () => {
    for name in ["2.seg.part", "3.seg.part"] { leave(name) }
    process = start_command("watch site")

    // The watcher has listed both files by the time that it deletes the first.
    var was_caught = false
    for _ in 0..1000 {
      wait(1ms)
      if read_file("site/segments/2.seg.part") is none {
        was_caught = read_file("site/segments/3.seg.part") is not none
        break
      }
    }

    expect was_caught
    write_file("site/segments/3.seg.part", "new data")
    wait(10s)
    stop(process)
    expect read_file("site/segments/3.seg.part") == "new data"
    expect process.stdout() == "cleared 2.seg.part, 100 B\n"
  })
}

test "wherever a signal stops it, nobody skips for a leftover that it didn't get to"
    with scenarios {
  at_crashed_site("{clearing_when_full}, \"settle\": 0", () => {
    names = ["1.seg.part", "2.seg.part", "3.seg.part"]
    for name in names { leave(name) }
    process = start_command("watch site")
    wait(4ms * each(0..40))
    process.signal(:term)
    _ = process.wait_for_exit(5s)
    expect process.stdout()
      == names.filter(name => not is_there(name)).map(name => "cleared {name}, 100 B\n").join("")
    expect order_for("quicklook") is none and missed_data() == ""
  })
}

test "whatever fails, only leftovers are cleared, and the next run clears the rest" with scenarios {
  set_time_limit(120s)
  at_crashed_site("{clearing}, \"settle\": 0", () => {
    for name in ["1.seg.part", "3.seg.part", "notes.part"] { leave(name) }
    leave("2.seg.part", 10m)

    // Otherwise a power cut would undo their ages.
    main_host().run_function(() => io.sync_tree("site/segments") catch e { panic("{e}") })
    simulate(() => {
      process = start_command("watch site")
      wait(1500ms)
      process.signal(:kill)
    })

    stop(start_watcher())
    expect not is_there("1.seg.part") and not is_there("3.seg.part")
    expect is_there("2.seg.part") and is_there("notes.part") and on_disk() == [4, 5, 6]
    expect missed_data() == ""
  })
}

test "going further stops short of strays that are numbered far higher" with scenarios {
  (stray, to) = each((998, 11), (110, 111), (111, 11))
  with_ten_segments(settings_with([("quicklook", each("live", "8GB"))]), () => {
    wait(1s)
    for number in stray..=stray + 1 { write_segment(number, 1) }
    stop(start_watcher())
    expect order_number("quicklook") == to and missed_data() == "quicklook 1:40 {to}:0\n"
  })
}
