// Clearing away leftover .part files.
import file_details
import io
import sim
import system { FileTime }
import server/scenarios {
  CommandResult, main_host, read_file, remove_file, run_command, start_command, wait, write_file,
}
import ./helpers/chattr { immutable_mode }
import ./helpers/machine { link, make_folder, move, set_mode }
import ./helpers/record { missed_data, record_path, skip_line, write_record }
import ./helpers/segment_files {
  numbers, on_disk, other_user, segment_path, set_owner, watcher_user, write_segment,
}
import ./helpers/sites { at_site, latest_status, order_for, report, roomy, start_watcher, stop }

const clearing = `"allowance": "1MB", "clear_after": 3600`
const clearing_when_full = `"allowance": "300B", "clear_after": 3600`

// A site with segments 4 to 6, a required reader at 6:0, and the optional reader quicklook at 4:40.
fn at_crashed_site(settings: Str, scene: fn()) {
  at_site("{settings}, " + `"required": ["imager"], "optional": ["quicklook"]`, () => {
    for number in 1..=3 { remove_file(segment_path(number)) }
    write_segment(6)
    report("imager", "6:0")
    report("quicklook", "4:40")
    scene()
  })
}

fn set_age(name: Str, age: Duration) {
  main_host().run_function(() => {
    time = FileTime.of(Clock.now() - age)
    file_details.set_times("site/segments/{name}", time, time) catch e { panic("{e}") }
  })
}

fn leave(name: Str, age: Duration = 2h) {
  write_file("site/segments/{name}", List.filled(100, u8('x')))
  set_age(name, age)
}

fn is_there(name: Str) -> Bool {
  main_host().run_function(() => {
    (io.stat_no_follow("site/segments/{name}") catch e { panic("{e}") }) is not none
  })
}

const cleared_three = "cleared 3.seg.part, 100 B\n"

test "an old .part file is cleared, and a younger one once it's old enough" with scenarios {
  at_crashed_site(clearing, () => {
    leave("3.seg.part")
    leave("2.seg.part", 10m)
    leave("5.seg.part", 1h - 20s)
    leave("1.seg.part", -2h)
    process = start_watcher()
    wait(12s)
    expect process.stdout() == cleared_three and not is_there("3.seg.part")
    expect latest_status().used_bytes == 600

    wait(3s)
    stop(process)
    expect process.stdout() == "{cleared_three}cleared 5.seg.part, 100 B\n"
    expect is_there("1.seg.part") and is_there("2.seg.part") and on_disk() == [4, 5, 6]
    expect process.stderr() == "" and missed_data() == ""
    expect read_file(record_path) is none
  })
}

test "without clear_after, .part files stay and count toward the allowance" with scenarios {
  is_full = each(false, true)
  at_crashed_site("\"allowance\": \"{if is_full { "300B" } else { "1MB" }}\"", () => {
    leave("3.seg.part")
    if not is_full { leave("2.seg.part", 10m) }
    stop(start_watcher())
    expect is_there("3.seg.part")
    expect if is_full { order_for("quicklook") == "5\n" } else { is_there("2.seg.part") }
  })
}

test "other names, links and folders aren't cleared" with scenarios {
  at_crashed_site("{clearing}, \"trust_settle\": {each(false, true)}", () => {
    files = ["notes.part", "3.part", "3.seg.tmp", ".seg.part", "3.seg.part.part", "3.seg.PART"]
    for name in files { leave(name) }
    link("notes.part", "site/segments/1.seg.part")
    make_folder("site/segments/2.seg.part")
    for name in ["1.seg.part", "2.seg.part"] { set_age(name, 2h) }
    process = start_watcher()
    stop(process)
    expect files.all(name => is_there(name)) and is_there("1.seg.part") and is_there("2.seg.part")
    expect process.stdout() == "" and process.stderr() == ""
  })
}

test "a leftover's name goes by the prefix and the suffix" with scenarios {
  suffix = each(".dat", ".part", "")
  at_crashed_site("{clearing}, \"prefix\": \"obs_\", \"suffix\": \"{suffix}\"", () => {
    for number in 4..=6 {
      remove_file(segment_path(number))
      leave("obs_00{number}{suffix}")
    }

    for name in ["obs_003{suffix}.part", "3.seg.part"] { leave(name) }
    process = start_watcher()
    stop(process)
    expect process.stdout() == "cleared obs_003{suffix}.part, 100 B\n"
    expect not is_there("obs_003{suffix}.part") and is_there("3.seg.part")
    expect numbers(4, 6).all(number => is_there("obs_00{number}{suffix}"))
  })
}

test "a leftover's space is freed before anyone is told to skip" with scenarios {
  at_crashed_site("{clearing_when_full}, \"settle\": {each(0, 1, 5)}", () => {
    leave("3.seg.part")
    process = start_watcher()
    expect process.stdout() == cleared_three

    // One that turns up later is no different.
    leave("1.seg.part")
    wait(10s)
    stop(process)
    expect process.stdout() == "{cleared_three}cleared 1.seg.part, 100 B\n"
    expect order_for("quicklook") is none and on_disk() == [4, 5, 6]
  })
}

test "a leftover that can't be deleted stays, and doesn't put off a skip" with scenarios {
  at_crashed_site(clearing_when_full, () => {
    for name in ["2.seg.part", "3.seg.part"] { leave(name) }
    set_mode("site/segments/2.seg.part", immutable_mode)
    process = start_watcher()
    expect process.stdout()
      == "{cleared_three}told quicklook to skip to segment 5\ndeleted 1 segment, 100 B\n"
    expect is_there("2.seg.part")
      and order_for("quicklook") == "5\n"
      and missed_data() == "quicklook 4:40 5:0\n"

    wait(10s)
    set_mode("site/segments/2.seg.part", 0o444)
    wait(2s)
    stop(process)
    expect not is_there("2.seg.part")
    expect process.stderr().lines().size == 1 and process.stderr().contains("2.seg.part")
  })
}

test "an old .part file stays while the telescope has it open" with scenarios {
  at_crashed_site("{clearing}, \"trust_settle\": {each(false, true)}", () => {
    leave("7.seg.part")
    main_host().run_function(() => {
      file = io.open_to_write("site/segments/7.seg.part") catch e { panic("{e}") }
      process = start_watcher()
      wait(10s)
      expect read_file("site/segments/7.seg.part") is not none
      file.close() catch e { panic("{e}") }
      wait(2s)
      stop(process)
      expect process.stdout() == "cleared 7.seg.part, 100 B\n"
      expect process.stderr() == "warning: 7.seg.part is kept, since it's still open for writing\n"
    })
  })
}

test "a .part file that keeps changing stays, however old it looks" with scenarios {
  at_crashed_site(`"allowance": "1MB", "clear_after": 0.5`, () => {
    process = start_watcher()
    later_age = each(0s, 2h)  // as when the clock has been put forward
    for index in 0..10 {
      leave("7.seg.part", if index == 0 { 0s } else { later_age })
      wait(3s)
      expect is_there("7.seg.part")
    }

    wait(4s)
    stop(process)
    expect process.stdout() == "cleared 7.seg.part, 100 B\n"
  })
}

test "a leftover that Linux can't tell about only goes with trust_settle" with scenarios {
  is_trusted = each(false, true)
  at_crashed_site("{clearing}, \"trust_settle\": {is_trusted}", () => {
    for number in 4..=6 { set_owner(number, watcher_user) }
    leave("3.seg")
    set_owner(3, other_user)
    move("site/segments/3.seg", "site/segments/3.seg.part")
    process = start_watcher()
    stop(process)
    expect is_there("3.seg.part") == not is_trusted
    expect process.stderr().count("trust_settle") == if is_trusted { 0 } else { 1 }
  })
}

test "clearing a leftover doesn't hide what the telescope writes" with scenarios {
  sim.set_max_delay(0ms)  // so that the window is exactly 30 rounds
  at_crashed_site("{clearing}, \"window\": 30", () => {
    leave("3.seg.part", 1h - 10s)
    process = start_watcher()
    for second in 1..=25 {
      if second == 15 { leave("2.seg.part") }
      write_file("site/segments/7.seg.part", List.filled(10 * second, u8('x')))
      wait(1s)
    }

    wait(1s)
    stop(process)
    expect process.stdout().count("cleared") == 2
    expect (latest_status().bytes_per_second * 30.0).round() == 250.0
  })
}

test "a .part file that's taken up again in the middle of a round isn't cleared" with scenarios {
  at_crashed_site("{clearing}, \"settle\": 0", () => {
    for name in ["2.seg.part", "3.seg.part"] { leave(name) }
    process = start_command("watch site")

    // The watcher has listed both files by the time that it deletes the first.
    var was_caught = false
    for _ in 0..1000 {
      wait(1ms)
      if read_file("site/segments/2.seg.part") is none {
        was_caught = read_file("site/segments/3.seg.part") is not none
        break
      }
    }

    expect was_caught
    write_file("site/segments/3.seg.part", "new data")
    wait(10s)
    stop(process)
    expect read_file("site/segments/3.seg.part") == "new data"
    expect process.stdout() == "cleared 2.seg.part, 100 B\n"
  })
}

test "wherever a signal stops it, nobody skips for a leftover that it didn't get to"
    with scenarios {
  at_crashed_site("{clearing_when_full}, \"settle\": 0", () => {
    names = ["1.seg.part", "2.seg.part", "3.seg.part"]
    for name in names { leave(name) }
    process = start_command("watch site")
    wait(4ms * each(0..40))
    process.signal(:term)
    _ = process.wait_for_exit(5s)
    expect process.stdout()
      == names.filter(name => not is_there(name)).map(name => "cleared {name}, 100 B\n").join("")
    expect order_for("quicklook") is none and missed_data() == ""
  })
}

test "whatever fails, only leftovers are cleared, and the next run clears the rest" with scenarios {
  set_time_limit(120s)
  at_crashed_site("{clearing}, \"settle\": 0", () => {
    for name in ["1.seg.part", "3.seg.part", "notes.part"] { leave(name) }
    leave("2.seg.part", 10m)

    // Otherwise a power cut would undo their ages.
    main_host().run_function(() => io.sync_tree("site/segments") catch e { panic("{e}") })
    simulate(() => {
      process = start_command("watch site")
      wait(1500ms)
      process.signal(:kill)
    })

    stop(start_watcher())
    expect not is_there("1.seg.part") and not is_there("3.seg.part")
    expect is_there("2.seg.part") and is_there("notes.part") and on_disk() == [4, 5, 6]
    expect missed_data() == ""
  })
}

test "the other commands accept clear_after, and clear nothing" with scenarios {
  at_site("{roomy}, \"clear_after\": {each("3600", "0.5")}", () => {
    lines = [skip_line("quicklook", "2:40", 4), skip_line("quicklook", "6:10", 7)]
    write_record(lines)
    write_file("site/segments/1.seg.part", "abc")
    write_file("site/segments/7.seg", "abcdef")
    wait(2h)
    expect run_command("missed site")
      == CommandResult { stdout: "quicklook 2:40 4:0\nquicklook 6:10 7:0\n" }
    expect run_command("stretches site") == CommandResult { stdout: "quicklook 4:0 6:10 2\n" }
    expect run_command("status site").exit_code == 1
    expect read_file("site/segments/1.seg.part") == "abc"
  })
}
