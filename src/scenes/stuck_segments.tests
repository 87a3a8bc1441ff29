// Skips go past segments that can't be freed, and stop if they keep freeing nothing.
import io
import server/scenarios { main_host, remove_file, start_command, wait, write_file }
import ./helpers/drawn { Few, Place }
import ./helpers/machine { move, remove_tree, set_mode }
import ./helpers/record { missed_data }
import ./helpers/segment_files {
  on_disk, other_user, protect, segment_path, set_owner, watcher_user, write_segment,
}
import ./helpers/sites {
  at_site, order_for, place_readers, report, roomy, start_watcher, stop, tight,
}

test "nobody skips to free a segment that has been opened again" with scenarios {
  at_site(tight, () => {
    place_readers("1:0", "5:0", "1:0")
    process = start_watcher()
    main_host().run_function(() => {
      _file = io.open_to_write("site/segments/2.seg") catch e { panic("{e}") }
      report("imager", "3:0")
      wait(5s)
      stop(process)
    })

    expect on_disk() == [2, 3, 4, 5] and missed_data() == "quicklook 1:0 2:0\n"
  })
}

// There are nine segments, of which `excess` have to go, and an optional reader that's dead. `keep`
// puts those in `kept` beyond the watcher, either before it starts or once it has found them to be
// finished. The reader has to skip just far enough to free others, at once. Returns the warnings.
fn check_working_around(kept: [Int], excess: Int, keep: fn(Int)) -> Text {
  var warnings = ""
  at_site(roomy.replace("1MB", "{900 - 100 * excess}"), () => {
    for number in 6..=9 { write_segment(number) }
    for number in 1..=9 { set_owner(number, watcher_user) }
    for reader in ["imager", "quicklook"] { report(reader, "1:0") }
    process = start_command("watch site")
    wait(each(0s, 7s))
    for number in kept { keep(number) }
    wait(7s)
    report("imager", "9:0")
    wait(1500ms)
    stop(process)

    all = List.filled_by(9, index => index + 1)
    others = all[..8].filter(number => not kept.has(number))
    freed = others.first_items(excess)
    expect on_disk() == all.filter(number => not freed.has(number))
    expect missed_data()
      == if freed.last() is some(last) { "quicklook 1:0 {last + 1}:0\n" } else { "" }
    warnings = process.stderr()
  })

  warnings
}

test "whichever segments Linux can't tell about, they stay, and nobody skips to free them" (
  places: [Place],
  excess: Place,
) with scenarios {
  set_time_limit(120s)
  kept = places.map(place => Int(place))
  warnings = check_working_around(kept, excess, number => set_owner(number, other_user))
  expect warnings.count("trust_settle") <= 1
  if kept.any(number => number <= excess) { expect warnings.contains("trust_settle") }
}

test "with trust_settle, a reader skips to free another user's segments" with scenarios {
  at_site("{tight}, \"trust_settle\": true", () => {
    for number in 1..=5 { set_owner(number, other_user) }
    place_readers("5:0", "5:0", "1:0")
    process = start_watcher()
    stop(process)
    expect on_disk() == [3, 4, 5]
      and missed_data() == "quicklook 1:0 3:0\n"
      and process.stderr() == ""
  })
}

test "whichever segments are immutable, a reader skips just far enough to free others" (
  places: [Place],
  in_a_row: Few,
  excess: Place,
) with scenarios {
  set_time_limit(120s)
  kept = List.filled_by(in_a_row, index => index + 1) + places.map(place => Int(place))
  warnings = check_working_around(kept, excess, protect)
  expect warnings.count("immutable") == 1 and not warnings.contains("freed nothing")
}

test "an immutable segment goes once it's merely read-only" with scenarios {
  at_site(tight, () => {
    place_readers("5:0", "5:0", each("1:100", "2:0"))
    protect(1)
    for number in 2..=3 { set_mode("site/segments/{number}.seg", 0o444) }
    process = start_watcher()
    expect on_disk() == [1, 4, 5] and missed_data() == "quicklook 2:0 4:0\n"

    set_mode("site/segments/1.seg", 0o444)
    wait(2s)
    stop(process)
    expect on_disk() == [4, 5]
    expect process.stderr()
      == "warning: immutable segments, such as 1.seg, are kept and worked around\n"
  })
}

test "skips whose segments are made immutable afterward don't stop the skipping" with scenarios {
  at_site(`"allowance": "400", "optional": ["quicklook"]`, () => {
    remove_file(segment_path(5))
    report("quicklook", "1:0")
    write_file("old.txt", "x")
    write_segment(4)
    process = start_watcher()
    for number in 1..=2 {
      // An old file overfills the folder. The skip is recorded, but can't be sent just yet.
      remove_file("site/state/orders/quicklook")
      write_file("site/state/orders/quicklook/in-the-way", "")
      move("old.txt", "site/segments/old.txt")
      wait(2s)
      expect missed_data() == "quicklook 1:0 {number + 1}:0\n"

      protect(number)
      move("site/segments/old.txt", "old.txt")
      remove_tree("site/state/orders/quicklook")
      wait(2s)
    }

    move("old.txt", "site/segments/old.txt")
    wait(2s)
    stop(process)
    expect on_disk() == [1, 2, 4]
  })
}

test "nobody skips if the watcher may not delete segments" with scenarios {
  at_site(tight, () => {
    place_readers("5:0", "5:0", "2:0")
    set_mode("site/segments", 0o555)
    process = start_watcher()
    wait(5s)  // Long enough for it to stop hoping that the error will pass.
    stop(process)
    expect on_disk() == [1, 2, 3, 4, 5] and missed_data() == ""
    expect process.stderr().count("can't delete") == 1
    expect process.stderr().contains("may not delete segments")
  })
}

// Plays a scene in which the first `count` deletions are refused, though the folder is writable.
// That's how it is with another user's files in a sticky folder.
fn with_refused_deletions(count: Size, scene: fn()) {
  faults = List.filled_by(count, index => "error(Fs.remove, {index + 1}, failed(denied))")
  simulate(replay: faults.join(", "), scene)
}

test "readers aren't skipped on and on while nothing can be deleted" with scenarios {
  at_site(`"allowance": "1900", "optional": ["quicklook"]`, () => {
    for number in 6..=20 { write_segment(number) }
    report("quicklook", "1:0")
    with_refused_deletions(60, () => {
      process = start_watcher()
      wait(10s)
      expect on_disk().size == 20
      expect order_for("quicklook") == "3\n"
      expect process.stderr().count("the last skips freed nothing") == 1

      // Once deleting works again, so does skipping.
      wait(30s)
      for number in 21..=22 { write_segment(number) }
      wait(2s)
      stop(process)
      expect on_disk(22).size <= 19
    })
  })
}

type Refusals = Int where 1 <= it <= 60

test "however long deleting fails, at most two skips in a row free nothing" (
  refusals: Refusals,
  excess: Few,
  write_period: Few,
) with scenarios {
  set_time_limit(120s)
  at_site("\"allowance\": \"{2000 - 100 * excess}\", \"optional\": [\"quicklook\"]", () => {
    for number in 6..=20 { write_segment(number) }
    report("quicklook", "1:0")
    with_refused_deletions(refusals, () => {
      process = start_watcher()
      for number in 21..=20 + 60 / write_period {
        write_segment(number)
        wait(1s * write_period)
      }

      stop(process)
      for stretch in process.stdout().split_text("deleted") { expect stretch.count("told") <= 2 }
      expect on_disk(80).size <= 20 - excess
    })
  })
}
