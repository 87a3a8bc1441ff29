// Every skip is on record, though the state folder goes away or has been damaged.
import io
import sim
import server/scenarios { main_host, remove_file, run_command, start_command, wait, write_file }
import ./helpers/machine { make_folder, move }
import ./helpers/record { cut_short, missed_data, missed_segments, record_path, skip_line }
import ./helpers/segment_files { numbers, on_disk, segment_path, write_segment }
import ./helpers/sites {
  at_site, link_state_to_nothing, order_number, place_readers, report, settings_with, start_watcher,
  stop, tight,
}

// There are six segments, which just fit. The required reader is at the last, and quicklook is at
// 1:40.
fn at_brimming_site(more_settings: Str, scene: fn()) {
  at_site("{settings_with([("quicklook", "least")], 600)}, {more_settings}", () => {
    write_segment(6)
    report("imager", "6:0")
    report("quicklook", "1:40")
    scene()
  })
}

// Puts an empty folder in the place of state/, as when its disk is detached.
fn detach_state() {
  move("site/state", "site/disk")
  make_folder("site/state")
}

fn attach_state() {
  move("site/state", "site/hidden")
  move("site/disk", "site/state")
}

test "a skip that's due while the state disk is away is on record once it's back" with scenarios {
  at_brimming_site(`"interval": 0.05, "settle": 0.2`, () => {
    process = start_command("watch site")
    wait(1s)
    detach_state()
    for number in 7..=8 { write_segment(number) }
    wait(1s)
    expect on_disk() == numbers(1, 8)

    attach_state()
    wait(1s)
    stop(process)
    expect order_number("quicklook") >= 3
      and missed_data() == "quicklook 1:40 {order_number("quicklook")}:0\n"
  })
}

type Outage =
  | detached
  | detached_and_rival_tries  // which leaves an orders/ in the empty folder
  | emptied                   // It's the same folder throughout.
  | comes_back_as_copy
  | away_from_the_start

fn move_state_files(from: Path, to: Path) {
  main_host().run_function(() => {
    {
      io.make_folders(to)
      for name in io.list_names(from) { io.rename("{from}/{name}", "{to}/{name}") }
    } catch e {
      panic("{e}")
    }
  })
}

// What's deleted is what quicklook was told to skip, and all of that is on record.
fn expect_skips_on_record() {
  order = order_number("quicklook")
  expect on_disk()[0] <= max(order, 1)
  if order > 0 {
    expect numbers(1, order - 1).all(number => missed_segments("quicklook").has(number))
  }
}

test "however the state folder goes and comes back, every skip is on record there" with scenarios {
  set_time_limit(120s)
  outage = each(Outage.all)
  at_brimming_site(`"settle": 0, "lead": 3.1`, () => {
    if each(false, true) {
      write_segment(7)
      stop(start_watcher())
    } else {
      make_folder("site/state/orders")
      write_file(record_path, "")
    }

    if outage is :away_from_the_start { detach_state() }
    process = start_watcher()
    match outage {
      :away_from_the_start => {}
      :emptied => move_state_files("site/state", "site/disk")
      else => detach_state()
    }

    if outage is :detached_and_rival_tries { expect run_command("watch site").exit_code == 1 }
    before = on_disk()[0]
    for number in 7..=8 { write_segment(number) }
    wait(3s)
    if outage is not :away_from_the_start { expect on_disk()[0] == before }
    if outage is :emptied | :comes_back_as_copy {
      if outage is :comes_back_as_copy { move("site/state", "site/hidden") }
      move_state_files("site/disk", "site/state")
    } else {
      attach_state()
    }

    wait(3s)
    expect_skips_on_record()
    expect on_disk().size <= 6 and run_command("watch site").stderr.contains("on this site")

    // Corrections reach the record too.
    report("quicklook", "1-1:70 {order_number("quicklook")}:0")
    wait(2s)
    stop(process)
    expect missed_data() == "quicklook 1:70 {order_number("quicklook")}:0\n"
  })
}

test "wherever in a round the state disk goes, every skip is on record" with scenarios {
  set_time_limit(120s)
  sim.set_max_delay(0ms)
  at_brimming_site(`"settle": 0`, () => {
    process = start_command("watch site")
    wait(1500ms)
    write_segment(7)
    (_, went) = sim.pause_at_file_operation(each(1..=100), 1m, () => wait(3s), _ => detach_state())
    expect went is not none
    attach_state()
    wait(each(0s, 2s))
    process.signal(:kill)
    expect_skips_on_record()
  })
}

test "a record that's out of reach is never taken for an empty one" with scenarios {
  at_site(tight, () => {
    place_readers("5:0", "5:0", "1:0")
    process = start_watcher()
    move("site/state", "site/away")
    match each("link", "file", "nothing") {
      "link" => link_state_to_nothing()
      "file" => write_file("site/state", "")
      else => {}
    }

    // For a while the watcher tries to record a skip. It has to find its record again afterward.
    write_segment(6)
    wait(5s)
    remove_file(segment_path(6))
    wait(70s)
    main_host().run_function(() => io.remove("site/state") catch e { panic("{e}") })
    move("site/away", "site/state")
    report("quicklook", "1:50 3:0")
    wait(5s)
    stop(process)
    expect missed_data() == "quicklook 1:50 3:0\n"
  })
}

test "a skip that follows a line that a crash cut short gets a line of its own" with scenarios {
  at_brimming_site(`"settle": 0`, () => {
    write_file(record_path, cut_short(skip_line("quicklook", "1:0", 5)))
    write_segment(7)
    stop(start_watcher())
    expect missed_data() == "quicklook 1:40 2:0\n"
  })
}
