// Who is told to skip, what an order releases, and the warning that skipping can't help.
import sim
import server/scenarios { remove_file, start_command, wait, write_file }
import ./helpers/machine { make_folder, move, remove_tree }
import ./helpers/record { journal_line, missed_data, write_record }
import ./helpers/segment_files { on_disk, segment_path, write_segment }
import ./helpers/sites {
  at_site, order_for, order_number, place_readers, report, settings_with, start_watcher, stop,
  tight, with_ten_segments,
}

test "optional readers are told to skip, the least important first" with scenarios {
  at_site(tight, () => {
    place_readers("4:0", "2:30", "1:70")
    process = start_watcher()
    stop(process)
    expect on_disk() == [3, 4, 5]
    expect order_for("pulsar") == "3\n" and order_for("quicklook") == "3\n"
    expect order_for("imager") is none
    expect missed_data() == "pulsar 2:30 3:0\nquicklook 1:70 3:0\n" and process.stderr() == ""
    expect process.stdout().lines() == [
      "told quicklook to skip to segment 3",
      "told pulsar to skip to segment 3",
      "deleted 2 segments, 200 B",
    ]
  })
}

test "a reader whose order can't be saved keeps its data until it can" with scenarios {
  at_site(tight, () => {
    place_readers("5:0", "5:0", "1:0")
    write_file("site/state/orders/quicklook/in-the-way", "")
    process = start_watcher()
    expect on_disk() == [1, 2, 3, 4, 5]
      and process.stderr().contains("can't tell quicklook to skip")

    remove_tree("site/state/orders/quicklook")
    wait(2s)
    stop(process)
    expect on_disk() == [3, 4, 5] and missed_data() == "quicklook 1:0 3:0\n"
  })
}

test "an order from before the numbering started again releases nothing" with scenarios {
  at_site(tight, () => {
    place_readers("5:0", "5:0", "1:0")
    write_record([journal_line("quicklook", "skip", "70:0", "90:0")])
    process = start_watcher()
    stop(process)
    expect on_disk() == [1, 2, 3, 4, 5] and process.stderr().contains("90 is past the data")
  })
}

test "an order that this run sent releases nothing once the numbering starts again" with scenarios {
  at_site(tight, () => {
    place_readers("5:0", "5:0", "1:0")
    process = start_watcher()
    for number in 3..=5 { remove_file(segment_path(number)) }
    for number in 1..=2 { write_segment(number, 1) }
    place_readers("2:0", "2:0", "1:0")
    wait(10s)
    stop(process)
    expect on_disk() == [1, 2]
    expect process.stderr().contains("3 is past the data")
  })
}

test "when a required reader holds the space, it warns and nobody skips" with scenarios {
  at_site(tight, () => {
    place_readers("1:99", "1:0", "1:0")
    process = start_watcher()
    stop(process)
    expect on_disk() == [1, 2, 3, 4, 5] and missed_data() == "" and process.stdout() == ""
    expect process.stderr() == "warning: the space is running out, and skipping can't prevent it\n"
  })
}

test "a new run that's slow to list the folder gives no false alarm" with scenarios {
  with_ten_segments(settings_with([("quicklook", "least")]), () => {
    process = start_command("watch site")
    _ = sim.pause_at_file_operation(each(1..=40), 1m, () => wait(10s), _ => wait(2s))
    stop(process)
    expect order_number("quicklook") == 2 and process.stderr() == ""
  })
}

type StandIn = nothing | empty_folder | other_segments
type Seconds = Int where 0 <= it <= 12

test "however the segments turn up, it warns that skipping can't help just if that's so" (
  delay: Seconds,
  stand_in: StandIn,
  is_hopeless: Bool,
) with scenarios {
  set_time_limit(120s)
  with_ten_segments(settings_with([("quicklook", "least")]), () => {
    move("site/segments", "site/away")
    if stand_in is :empty_folder { make_folder("site/segments") }
    if stand_in is :other_segments { write_segment(each(1, 10)) }
    process = start_command("watch site")
    wait(1s * delay + 500ms)
    if stand_in is not :nothing { move("site/segments", "site/hidden") }
    move("site/away", "site/segments")
    report("imager", if is_hopeless { "1:0" } else { "10:0" })
    report("quicklook", "1:40")
    wait(7s)
    stop(process)
    expect process.stderr().count("can't prevent") == if is_hopeless { 1 } else { 0 }
  })
}
