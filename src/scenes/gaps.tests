// The record has just the data that each reader has missed.
import server/scenarios { power_loss, read_file, remove_file, start_command, wait, write_file }
import /src/positions { Position, start_of }
import ./helpers/record { journal_entries, missed_data, record_path }
import ./helpers/segment_files { numbers, on_disk, segment_path, write_segment }
import ./helpers/sites {
  at_site, order_for, order_number, place_readers, report, settings_with, start_watcher, stop,
  tight, with_ten_segments,
}

test "what a reader reads before it sees its order isn't counted as missed" with scenarios {
  at_site(tight, () => {
    place_readers("5:0", "1:20", "1:70")
    process = start_watcher()
    report("quicklook", "1:90 3:10")
    report("pulsar", "1-3:0")
    wait(5s)
    stop(process)
    expect missed_data() == "quicklook 1:90 3:0\n"
    expect read_file(record_path)?.lines().size == 4
  })
}

test "a reader that reads to the end of a skipped segment has missed nothing" with scenarios {
  at_site(tight, () => {
    place_readers("5:0", "5:0", each("2:30", "1:100"))
    process = start_watcher()
    report("quicklook", "2:100 3:10")
    wait(2s)
    stop(process)
    expect order_for("quicklook") == "3\n" and missed_data() == ""
  })
}

test "an offset past the end of a skipped segment is never believed, even once that's deleted"
    with scenarios {
  at_site(tight, () => {
    write_segment(2, 93)
    write_segment(5)
    place_readers("5:0", "5:0", "1:0")
    is_early = each(true, false)
    line = each("2:1001", "2:94", "1-2:94", "1-2:94 3:0")
    if is_early and not line.ends_with("3:0") { report("quicklook", line) }
    var process = start_watcher()
    expect on_disk() == [3, 4, 5]
    if each(false, true) {
      process.signal(:kill)
      power_loss()
      for number in 1..=2 { remove_file(segment_path(number)) }
      process = start_watcher()
    }

    report("quicklook", line)
    wait(2s)
    expect missed_data() == "quicklook 1:0 3:0\n" and process.stderr().contains("past the data")

    // Its last byte may really have been read, from a file that was still open.
    report("quicklook", "2:93")
    wait(2s)
    stop(process)
    expect missed_data() == "quicklook 1:0 2:0\n"
  })
}

test "a skipped reader's gap doesn't take in segments that went when it had read them"
    with scenarios {
  at_site(tight, () => {
    place_readers("5:0", "5:0", "4:0")
    process = start_watcher()
    wait(60s)
    report("quicklook", "1:0")
    for number in 6..=7 { write_segment(number) }
    wait(2s)
    stop(process)
    expect missed_data() == "quicklook 4:0 5:0\n"
  })
}

test "a reader that never reports has one gap, across skips and restarts" with scenarios {
  at_site(tight, () => {
    for newest in 5..=7 {
      write_segment(newest)
      for reader in ["imager", "pulsar"] { report(reader, "{newest}:0") }
      stop(start_watcher())
    }

    expect on_disk() == [5, 6, 7] and missed_data() == "quicklook 1:0 5:0\n"
  })
}

test "a reader that's skipped from a remembered position isn't said to miss what it had read"
    with scenarios {
  (position, missed) = each(("2:30", "quicklook 2:30 3:0\n"), ("4:0", ""))
  at_site(tight, () => {
    place_readers("1:0", "5:0", position)
    stop(start_watcher())
    write_file("site/progress/quicklook", "")
    stop(start_watcher())

    report("imager", "5:0")
    stop(start_watcher())
    expect on_disk() == [3, 4, 5] and order_for("quicklook") == "3\n" and missed_data() == missed
  })
}

test "what a reader reads of a segment that grows after it's skipped isn't counted as missed"
    with scenarios {
  at_site(tight, () => {
    place_readers("5:0", "5:0", "1:30")
    process = start_command("watch site")
    wait(3s)
    write_segment(1)
    write_segment(5)
    wait(4s)
    expect order_for("quicklook") == "4\n" and on_disk() == [1, 4, 5]

    write_segment(1, 120)
    write_segment(5)
    wait(10s)
    expect not on_disk().has(1)
    report("quicklook", "1:110 4:0")
    wait(2s)
    stop(process)
    expect missed_data() == "quicklook 1:110 5:0\n"
  })
}

test "a skipped segment that grows while others hold it gets a new end on record" with scenarios {
  with_ten_segments(settings_with([("quicklook", "500B")]), () => {
    report("imager", "6:0")
    var process = start_watcher()
    expect order_number("quicklook") == 7 and on_disk() == numbers(6, 10)

    write_segment(6, 120)
    write_segment(10)
    report("imager", "6:120")
    report("quicklook", "1-6:110 7:0")
    wait(7s)
    if each(false, true) {
      stop(process)
      process = start_watcher()
    }

    wait(2s)
    stop(process)
    expect on_disk() == numbers(7, 10)
    expect (missed_data(), process.stderr()) == ("quicklook 6:110 7:0\n", "")
    expect journal_entries().count(entry => entry.event is :grew) == 1
  })
}

// Every position in segments of these sizes, in order, and whether a byte follows it.
fn positions_in(sizes: [Int]) -> List<(Position, Bool)> {
  var all = List<(Position, Bool)>()
  for index, size in sizes {
    for offset in 0..=size {
      all.push((Position { segment: index + 1, offset }, offset < size))
    }
  }

  all
}

test "each line of the record has data in it, and they add up to just what was missed"
    with scenarios {
  set_time_limit(120s)
  at_site(`"allowance": "1", "optional": ["quicklook"]`, () => {
    sizes = [2, 0, 1, 2, 1]
    for index, size in sizes { write_segment(index + 1, size) }
    all = positions_in(sizes)
    reported = each(0..all.size)
    (from, to) = (all[reported].0, all[each(reported..all.size)].0)

    // It reads on from `from` to `to` before it sees its order.
    report("quicklook", "{from}")
    process = start_watcher()
    target = start_of(order_number("quicklook"))
    report("quicklook", "{from.segment}-{to}" + if to < target { " {target}" } else { "" })
    wait(2s)
    stop(process)

    bytes = all.filter(place => place.1).map(place => place.0)
    var listed = List<Position>()
    for line in missed_data().lines() {
      [first, end] = line.words().filter_map(word => Position.read(word)) else panic("a gap")
      in_gap = bytes.filter(byte => first <= byte < end)
      expect not in_gap.is_empty()
      listed += in_gap
    }

    expect listed == bytes.filter(byte => to <= byte < target)
  })
}
