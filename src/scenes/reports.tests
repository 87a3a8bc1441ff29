// Which of the readers' reports are believed, and what they release.
import sim
import server/scenarios { read_file, remove_file, wait, write_file }
import /src/positions { start_of }
import ./helpers/drawn { Few, Place }
import ./helpers/machine { move, set_mode }
import ./helpers/record { missed_data, missed_segments, skip_line, write_record }
import ./helpers/segment_files { numbers, on_disk, segment_path, write_segment }
import ./helpers/sites {
  at_site, latest_status, one_reader, place_readers, report, roomy, start_watcher, stop, tight,
}

test "a reader that has never reported holds everything" with scenarios {
  at_site(roomy, () => {
    report(each("imager", "quicklook"), "5:0")
    stop(start_watcher())
    expect on_disk() == [1, 2, 3, 4, 5]
  })
}

test "a missing, torn or impossible progress file holds its reader in place" with scenarios {
  at_site(roomy, () => {
    report("imager", "3:0")
    report("quicklook", "2:0")
    process = start_watcher()
    match each("missing", "", "5:0\n", "5:0\n2:0\n", "9:0\n9:0\n") {
      "missing" => remove_file("site/progress/imager")
      contents => write_file("site/progress/imager", contents)
    }

    report("quicklook", "5:0")
    wait(10s)
    expect on_disk() == [3, 4, 5]
    stop(process)
    expect process.stderr().count("imager hasn't advanced") == 1
  })
}

test "a reader that waits at the start of the next segment is believed" with scenarios {
  at_site(roomy, () => {
    for reader in ["imager", "quicklook"] { report(reader, "6:0") }
    process = start_watcher()
    for number in 6..=9 {
      write_segment(number)
      for reader in ["imager", "quicklook"] { report(reader, "{number + 1}:0") }
      wait(10s)
      expect on_disk() == [number]
    }

    stop(process)
    expect process.stderr() == ""
  })
}

test "a refused position stays refused until it's written again" with scenarios {
  at_site(one_reader, () => {
    for number in 4..=5 { remove_file(segment_path(number)) }
    report("imager", "9:0")
    process = start_watcher()
    for number in 4..=10 {
      write_segment(number)
      wait(7s)
    }

    expect on_disk().size == 10 and process.stderr().count("past the data") == 1
    report("imager", "9:0")
    wait(2s)
    stop(process)
    expect on_disk() == [9, 10]
  })
}

type Turn =
  | reports(Place, Bool)  // a segment's start, or if true an offset past its end
  | writes(Few)
  | oldest_is_removed
  | report_is_away
  | report_changes_mode

type Turns = List<Turn> where it.size <= 10

test "whatever happens later, a report only releases data if it was possible when it was written" (
  turns: Turns,
) with scenarios {
  set_time_limit(120s)
  at_site("{one_reader}, \"settle\": 0", () => {
    report("imager", "1:0")
    process = start_watcher()
    var expected = on_disk(), newest = 5, needed = 1

    // Every run begins with a wrong report, and ends with what could make one look right.
    first = each(Turn.reports(7, false), Turn.reports(1, true))
    for turn in [first] + turns + [Turn.writes(4), Turn.oldest_is_removed] {
      match turn {
        :reports(place, is_past_end) => {
          report("imager", "{place}:{if is_past_end { 101 } else { 0 }}")
          is_possible = if is_past_end { place < expected[0] } else { place <= newest + 1 }
          if is_possible { needed = place }
        }
        :writes(count) => for _ in 0..count {
          newest += 1
          write_segment(newest)
          expected.push(newest)
        }
        :oldest_is_removed => if expected.size > 1 { remove_file(segment_path(expected.remove(0))) }
        :report_is_away => {
          move("site/progress/imager", "site/progress/away")
          wait(2s)
          move("site/progress/away", "site/progress/imager")
        }
        :report_changes_mode => set_mode("site/progress/imager", 0o600)
      }

      wait(2s)
      expected.retain(number => number >= needed or number == newest)
      expect on_disk(newest) == expected
      expect (latest_status().readers[0].position?.segment else 1) == needed
    }

    stop(process)
  })
}

test "a report that an empty folder refuses releases nothing, even if it was once believed"
    with scenarios {
  at_site(one_reader, () => {
    report("imager", "3:0")
    process = start_watcher()
    for number in 3..=5 { remove_file(segment_path(number)) }
    wait(2s)
    expect process.stderr().contains("past the data")
    expect latest_status().readers[0].position == start_of(3)

    for number in 1..=4 { write_segment(number) }
    wait(10s)
    stop(process)
    expect on_disk() == [1, 2, 3, 4]

    // A new run judges it afresh.
    stop(start_watcher())
    expect on_disk() == [3, 4]
  })
}

test "a refused report that's corrected as it's being read isn't taken to be written again"
    with scenarios {
  at_site("{one_reader}, \"settle\": 0", () => {
    report("imager", "9:0")
    process = start_watcher()
    for number in 6..=9 { write_segment(number) }
    (_, correction) = sim.pause_at_file_operation(
      each(1..=40),
      1m,
      () => wait(5s),
      _ => { report("imager", "2:0") },
    )

    expect correction is not none
    wait(2s)
    stop(process)
    expect on_disk() == [2, 3, 4, 5, 6, 7, 8, 9]
  })
}

test "the last run says where a reader is, if the line is written twice" with scenarios {
  at_site(one_reader, () => {
    for number in 6..=7 { write_segment(number) }
    (line, copies) = (each("1-6:50 3-3:0", "9-9:0 3-3:0"), each(2, 1))
    write_file("site/progress/imager", "{line}\n".repeat(copies))
    process = start_watcher()
    stop(process)
    if copies == 2 {
      expect latest_status().readers[0].position == start_of(3) and on_disk() == numbers(3, 7)
    } else {
      expect process.stderr().contains("torn") and on_disk() == numbers(1, 7)
    }
  })
}

test "a required reader that steps back in its runs keeps what it needs again" with scenarios {
  at_site(`"allowance": "1MB", "required": ["imager", "pulsar"]`, () => {
    for number in 6..=7 { write_segment(number) }
    report("imager", "1-6:50")
    report("pulsar", "2:0")
    process = start_watcher()
    report("imager", "1-6:50 3-3:0")
    report("pulsar", "7:0")
    wait(2s)
    stop(process)
    expect on_disk() == numbers(3, 7) and process.stderr() == ""
  })
}

type DrawnRuns = List<(Place, Few)> where it.size <= 4

test "earlier runs in any order count as read, unless they were past the data when written" (
  drawn: DrawnRuns,
  place: Few,
) with scenarios {
  set_time_limit(120s)
  at_site("{roomy}, \"settle\": 0", () => {
    // The last of these is past the data, as any that ends in 6 or later is.
    runs = drawn.map(((first, count)) => (Int(first), first + count - 1)) + [(2, 6)]
    line = runs.map(((first, last)) => "{first}-{last}:100 ").join("") + "{place}:0"
    write_record([skip_line("quicklook", "1:0", 5)])
    for reader in ["imager", "quicklook"] { report(reader, line) }
    process = start_watcher()
    for number in 6..=12 { write_segment(number) }
    wait(2s)
    expect on_disk() == numbers(place, 12)
    expect latest_status().readers.all(reader => reader.position == start_of(place))
    expect missed_segments("quicklook") == numbers(1, 4).filter(number => {
      not runs.any(((first, last)) => first <= number <= last and last <= 5)
    })

    // A line that's written again is judged afresh.
    report("quicklook", line)
    wait(2s)
    stop(process)
    expect missed_segments("quicklook").all(number => number == 1)
  })
}

test "a reader's last position is remembered by the next run, but releases nothing" with scenarios {
  at_site(roomy, () => {
    report("imager", "3:0")
    stop(start_watcher())
    write_file("site/progress/imager", "4:")
    report("quicklook", "5:0")
    process = start_watcher()
    expect on_disk() == [1, 2, 3, 4, 5]
    expect latest_status().readers[0].position == start_of(3)

    report("imager", "3:0")
    wait(2s)
    stop(process)
    expect on_disk() == [3, 4, 5]
  })
}

test "a step back that the saved status lacks loses nothing, though the file is then torn"
    with scenarios {
  at_site(roomy, () => {
    (stepper, other) = each(("imager", "quicklook"), ("quicklook", "imager"))
    report(stepper, "5:0")
    stop(start_watcher())
    earlier_status = read_file("site/state/status.json") else panic("a round has been saved")

    // Either no watcher sees the step, or a power cut undoes the saves that had it.
    report(stepper, "2:0")
    if each(false, true) {
      stop(start_watcher())
      write_file("site/state/status.json", earlier_status)
    }

    write_file("site/progress/{stepper}", each("", "2:0\n2:"))
    report(other, "5:0")
    stop(start_watcher())
    expect on_disk() == [1, 2, 3, 4, 5]
  })
}

test "a remembered position from before the numbering started again is forgotten" with scenarios {
  at_site(tight, () => {
    place_readers("1:0", "1:0", "5:1")
    stop(start_watcher())
    remove_file("site/progress/quicklook")
    remove_file(segment_path(5))
    for reader in ["imager", "pulsar"] { report(reader, "4:0") }
    stop(start_watcher())
    expect on_disk() == [2, 3, 4] and missed_data() == "quicklook 1:0 2:0\n"
  })
}
