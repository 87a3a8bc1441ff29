// The speeds that are measured for the telescope, and for the readers before and after a skip.
import io
import sim
import server/scenarios { main_host, start_command, wait, write_file }
import /src/status { Status }
import ./helpers/actors { Actor, position_text }
import ./helpers/drawn { DrawnWay }
import ./helpers/machine { make_folder, move }
import ./helpers/record { missed_data }
import ./helpers/segment_files { numbers, on_disk, write_segment }
import ./helpers/sites {
  at_site, both_required, latest_status, order_number, report, settings_with, start_watcher, stop,
  with_ten_segments,
}
import ./helpers/telescope { Telescope }

test "segments that come back with their disk aren't taken for new data" with scenarios {
  at_site(`"allowance": "700", "optional": ["quicklook"], "window": 10`, () => {
    report("quicklook", "1:0")
    process = start_command("watch site")
    wait(each(0s, 15s))
    move("site/segments", "site/away")
    make_folder("site/segments")
    wait(15s)
    move("site/away", "site/segments")
    wait(20s)
    stop(process)
    expect on_disk() == [1, 2, 3, 4, 5] and missed_data() == ""
  })
}

test "what was written while the folder couldn't be listed isn't taken for one burst"
    with scenarios {
  at_site(`"allowance": "3000", "optional": ["quicklook"], "window": 10, "lead": 10`, () => {
    report("quicklook", "1:0")
    process = start_watcher()
    move("site/segments", "site/away")
    wait(200s)
    for number in 6..=25 {
      write_file("site/away/{number}.seg", List.filled(100, u8('x')))
    }

    move("site/away", "site/segments")
    wait(20s)
    stop(process)
    expect latest_status().used_bytes == 2500 and missed_data() == ""
  })
}

test "a segment that's written under another name counts as it grows" with scenarios {
  at_site(`"allowance": "590", "optional": ["quicklook"], "window": 10, "lead": 10`, () => {
    report("quicklook", "1:0")
    process = start_watcher()
    for size in 1..=100 {
      write_file("site/segments/6.seg.part", List.filled(size, u8('x')))
      expect 100 * on_disk().size + size <= 590
      wait(1s)
    }

    move("site/segments/6.seg.part", "site/segments/6.seg")
    wait(2s)
    stop(process)
    expect latest_status().bytes_per_second <= 1.1
  })
}

// The status after a minute in which the telescope writes 10 bytes a second, and the required
// reader reports these offsets in segment 1 over and over.
fn status_after_circling(offsets: [Int]) -> Status {
  process = start_command("watch site")
  wait(500ms)
  for second in 0..60 {
    write_segment(6 + second, 10)
    report("imager", "1:{offsets[second % offsets.size]}")
    wait(1s)
  }

  stop(process)
  latest_status()
}

test "a reader that keeps crashing and starting over isn't taken to be keeping up" with scenarios {
  at_site(`"allowance": "1MB", "required": ["imager"], "window": 30`, () => {
    expect status_after_circling([0, 30, 60, 90]).full_in_seconds is not none
  })
}

type Offset = Int where 0 <= it <= 99
type Circuit = List<Offset> where 1 <= it.size <= 6

test "however a reader goes round in circles, its speed is only the ground that it gains" (
  circuit: Circuit,
) with scenarios {
  set_time_limit(120s)
  at_site(`"allowance": "1MB", "required": ["imager"], "window": 30`, () => {
    latest = status_after_circling(circuit.map(offset => Int(offset)))

    // It can't have gained 100 bytes, and its reports cover over 20 s of the window.
    expect 0.0 <= latest.readers[0].bytes_per_second < 5.0
    expect latest.full_in_seconds is not none
  })
}

// The speed that quicklook is shown at in one second, and what it has really lost and read by then.
data Glimpse { speed: F64, gaps: Int, bytes_read: Int }

// With the default times, the telescope writes 20 bytes a second to a folder that starts with
// `count` segments, and may hold 30. The required reader keeps up. At 5 kB to a byte, that's
// 100 kB/s in segments of 500 kB.
fn chase(edit quicklook: Actor, count: Int, seconds: Int, way: Str = "least") -> List<Glimpse> {
  var glimpses = List<Glimpse>()
  at_site(settings_with([("quicklook", way)], 3000), () => {
    for number in 6..=count { write_segment(number) }
    report("imager", "{count}:100")
    quicklook.report()
    process = start_command("watch site")
    var actuals = List<Actor>()
    statuses = Telescope { last_full: count, burst: 20 }.play(seconds, (_, written) => {
      report("imager", position_text(written))
      quicklook.act(written)
      actuals.push(quicklook)
    })

    for index, actual in actuals {
      speed = statuses[index].readers[1].bytes_per_second
      glimpses.push(Glimpse { speed, gaps: actual.gaps.size, bytes_read: actual.bytes_read })
    }

    stop(process)
  })

  glimpses
}

test "a reader that's faster than the telescope seems so after a skip, and loses no more"
    with scenarios {
  set_time_limit(120s)
  var quicklook = Actor { name: "quicklook", pace: 22, report_period: 10, runs_kept: 12 }
  glimpses = chase(edit quicklook, count: 29, seconds: 120)
  expect glimpses[20..].all(glimpse => 19.8 <= glimpse.speed <= 24.2)
  expect glimpses[44].gaps > 0 and glimpses[44].gaps == glimpses[119].gaps
}

test "a slow reader that's skipped again and again is shown at its own speed" with scenarios {
  set_time_limit(120s)
  var quicklook = Actor { name: "quicklook", pace: 12, report_period: 10, runs_kept: 12 }
  glimpses = chase(edit quicklook, count: 24, seconds: 240)
  expect quicklook.gaps.size > 5 and glimpses[99..].all(glimpse => 10.8 <= glimpse.speed <= 13.2)
}

type ChasingPace = Int where 1 <= it <= 30
type ReportPeriod = Int where 1 <= it <= 15

test "however a reader is skipped, its speed is one that it has really had between two reports" (
  pace: ChasingPace,
  period: ReportPeriod,
  way: DrawnWay,
) with scenarios {
  set_time_limit(120s)
  sim.set_max_delay(0ms)
  var quicklook = Actor { name: "quicklook", pace, report_period: period, runs_kept: 15 }
  glimpses = chase(edit quicklook, count: 29, seconds: 75, way.setting())
  var speeds = List<F64>(), reported = 0
  for index, glimpse in glimpses {
    if (index + 1) % period == 0 {
      speeds.push(F64(glimpse.bytes_read - reported) / F64(period))
      reported = glimpse.bytes_read
    }

    if speeds.size < 2 { continue }

    // A round's own work adds a few milliseconds to its second.
    expect speeds.any(speed => 0.98 * speed <= glimpse.speed)
    expect speeds.any(speed => speed >= glimpse.speed - 0.01)
  }
}

// The speed that quicklook is shown at after it reports these lines, two seconds apart. It's at
// 1:40 before that, and is sent to 5 while segment 2 is unfinished, so the record doesn't have that
// one's end.
fn speed_after_skip(lines: [Str]) -> F64 {
  var speed = 0.0
  sim.set_max_delay(0ms)
  with_ten_segments(settings_with([("quicklook", "least")], 700), () => {
    process = start_command("watch site")
    main_host().run_function(() => {
      _file = io.open_to_write("site/segments/2.seg") catch e { panic("{e}") }
      wait(7500ms)
    })

    wait(2s)
    expect order_number("quicklook") == 5 and on_disk() == numbers(5, 10)
    for line in lines {
      report("quicklook", line)
      wait(2s)
    }

    stop(process)
    speed = latest_status().readers[1].bytes_per_second
  })

  speed
}

test "after a skip, each byte that's new in the runs counts once, and no other does"
    with scenarios {
  (from, to, bytes) = each(
    ("1:50", "1:60", 10),
    ("1:50", "1-3:30 5:20", 200),
    ("1:50", "1-2:0 3-4:10 5:20", 180),
    ("1:50", "3-4:10 1-2:0 3-4:5 5:20", 180),
    ("1:50", "1-2:10 1-9:900 5:20", 80),
    ("1:50", "5:20", 20),
    ("1-4:50 3:10", "1-4:50 3:30 5:20", 40),
    ("3:50 3:10", "3:50 3:50 5:20", 60),
    ("3:50", "3:50 3:10", 0),
  )
  expect speed_after_skip([from, to]).round() == F64(bytes) / 2.0
}

test "a reader's runs count toward its speed in segments that an earlier run deleted"
    with scenarios {
  sim.set_max_delay(0ms)
  with_ten_segments(settings_with([("quicklook", "least")], 600), () => {
    stop(start_watcher())
    if each(false, true) { write_file("site/ahead.json", "\{{both_required}}") }
    process = start_watcher()
    wait(500ms)
    for line in ["1:50", "1-3:30 5:20"] {
      report("quicklook", line)
      wait(2s)
    }

    stop(process)
    expect order_number("quicklook") == 5
      and latest_status().readers[1].bytes_per_second.round() == 100.0
  })
}
