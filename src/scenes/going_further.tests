// How far a reader's way takes it beyond the least skip.
import io
import server/scenarios {
  main_host, read_file, remove_file, run_command, start_command, wait, write_file,
}
import /src/positions { Position }
import ./helpers/actors { Actor }
import ./helpers/drawn { DrawnWay, Few, Place }
import ./helpers/record { journal_entries, missed_data }
import ./helpers/segment_files { numbers, on_disk, protect, segment_path, write_segment }
import ./helpers/sites {
  at_site, order_for, order_number, report, settings_with, start_watcher, stop, with_ten_segments,
}
import ./helpers/telescope { Telescope }

test "a way sends a reader further, in one order that keeps the segments' ends" with scenarios {
  (way, to) = each(("least", 2), ("250B", 5), ("200B", 4), ("1TB", 10), ("live", 10))
  with_ten_segments(settings_with([("quicklook", way)]), () => {
    process = start_watcher()
    stop(process)
    expect order_number("quicklook") == to and on_disk() == numbers(to, 10)
    expect missed_data() == "quicklook 1:40 {to}:0\n"
    expect process.stdout().count("told") == 1 and process.stderr() == ""
    [entry] = journal_entries() else panic("it should be one entry")
    expect entry.ends == numbers(1, to - 1).map(segment => Position { segment, offset: 100 })
  })
}

test "a way doesn't make a reader skip while there's room" with scenarios {
  with_ten_segments(settings_with([("quicklook", "live")], 1000), () => {
    stop(start_watcher())
    expect order_for("quicklook") is none and on_disk() == numbers(1, 10)
  })
}

test "readers that skip together get their own orders, and what others need stays" with scenarios {
  (place, to, oldest, gap) = each(("1:40", 4, 4, "pulsar 1:40 4:0\n"), ("3:0", 0, 3, ""))
  with_ten_segments(settings_with([("pulsar", "200B"), ("quicklook", "live")]), () => {
    report("imager", "6:0")
    report("pulsar", place)
    stop(start_watcher())
    expect order_number("pulsar") == to and order_number("quicklook") == 10
    expect on_disk() == numbers(oldest, 10) and missed_data() == "{gap}quicklook 1:40 10:0\n"
  })
}

test "going further stops short of a segment that's open, even one that's immutable"
    with scenarios {
  with_ten_segments(settings_with([("quicklook", each("live", "1TB"))]), () => {
    report("imager", "1:0")
    process = start_command("watch site")

    // It's opened before the watcher has found it to be finished, or afterward.
    wait(each(0s, 7s))
    main_host().run_function(() => {
      _file = io.open_to_write("site/segments/6.seg") catch e { panic("{e}") }
      if each(false, true) { protect(6) }
      report("imager", "10:0")
      wait(7s)
      stop(process)
    })

    expect order_number("quicklook") == 6 and on_disk() == numbers(6, 10)
  })
}

test "going further stops short of strays that are numbered far higher" with scenarios {
  (stray, to) = each((998, 11), (110, 111), (111, 11))
  with_ten_segments(settings_with([("quicklook", each("live", "8GB"))]), () => {
    wait(1s)
    for number in stray..=stray + 1 { write_segment(number, 1) }
    stop(start_watcher())
    expect order_number("quicklook") == to and missed_data() == "quicklook 1:40 {to}:0\n"
  })
}

test "an immutable segment doesn't count toward a size" with scenarios {
  with_ten_segments(settings_with([("quicklook", "200B")]), () => {
    protect(3)
    stop(start_watcher())
    expect order_number("quicklook") == 5 and on_disk() == [3] + numbers(5, 10)
  })
}

test "a reader with no believed report skips the least, whatever its way" with scenarios {
  with_ten_segments(settings_with([("quicklook", "live")]), () => {
    // A position that's only remembered from the last run won't do.
    if each(false, true) {
      report("imager", "1:0")
      stop(start_watcher())
      report("imager", "10:0")
    }

    match each("missing", "1:40\n1:", "99:0\n99:0\n") {
      "missing" => remove_file("site/progress/quicklook")
      contents => write_file("site/progress/quicklook", contents)
    }

    stop(start_watcher())
    expect order_number("quicklook") == 2
  })
}

test "changing a way doesn't change an order, and runs correct a longer skip" with scenarios {
  with_ten_segments(settings_with([("quicklook", "250B")]), () => {
    stop(start_watcher())
    write_file("site/ahead.json", "\{{settings_with([("quicklook", each("least", "live"))])}}")

    // It had only been recorded.
    if each(false, true) { remove_file("site/state/orders/quicklook") }
    report("quicklook", "1-3:20")
    stop(start_watcher())
    expect order_number("quicklook") == 5 and missed_data() == "quicklook 3:20 5:0\n"
  })
}

type State = closed | empty | absent | immutable | reopened

// Plays one round in which the folder is `excess` segments too full, and returns pulsar's and
// quicklook's orders. Segments 1 to 9 are in these states, which the watcher has yet to find out.
fn orders_in_one_round(ways: [Text], places: [Few], states: [State], excess: Int) -> List<Int> {
  used = 100 + 100 * states.count(state => state is not :empty | :absent)
  settings =
    settings_with([("pulsar", ways[0]), ("quicklook", ways[1])], max(used - 100 * excess, 1))
  var orders = List<Int>()
  with_ten_segments(settings, () => {
    for index, state in states {
      if state is :empty { write_segment(index + 1, 0) }
      if state is :absent { remove_file(segment_path(index + 1)) }
    }

    write_segment(10)
    report("imager", "1:0")
    for index, reader in ["pulsar", "quicklook"] { report(reader, "{places[index]}:0") }
    process = start_watcher()
    main_host().run_function(() => {
      var open = List<io.File>()
      for index, state in states {
        if state is :immutable { protect(index + 1) }
        if state is :reopened {
          open.push(io.open_to_write("site/segments/{index + 1}.seg") catch e { panic("{e}") })
        }
      }

      report("imager", "10:0")
      wait(2s)
      stop(process)
    })

    orders = [order_number("pulsar"), order_number("quicklook")]
    expect journal_entries().size == orders.count(order => order > 0)
  })

  orders
}

// Tries each order in turn, and takes the first that the way is content with.
fn plain_order(way: DrawnWay, least: Int, states: [State]) -> Int {
  var order = least
  for next in least..=9 {
    room = 100 * states[least - 1..order - 1].count(state => state is :closed)
    if way is :least or (way is :further(bytes) and room >= bytes) { break }
    if states[next - 1] is :reopened { break }
    if states[next - 1] is not :absent { order = next + 1 }
  }

  order
}

test "whatever the ways, the same readers skip, and each goes on by its own way alone" (
  ways: [DrawnWay; 2],
  places: [Few; 2],
  odd_segments: [(Place, State); 4],
  excess: Few,
) with scenarios {
  set_time_limit(120s)
  var states = [State.closed; 9]
  for (place, state) in odd_segments { states[place] = state }
  least = orders_in_one_round(["least", "least"], places, states, excess)
  orders = orders_in_one_round(ways.map(way => way.setting()), places, states, excess)
  for index, way in ways {
    expect orders[index]
      == if least[index] == 0 { 0 } else { plain_order(way, least[index], states) }
  }
}

// README.md promises about 1,000 × 0.6 / 0.4 bytes, or 15 segments. The least skip adds a little.
test "a size gives a reader at 0.6 of the telescope's speed long stretches" with scenarios {
  set_time_limit(120s)
  times = `"lead": 8, "window": 5, "settle": 1`
  at_site("{settings_with([("quicklook", "1000B")], 2500)}, {times}", () => {
    var actors = [Actor { name: "imager", pace: 70 }, Actor { name: "quicklook", pace: 30 }]
    process = start_command("watch site")
    _ = Telescope { burst: 50, habit: :makes_next_early }.play(240, (_, written) => {
      for edit actor in actors { actor.act(written) }
      expect read_file(segment_path(written / 100 - 25)) is none  // The allowance is kept.
    })

    stop(process)
    expect missed_data() == actors[1].missed_lines()
    counts = run_command("stretches site").stdout.words().filter_map(word => word.to_int())
    expect counts.size >= 2 and counts.all(whole => 14 <= whole <= 17)
  })
}
