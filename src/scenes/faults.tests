// Nobody loses data unawares through kills, power cuts, disk errors or a full disk.
import server/scenarios { HostProcess, main_host, power_loss, start_command, wait, write_file }
import ./helpers/drawn { Place }
import ./helpers/record { missed_data }
import ./helpers/segment_files { numbers, on_disk, write_segment }
import ./helpers/sites {
  at_site, order_for, order_number, place_readers, report, settings_with, start_watcher, stop,
  tight, with_ten_segments,
}

// Plays a skip with faults, which are those in `replay` unless it's empty.
fn check_skip_with_faults(replay: Str) {
  at_site("{tight}, \"settle\": 0", () => {
    place_readers("4:0", "2:30", "1:70")
    simulate(replay: replay, () => {
      process = start_command("watch site")
      wait(1500ms)
      process.signal(:kill)
    })

    kept = on_disk()
    expect kept.last_items(3) == [3, 4, 5]
    if kept.size < 5 { expect order_for("quicklook") == "3\n" }
    if not kept.has(2) { expect order_for("pulsar") == "3\n" }
    if order_for("quicklook") is not none { expect missed_data().contains("quicklook 1:70 3:0\n") }
    if order_for("pulsar") is not none { expect missed_data().contains("pulsar 2:30 3:0\n") }

    // The next run finishes the work, and records nothing twice.
    stop(start_watcher())
    power_loss()
    expect order_for("pulsar") == "3\n" and order_for("quicklook") == "3\n"
    expect missed_data() == "pulsar 2:30 3:0\nquicklook 1:70 3:0\n"
    stop(start_watcher())
    expect on_disk() == [3, 4, 5]
  })
}

test "whatever fails, a deleted segment's readers were told, and it's on record" with scenarios {
  set_time_limit(120s)
  check_skip_with_faults("")
}

test "the record survives a failed sync that couldn't be undone" with scenarios {
  check_skip_with_faults(
    "error(Disk.sync_yielding, 5, failed(other)), error(Disk.size, 4, failed(other))"
  )
}

test "whatever fails, all of a longer skip is on record before it's sent" with scenarios {
  set_time_limit(120s)
  settings = "{settings_with([("pulsar", "live"), ("quicklook", "200B")])}, \"settle\": 0"
  with_ten_segments(settings, () => {
    simulate(() => {
      process = start_command("watch site")
      wait(1500ms)
      process.signal(:kill)
    })

    for reader in ["pulsar", "quicklook"] {
      to = max(order_number(reader), 1)
      expect on_disk().last_items(11 - to) == numbers(to, 10)
      if to > 1 { expect missed_data().contains("{reader} 1:40 {to}:0\n") }
    }

    // The next run finishes the work. A segment that couldn't be checked may have cut a skip
    // short.
    stop(start_watcher())
    power_loss()
    expect missed_data()
      == "pulsar 1:40 {order_number("pulsar")}:0\nquicklook 1:40 {order_number("quicklook")}:0\n"
  })
}

test "a disk that's too full for the telescope or the journal is freed all the same"
    with scenarios {
  at_site(`"allowance": "1GB", "optional": ["quicklook"]`, () => {
    report("quicklook", "1:0")
    stop(start_watcher())
    main_host().edit_disk(disk => disk.free_bytes = 0)
    stop(start_watcher())
    expect on_disk() == [2, 3, 4, 5] and missed_data() == "quicklook 1:0 2:0\n"
  })
}

test "a restart on a full disk keeps the record, and adds to it" with scenarios {
  at_site(tight, () => {
    place_readers("5:0", "5:0", "1:0")
    stop(start_watcher())
    write_segment(6)
    main_host().edit_disk(disk => disk.free_bytes = 0)
    stop(start_watcher())
    power_loss()
    expect order_for("quicklook") == "4\n" and missed_data() == "quicklook 1:0 4:0\n"
  })
}

type Who = imager | quicklook
type Mishap = moves(Who, Place) | tears(Who) | telescope_writes | killed | power_fails | starts
type Mishaps = List<Mishap> where it.size <= 12

test "through steps back, torn files and restarts, nobody loses a segment unawares" (
  mishaps: Mishaps,
) with scenarios {
  set_time_limit(120s)
  settings = `"allowance": "300", "required": ["imager"], "optional": ["quicklook"], "settle": 0`
  at_site(settings, () => {
    var places = [1, 1], newest = 5, watcher: HostProcess? = start_command("watch site")
    for mishap in mishaps + [Mishap.starts] {
      match mishap {
        :moves(who, place) => {
          places[Int(who)] = min(place, newest)
          report(who.name, "{places[Int(who)]}:0")
        }
        :tears(who) => write_file("site/progress/{who.name}", "{newest}:0\n")
        :telescope_writes => {
          newest += 1
          write_segment(newest)
        }
        :killed => if watcher.take() is some(process) { process.signal(:kill) }
        :power_fails => {
          power_loss()
          watcher = none
        }
        :starts => if watcher is none { watcher = start_command("watch site") }
      }

      before = on_disk()
      wait(1500ms)
      after = on_disk()
      expect after.has(newest) and order_for("imager") is none
      for gone in before.filter(number => not after.has(number)) {
        expect gone < places[0]
        expect gone < places[1] or gone < order_number("quicklook")
      }
    }
  })
}
