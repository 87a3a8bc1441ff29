// What `status` prints, and the forecast behind it.
import sim
import server/scenarios {
  CommandResult, main_host, remove_file, run_command, start_command, write_file,
}
import /src/status { Status }
import ./helpers/drawn { Few, Room }
import ./helpers/segment_files { other_user, segment_path, set_owner, watcher_user, write_segment }
import ./helpers/sites {
  at_site, latest_status, one_reader, report, roomy, start_watcher, stop, tight, two_optional,
}
import ./helpers/telescope { Telescope }

fn status_lines() -> List<Text> {
  run_command("status site").stdout.lines().map(line => copy line)
}

test "the status has both sides' speeds, and the time that's left" with scenarios {
  sim.set_max_delay(0ms)  // Rounds are then exactly a second apart.
  settings =
    `"allowance": "5kB", "required": ["imager"], "optional": ["quicklook"], "window": 4, "lead": 9`
  at_site(settings, () => {
    expect run_command("status site").exit_code == 1
    process = start_command("watch site")
    _ = Telescope { burst: 100 }.play(10, (second, _) => {
      report("imager", "{1 + second / 2}:{second % 2 * 50}")
    })

    stop(process)
    lines = status_lines()
    expect lines[0].ends_with(", 1.5 kB of 5.0 kB is used.")
    expect lines[1..] == [
      "The telescope writes 100 B/s. The space runs out in 35s at these speeds.",
      "",
      "reader     kind      position  unread   speed",
      "imager     required  6:0       1.0 kB  50 B/s",
      "quicklook  optional  unknown   1.5 kB   0 B/s",
    ]
  })
}

test "the status says when the space lasts, and when it has run out" with scenarios {
  (settings, outlook) = each((roomy, "lasts at these speeds."), (tight, "has run out."))
  at_site(settings, () => {
    stop(start_watcher())
    expect status_lines()[1] == "The telescope writes 0 B/s. The space {outlook}"
  })
}

// Runs `status` on what a watcher has saved.
fn status_from(settings: Str, saved: Str) -> CommandResult {
  var result = CommandResult {}
  at_site(settings, () => {
    write_file("site/state/status.json", saved)
    result = run_command("status site")
  })

  result
}

test "the status gives the time that's left" with scenarios {
  saved = """
    \{"at": "2027-01-08T01:00:15.062251Z", "used_bytes": 1500000, "limit_bytes": 4000000,
     "bytes_per_second": 100000.0, "full_in_seconds": 22.0, "readers": [
      \{"name": "imager", "is_required": true, "position": "16:0", "unread_bytes": 0,
       "bytes_per_second": 100000.0}]}
    """
  stdout = """
    As of 2027-01-08T01:00:15.062251Z, 1.5 MB of 4.0 MB is used.
    The telescope writes 100.0 kB/s. The space runs out in 22s at these speeds.

    reader  kind      position  unread       speed
    imager  required  16:0         0 B  100.0 kB/s

    """
  expect status_from(one_reader, saved) == CommandResult { stdout }
}

test "the status has a row for each reader, even one whose position is unknown" with scenarios {
  saved = """
    \{"at": "2027-01-08T02:00:30.125431Z", "used_bytes": 2000000, "limit_bytes": 3000000,
     "bytes_per_second": 0.0, "full_in_seconds": null, "readers": [
      \{"name": "imager", "is_required": true, "position": "5:0", "unread_bytes": 1000000,
       "bytes_per_second": 0.0},
      \{"name": "pulsar", "is_required": false, "position": "4:200000", "unread_bytes": 1800000,
       "bytes_per_second": 2500.0},
      \{"name": "quicklook", "is_required": false, "position": null, "unread_bytes": 2000000,
       "bytes_per_second": 0.0}]}
    """
  stdout = """
    As of 2027-01-08T02:00:30.125431Z, 2.0 MB of 3.0 MB is used.
    The telescope writes 0 B/s. The space lasts at these speeds.

    reader     kind      position  unread     speed
    imager     required  5:0       1.0 MB     0 B/s
    pulsar     optional  4:200000  1.8 MB  2.5 kB/s
    quicklook  optional  unknown   2.0 MB     0 B/s

    """
  expect status_from(two_optional, saved) == CommandResult { stdout }
}

test "with less than a second left, the status says that the space has run out" with scenarios {
  saved = """
    \{"at": "2027-01-08T02:00:30.125431Z", "used_bytes": 3000000, "limit_bytes": 3000000,
     "bytes_per_second": 100000.0, "full_in_seconds": 0.5, "readers": [
      \{"name": "imager", "is_required": true, "position": "1:0", "unread_bytes": 3000000,
       "bytes_per_second": 0.0}]}
    """
  stdout = """
    As of 2027-01-08T02:00:30.125431Z, 3.0 MB of 3.0 MB is used.
    The telescope writes 100.0 kB/s. The space has run out.

    reader  kind      position  unread  speed
    imager  required  1:0       3.0 MB  0 B/s

    """
  expect status_from(one_reader + `, "optional": []`, saved) == CommandResult { stdout }
}

test "there's no status until a watcher has run" with scenarios {
  at_site(two_optional, () => {
    expect run_command("status site")
      == CommandResult { exit_code: 1, stderr: "ahead: no watcher has run on this site\n" }
  })
}

test "a disk with less room than the allowance sets the limit" with scenarios {
  at_site(roomy, () => {
    main_host().edit_disk(disk => disk.free_bytes = 100_000)
    stop(start_watcher())
    limit = latest_status().limit_bytes
    expect 90_000 < limit <= 100_500
  })
}

// The telescope writes a segment of 100 bytes every `period` seconds, from 6 on, and `written` is
// then given its number. The only reader keeps up. Returns the status after each second.
fn watch_fill(seconds: Int, period: Int = 1, written: fn(Int)) -> List<Status> {
  sim.set_max_delay(0ms)
  report("imager", "5:100")
  process = start_command("watch site")
  seen = Telescope { burst: 100, period }.play(seconds, (second, place) => {
    if second % period != 0 { return }
    number = place / 100 - 1
    written(number)
    report("imager", "{number}:100")
  })

  stop(process)
  seen
}

// At 1 kB to a byte, it's an allowance of 4MB.
const forty_segments = `"allowance": "4000B", "required": ["imager"]`

test "the forecast counts down while new segments are kept" with scenarios {
  at_site(forty_segments, () => {
    has_stray = each(true, false)
    for number in 1..=4 { remove_file(segment_path(number)) }
    write_segment(5, 1)
    if has_stray { write_segment(999, 1) }
    seen = watch_fill(41, written: number => if not has_stray { set_owner(number, other_user) })
    left = seen[14..].map(latest => latest.full_in_seconds else F64.infinity())
    expect 20.0 <= left[0] <= 25.0 and left.last() == 0.0
    for index in 1..25 { expect left[index] < left[index - 1] }
  })
}

type Snag =
  | stray
  | strays_and_next_made_early
  | stray_is_moved_away
  | new_ones_are_foreign
  | foreign_but_trusted
  | old_ones_are_foreign
  | old_one_is_touched

test "whatever is kept, the forecast says when the space will really run out, or that it won't" (
  period: Few,
  spare: Room,
) with scenarios {
  set_time_limit(120s)
  snag = each(Snag.all)
  allowance = 1000 + 3000 / period + spare
  settings = "\"allowance\": \"{allowance}\", \"trust_settle\": {snag is :foreign_but_trusted}"
  at_site(settings + `, "required": ["imager"], "window": 12`, () => {
    if snag is :stray | :stray_is_moved_away | :strays_and_next_made_early { write_segment(999, 1) }
    if snag is :strays_and_next_made_early { write_segment(1000, 1) }
    if snag is :old_ones_are_foreign {
      for number in 1..=5 { set_owner(number, other_user) }
    }

    seen = watch_fill(110, period, number => match snag {
      :stray => {}
      :strays_and_next_made_early => write_segment(number + 1, 0)
      :stray_is_moved_away => if number == 7 { remove_file(segment_path(999)) }
      :new_ones_are_foreign | :foreign_but_trusted => set_owner(number, other_user)
      :old_ones_are_foreign => set_owner(number, watcher_user)
      :old_one_is_touched => if number > 6 { write_segment(number - 1) }
    })

    full_at = seen.find_where(latest => latest.used_bytes > allowance)
    expect (full_at is not none)
      == (snag is :stray | :strays_and_next_made_early | :new_ones_are_foreign)
    for second in 15..(full_at else seen.size) {
      forecast = seen[second].full_in_seconds
      some(end) = full_at else {
        expect forecast is none
        continue
      }

      // The window may have one burst more or less than its share, and the last may come any time.
      left = F64(end - second)
      expect forecast is some(seconds)
        and 0.7 * left - 8.0 <= seconds <= max(1.1 * left, F64(period))
    }
  })
}
