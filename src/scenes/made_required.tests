// What becomes of a reader's old order once it has been made required.
import server/scenarios { remove_file, start_command, wait, write_file }
import ./helpers/drawn { Place }
import ./helpers/machine { make_folder, move }
import ./helpers/record { missed_data, skip_line, write_record }
import ./helpers/segment_files { numbers, on_disk, protect, segment_path, write_segment }
import ./helpers/sites {
  at_site, both_required, order_for, order_number, report, settings_with, start_watcher, stop,
  with_ten_segments,
}

test "a reader that's made required isn't sent past what's still there" with scenarios {
  at_site(settings_with([("quicklook", "live")], 700), () => {
    for number in 6..=8 { write_segment(number) }
    report("imager", "3:0")
    report("quicklook", "1:40")
    stop(start_watcher())
    expect order_number("quicklook") == 8 and on_disk() == numbers(3, 8)

    write_file("site/ahead.json", "\{{both_required}}")
    process = start_watcher()
    report("imager", "8:0")
    wait(2s)
    expect order_number("quicklook") == 3 and on_disk() == numbers(3, 8)

    report("quicklook", "1-1:40 3-8:0")
    wait(2s)
    stop(process)
    expect on_disk() == [8] and missed_data() == "quicklook 1:40 3:0\n" and process.stderr() == ""
  })
}

type Trouble = nothing | report_is_torn | record_is_lost | folder_is_empty | folder_is_missing

// quicklook was sent to 9 as an optional reader, and just these of the segments before that are
// left.
test "whatever is left of an old skip, a required reader's order passes none of it" (
  left: [Place],
  places: [Place; 3],
) with scenarios {
  set_time_limit(120s)
  trouble = each(Trouble.all)
  with_ten_segments(both_required, () => {
    for number in 1..=8 {
      if left.any(kept => kept == number) {
        protect(number)
      } else {
        remove_file(segment_path(number))
      }
    }

    write_file("site/state/orders/quicklook", "9\n")
    if trouble is not :record_is_lost { write_record([skip_line("quicklook", "1:0", 9)]) }

    there = on_disk()
    report("quicklook", "{places[0]}:0")
    if trouble is :report_is_torn { write_file("site/progress/quicklook", "{places[0]}:0\n") }
    is_away = trouble is :folder_is_empty | :folder_is_missing
    if is_away { move("site/segments", "site/away") }
    if trouble is :folder_is_empty { make_folder("site/segments") }
    process = start_command("watch site")
    wait(500ms)

    // It goes just to the next segment that's there, so that it's still told of what it has lost.
    next = there.first_where(number => number >= places[0]) else panic("9 is there")
    expect order_number("quicklook") <= next
    if next > places[0] and trouble is :nothing | :record_is_lost {
      expect order_number("quicklook") == next
    }

    if is_away { move("site/away", "site/segments") }
    for place in places {
      before = order_number("quicklook")
      report("quicklook", "{place}:0")
      wait(2s)
      expect order_number("quicklook") <= before
      expect not there.any(number => place <= number < order_number("quicklook"))

      // Once it's back in the data, it's safe to step back without a word.
      if there.has(place) { expect order_number("quicklook") <= there[0] }
    }

    stop(process)
    expect order_for("imager") is none
  })
}
