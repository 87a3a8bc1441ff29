// When a segment is deleted, and when it stays for the telescope's sake.
import io
import server/scenarios { main_host, remove_file, wait, write_file }
import ./helpers/segment_files { on_disk, other_user, segment_path, set_owner, write_segment }
import ./helpers/sites { at_site, one_reader, report, roomy, start_watcher, stop }

test "segments are deleted as the slowest reader finishes them" with scenarios {
  at_site(roomy, () => {
    report("imager", "3:50")
    report("quicklook", "2:0")
    process = start_watcher()
    expect on_disk() == [2, 3, 4, 5]

    report("quicklook", "5:100")
    wait(2s)
    expect on_disk() == [3, 4, 5]

    // The newest segment stays, since more may be added to it.
    report("imager", "5:100")
    wait(2s)
    expect on_disk() == [5]
    stop(process)
    expect process.stdout()
      == "deleted 1 segment, 100 B\ndeleted 1 segment, 100 B\ndeleted 2 segments, 200 B\n"
    expect process.stderr() == ""
  })
}

test "a finished segment that's opened again stays until it's closed" with scenarios {
  at_site("{roomy}, \"trust_settle\": {each(false, true)}", () => {
    process = start_watcher()
    main_host().run_function(() => {
      file = io.open_to_write("site/segments/2.seg") catch e { panic("{e}") }
      for reader in ["imager", "quicklook"] { report(reader, "5:0") }
      wait(10s)
      expect on_disk() == [2, 5]
      file.close() catch e { panic("{e}") }
    })

    wait(2s)
    expect on_disk() == [5]
    stop(process)
  })
}

test "another user's segments stay, since one of them may be open" with scenarios {
  at_site(one_reader, () => {
    for number in 4..=5 { remove_file(segment_path(number)) }
    for number in 1..=3 { set_owner(number, other_user) }
    report("imager", "3:0")
    main_host().run_function(() => {
      _file = io.open_to_write("site/segments/1.seg") catch e { panic("{e}") }
      process = start_watcher()
      wait(10s)
      stop(process)
      expect on_disk() == [1, 2, 3]
      expect process.stderr().lines().size == 1 and process.stderr().count("trust_settle") == 1
    })

    write_file(
      "site/ahead.json",
      `{"allowance": "1MB", "required": ["imager"], "trust_settle": true}`,
    )
    trusting = start_watcher()
    stop(trusting)
    expect on_disk() == [3] and trusting.stderr() == ""
  })
}

test "if the numbering starts again beside an old segment, the new ones aren't deleted unread"
    with scenarios {
  at_site(roomy, () => {
    for reader in ["imager", "quicklook"] { report(reader, "5:100") }
    var process = start_watcher()
    expect on_disk() == [5]

    for number in 1..=3 { write_segment(number) }
    if each(false, true) {
      stop(process)
      process = start_watcher()
    }

    wait(10s)
    expect on_disk() == [1, 2, 3, 5]
    expect process.stderr().count("written after 5.seg") == 1

    // With the old one out of the way, the readers can begin again.
    remove_file(segment_path(5))
    wait(2s)
    expect on_disk() == [1, 2, 3]
    for reader in ["imager", "quicklook"] { report(reader, "3:0") }
    wait(2s)
    stop(process)
    expect on_disk() == [3]
  })
}

test "it goes on freeing space when its output is closed" with scenarios {
  at_site(roomy, () => {
    for reader in ["imager", "quicklook"] { report(reader, "2:0") }
    process = start_watcher()
    process.close_output()
    for number in 3..=5 {
      for reader in ["imager", "quicklook"] { report(reader, "{number}:0") }
      wait(1s)
    }

    wait(1s)
    stop(process)
    expect on_disk() == [5]
    expect process.stderr() == "warning: standard output isn't taking lines, so some are lost\n"
  })
}
