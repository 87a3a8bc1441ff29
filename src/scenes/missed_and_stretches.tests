// What `missed` and `stretches` print for a given record.
import server/scenarios { CommandResult, read_file, run_command, write_file }
import ./helpers/record { cut_short, journal_line, record_path, skip_line, write_record }
import ./helpers/sites {
  at_site, both_required, expect_refused, link_state_to_nothing, roomy, settings_with, two_optional,
}

test "missed lists the gaps, and warns of a damaged line" with scenarios {
  at_site(roomy, () => {
    expect run_command("missed site") == CommandResult {}
    expect run_command("missed elsewhere").exit_code == 2

    line = journal_line("quicklook", "skip", "3:40", "5:0")
    write_file(record_path, "{line}\n{cut_short(line)}")
    result = run_command("missed site")
    expect result.stdout == "quicklook 3:40 5:0\n"
      and result.stderr.contains("line 2 of missed.jsonl")
  })
}

test "missed and stretches fail if the record's disk is away" with scenarios {
  at_site(roomy, () => {
    link_state_to_nothing()
    result = run_command(each("missed site", "stretches site"))
    expect result.exit_code == 1 and result.stderr.contains("site/state")
  })
}

// Runs `stretches` with this `skip` setting and record, which it has to leave as it is.
fn stretches_of(skip: Str, lines: [Text]) -> CommandResult {
  var outcome = CommandResult {}
  at_site("{two_optional}, \"skip\": {skip}", () => {
    if not lines.is_empty() { write_record(lines) }
    before = read_file(record_path)
    outcome = run_command("stretches site")
    expect read_file(record_path) == before
    gaps = run_command("missed site")
    expect outcome.exit_code == gaps.exit_code and outcome.stderr == gaps.stderr
  })

  outcome
}

test "stretches lists what's between each reader's gaps" with scenarios {
  result = stretches_of(`{"pulsar": "200B", "quicklook": "live"}`, [
    skip_line("quicklook", "1:10", 6),
    skip_line("pulsar", "2:40", 5),
    skip_line("quicklook", "6:70", 13),
    skip_line("pulsar", "12:30", 15),
    skip_line("pulsar", "20:0", 23),
  ])
  expect result
    == CommandResult { stdout: "pulsar 5:0 12:30 7\npulsar 15:0 20:0 5\nquicklook 6:0 6:70 0\n" }
}

test "a gap with no data doesn't break a stretch, and one gap makes none" with scenarios {
  result = stretches_of(`{"pulsar": "least"}`, [
    skip_line("pulsar", "1:50", 3),
    skip_line("pulsar", "5:20", 6),
    journal_line("pulsar", "consumed", "3:0", "5:100"),
    skip_line("pulsar", "8:60", 10),
    journal_line("quicklook", "skip", "9:0", "10:0"),
    journal_line("pulsar", "consumed", "6:0", "8:100"),
  ])
  expect result == CommandResult { stdout: "pulsar 3:0 8:100 6\n" }
}

test "a run inside a gap is a stretch, and a damaged line gets a warning" with scenarios {
  result = stretches_of(`{}`, [
    skip_line("pulsar", "2:40", 9),
    cut_short(skip_line("pulsar", "9:0", 10)),
    journal_line("pulsar", "consumed", "4:0", "6:99"),
  ])
  expect result.exit_code == 0 and result.stdout == "pulsar 4:0 6:99 2\n"
  expect result.stderr.contains("damaged")
}

test "stretches needs good settings, but no record" with scenarios {
  expect stretches_of(`{}`, []) == CommandResult {}
  expect_refused(two_optional + `, "skip": {"pulsr": "8GB"}`, naming: "pulsr")
}

test "missed and stretches go by runs in any order, for a required reader too" with scenarios {
  at_site(settings_with([("quicklook", "live")]), () => {
    skip = skip_line("quicklook", "1:40", 8)
    lines = [
      skip,
      journal_line("quicklook", "consumed", "6:0", "6:50"),
      journal_line("quicklook", "consumed", "3:0", "4:100"),
    ]
    write_record(lines)
    expect run_command("stretches site")
      == CommandResult { stdout: "quicklook 3:0 4:100 2\nquicklook 6:0 6:50 0\n" }

    write_file("site/ahead.json", "\{{both_required}}")
    write_record([skip, journal_line("quicklook", "consumed", "3:0", "8:0")])
    expect run_command("missed site") == CommandResult { stdout: "quicklook 1:40 3:0\n" }
  })
}

test "a gap that had no data is listed once its segment has grown" with scenarios {
  at_site(two_optional, () => {
    write_record([
      skip_line("pulsar", "2:40", 3),
      journal_line("pulsar", "consumed", "2:0", "2:100"),
      skip_line("pulsar", "5:10", 6),
      journal_line("pulsar", "consumed", "3:0", "5:100"),
      journal_line("", "grew", "2:100", "2:120"),
    ])
    expect run_command("missed site") == CommandResult { stdout: "pulsar 2:100 3:0\n" }
  })
}

test "missed reads on past a damaged line, and lists a reader that has left the settings"
    with scenarios {
  at_site(two_optional, () => {
    write_record([
      skip_line("quicklook", "1:40", 3),
      journal_line("quicklook", "skip", "3:0", "9:0").trim_suffix(`:0"}`),
      journal_line("quicklook", "skip", "1:40", "5:0", `,"ends":["3:100","4:100"]`),
      journal_line("archive", "skip", "4:70", "5:0"),
    ])
    result = run_command("missed site")
    expect result.exit_code == 0 and result.stdout == "archive 4:70 5:0\nquicklook 1:40 5:0\n"
    expect result.stderr.contains("line 2")
  })
}
