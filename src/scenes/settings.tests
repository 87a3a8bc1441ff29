// Which settings the commands accept. config.tests has the details of each key.
import server/scenarios { CommandResult, remove_file, run_command }
import ./helpers/record { skip_line, write_record }
import ./helpers/sites { at_site, both_required, expect_refused, one_reader, roomy, two_optional }

test "bad settings stop it from starting" with scenarios {
  at_site(`"allowance": "1MB"`, () => {
    message = "ahead: ahead.json: it lists no readers, so all data would be deleted unread\n"
    expect run_command("watch site") == CommandResult { exit_code: 2, stderr: message }
    expect run_command("watch elsewhere").exit_code == 2
  })
}

test "trust_settle has to be true or false, and spelled right" with scenarios {
  at_site("{roomy}, \"trust_settle\": {each(true, false)}", () => {
    expect run_command("missed site") == CommandResult {}
    write_record([skip_line("quicklook", "2:40", 4)])
    expect run_command("missed site") == CommandResult { stdout: "quicklook 2:40 4:0\n" }
  })

  expect_refused("{roomy}, \"trust_settle\": \"yes\"", naming: "trust_settle")
  expect_refused("{roomy}, \"trust_setle\": true", naming: "ahead.json")
}

test "a bad way to skip, or a way for a required reader, stops it from starting" with scenarios {
  (skip, naming) = each((`{"imager": "live"}`, "imager"), (`{"pulsar": "0B"}`, "skip"))
  expect_refused("{two_optional}, \"skip\": {skip}", naming)
}

test "a reader that's made required can't keep its way" with scenarios {
  expect_refused(both_required + `, "skip": {"quicklook": "live"}`, naming: "quicklook")
}

test "a bad clear_after stops it from starting" with scenarios {
  expect_refused("{roomy}, \"clear_after\": {each("0", `"soon"`)}", naming: "clear_after")
}

test "a reader can't be both required and optional" with scenarios {
  expect_refused(one_reader + `, "optional": ["pulsar", "imager"]`, naming: "twice")
}

test "lead has to be more than three times interval" with scenarios {
  expect_refused(two_optional + `, "interval": 2, "lead": 6`, naming: "lead")
}

test "a folder with no settings isn't taken for a site where nothing was missed" with scenarios {
  at_site(roomy, () => {
    remove_file("site/ahead.json")
    result = run_command("missed site")
    expect result.exit_code == 2 and result.stdout == "" and result.stderr.contains("ahead.json")
  })
}
