// Sets up a site on the simulated machine, and runs the watcher there.
//
// The readers have README.md's names: imager is required, and pulsar and then quicklook are
// optional, unless a test's settings say otherwise.
import json
import server/scenarios { HostProcess, read_file, run_command, start_command, wait, write_file }
import /src/main { main_with_marks }
import /src/status { Status }
import ./machine { link }
import ./record { record_path }
import ./segment_files { write_segment }

// Runs a scene at a site that has these settings, and segments 1 to 5 of 100 bytes each.
pub fn at_site(settings: Str, scene: fn()) {
  scenarios.run(
    main_with_marks,
    autostart: false,
    files: [("site/ahead.json", "\{{settings}}")],
    () => {
      for number in 1..=5 { write_segment(number) }
      scene()
    },
  )
}

pub const one_reader = `"allowance": "1MB", "required": ["imager"]`

pub const roomy = `"allowance": "1MB", "required": ["imager"], "optional": ["quicklook"]`

// Two of the five segments have to go.
pub const tight = `"allowance": "300", "required": ["imager"], "optional": ["pulsar", "quicklook"]`

// The optional readers have these ways, and the most important is first.
pub fn settings_with(ways: [(Str, Str)], allowance: Int = 900) -> Text {
  names = ways.map(((name, _)) => "\"{name}\"").join(", ")
  skip = ways.map(((name, way)) => "\"{name}\": \"{way}\"").join(", ")
  "\"allowance\": \"{allowance}B\", \"required\": [\"imager\"], \"optional\": [{names}], "
    + "\"skip\": \{{skip}}"
}

// There are ten segments. The required reader is at the last, and pulsar and quicklook are at 1:40.
pub fn with_ten_segments(settings: Str, scene: fn()) {
  at_site(settings, () => {
    for number in 6..=10 { write_segment(number) }
    report("imager", "10:0")
    for reader in ["pulsar", "quicklook"] { report(reader, "1:40") }
    scene()
  })
}

// Starts a watcher, and gives the segments time to settle.
pub fn start_watcher() -> HostProcess {
  process = start_command("watch site")
  wait(7s)
  process
}

pub fn stop(process: HostProcess) {
  process.signal(:term)
  expect process.wait_for_exit(5s) == 0
}

pub fn report(reader: Str, line: Str) { write_file("site/progress/{reader}", "{line}\n{line}\n") }

pub fn place_readers(imager: Str, pulsar: Str, quicklook: Str) {
  for (reader, line) in [("imager", imager), ("pulsar", pulsar), ("quicklook", quicklook)] {
    report(reader, line)
  }
}

pub fn order_for(reader: Str) -> Text? { read_file("site/state/orders/{reader}") }

pub fn order_number(reader: Str) -> Int {
  (order_for(reader) else "0").trim().to_int() else panic("a bad order")
}

pub fn latest_status() -> Status {
  json.decode<Status>(read_file("site/state/status.json") else "")
}

// Makes state/ a link to a folder that's missing, as when its disk isn't mounted.
pub fn link_state_to_nothing() { link("/other/ahead", "site/state") }

pub const two_optional =
  `"allowance": "1MB", "required": ["imager"], "optional": ["pulsar", "quicklook"]`

pub const both_required = `"allowance": "1MB", "required": ["imager", "quicklook"]`

// Every command that reads these settings refuses them with the same message, and records nothing.
pub fn expect_refused(settings: Str, naming: Str) {
  at_site(settings, () => {
    result = run_command("watch site")
    expect result.exit_code == 2 and result.stdout == "" and result.stderr.contains(naming)
    for command in ["missed site", "stretches site"] { expect run_command(command) == result }
    expect read_file(record_path) is none
  })
}
