// A site and a segment folder each have one watcher at most.
import io
import server/scenarios {
  CommandResult, main_host, read_file, run_command, start_command, wait, write_file,
}
import /src/main { main_with_marks }
import ./helpers/machine { link }
import ./helpers/segment_files { on_disk, write_segment }
import ./helpers/sites { at_site, one_reader, report, roomy, start_watcher, stop }

test "a second watcher refuses to start" with scenarios {
  at_site(roomy, () => {
    process = start_watcher()
    expect run_command("watch site")
      == CommandResult { exit_code: 1, stderr: "ahead: another watcher is running on this site\n" }
    stop(process)
  })
}

const folder_is_taken = "ahead: another watcher is running on this segment folder\n"

test "a second site can't watch the same segment folder" with scenarios {
  at_site(one_reader, () => {
    write_segment(6)
    report("imager", "2:0")
    process = start_watcher()
    write_file("rival/ahead.json", `{"allowance": "1MB", "required": ["imager"]}`)
    write_file("rival/progress/imager", "6:0\n6:0\n")
    link("/here/site/segments", "rival/segments")
    rival = start_command("watch rival")
    wait(10s)
    expect on_disk() == [2, 3, 4, 5, 6]
    expect rival.exit_code() == 1 and rival.stderr() == folder_is_taken

    process.signal(:kill)
    report("imager", "3:0")
    stop(start_watcher())
    expect on_disk() == [3, 4, 5, 6]
  })
}

type SiteName = site | rival
type Target = east | west | link_to_east | nowhere
type Relinks = List<(SiteName, Target)> where it.size <= 6

table path_to(target: Target) -> Path {
  :east         => "/here/east"
  :west         => "../west"
  :link_to_east => "../link_to_east"
  :nowhere      => "../nowhere"
}

fn Target.folder(self) -> Target {
  if self is :link_to_east { :east } else { self }
}

test "however two sites' folders come and go, a watcher leaves just if its folder is taken" (
  relinks: Relinks,
) with scenarios {
  set_time_limit(120s)
  settings = `{"allowance": "1", "optional": ["quicklook"], "settle": 0}`
  files: List<(Str, [u8])> = [("site/ahead.json", settings), ("rival/ahead.json", settings)]
  scenarios.run(main_with_marks, autostart: false, files: files, () => {
    for folder in ["east", "west"] { write_file("{folder}/1.seg", "data") }
    link("/here/east", "link_to_east")
    var watchers = SiteName.all.map(name => start_command("watch {name.name}"))

    // The folder that each watcher last saw.
    var held: List<Target?> = [none, none]
    for (name, target) in relinks {
      (own, other) = (Int(name), 1 - Int(name))
      main_host().run_function(() => io.remove("./{name.name}/segments") catch e { panic("{e}") })
      link(path_to(target), "./{name.name}/segments")
      if watchers[own].exit_code() is not none {
        watchers[own] = start_command("watch {name.name}")
      }

      // Whoever watches a folder now has a reader to skip, and a segment to delete.
      for folder in ["east", "west"] {
        for number in 1..=2 { write_file("{folder}/{number}.seg", "data") }
      }

      printed = watchers[own].stdout()
      wait(2s)
      if held[other] == target.folder() {
        expect watchers[own].exit_code() == 1 and watchers[own].stdout() == printed
        expect watchers[own].stderr().ends_with(folder_is_taken)
        held[own] = none
      } else {
        expect watchers[own].exit_code() is none
        expect read_file("{target.folder().name}/1.seg") is none
        if target is not :nowhere { held[own] = target.folder() }
      }

      if held[other] is not none { expect watchers[other].exit_code() is none }
    }
  })
}

test "a site whose state is in its segment folder doesn't keep itself out" with scenarios {
  at_site(roomy, () => {
    link("/here/site/segments", "site/state")
    for reader in ["imager", "quicklook"] { report(reader, "3:0") }
    stop(start_watcher())
    expect on_disk() == [3, 4, 5]
  })
}
