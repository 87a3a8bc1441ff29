// Reads the readers' progress files, and acts on what they say.
part of watcher

// There's one for each reader, which is none if its file is missing or torn.
fn Watcher.read_reports(edit self) -> List<Reading?> {
  claim are_reports_of(result, @followers)

  var readings = List<Reading?>()
  for index in 0..@followers.size { readings.push(@read_report(@followers[index].reader.name)) }

  readings
}

spec fn are_reports_of(readings: [Reading?], all: [Follower]) -> Bool {
  readings.size == all.size and every index, reading in readings {
    is_report_of(all[index].reader.name, reading?.report.position)
  }
}

fn Watcher.read_report(edit self, name: Str) -> Reading? {
  claim is_report_of(name, result?.report.position)

  (contents, versions) = @site.read_progress(name) catch e {
    message = "{name} hasn't advanced: {e}"
    if e.reason is :missing { @warnings.add(message) } else { @warnings.add_fault(message) }
    return none
  }

  report = progress.parse(contents)
  if report is none {
    @warnings.add("{name} hasn't advanced: its progress file is torn")
  }

  Reading { report: try report, versions }
}

fn Watcher.follow_reader(
  edit self,
  index: Int,
  reading: Reading?,
  survey: Survey,
  now: MonotonicTime,
) {
  claim @followers.size == old @followers.size and every each, follower in @followers {
    reader = follower.reader
    before = (old @followers)[each].reader
    reader.name == before.name
      and (reader.skip_to == before.skip_to or reader.skip_to == 0)
      and (reader.position == before.position
        or reader.position is none
        or (each == index and reader.position == reading?.report.position))
  }

  // A report that isn't believed is remembered, and isn't the reader's position while that lasts.
  spec earlier = (old @followers)[index].refused_position
  claim match reading {
    some(given) => {
      position = given.report.position
      is_position = @followers[index].reader.position == position
      refusal = @followers[index].refused_position
      if earlier.covers(position, given.versions) {
        not is_position and identical(refusal, earlier)
      } else {
        is_position or refusal.has(position, given.versions.after)
      }
    }
    none => identical(@followers[index].refused_position, earlier)
  }

  claim every each, follower in @followers {
    each == index or identical(follower, (old @followers)[each])
  }

  before = @followers[index].reader
  verdict = @followers[index].judge(reading, survey, @recorder.journal)
  @followers[index].move(verdict, survey)
  match verdict {
    :no_report => {}
    :refused(_) => @warnings.add("{before.name} hasn't advanced: its position is past the data")
    :believed(report, ignored) => @record_runs(before.name, report.runs, ignored)
  }

  @followers[index].measure_speed(before, verdict, survey, @recorder.journal, @gone, now)
}
