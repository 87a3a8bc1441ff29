// Corrects the record of a skip, when a reader's runs or a segment's growth show it to be wrong.
part of watcher

// Records the runs in which a reader has read something that it was told to skip, and warns of the
// ignored ones that would have changed the record.
fn Watcher.record_runs(edit self, reader: Str, runs: [Span], ignored: [Span]) {
  for run in ignored {
    if @recorder.journal.has_missed(reader, run) {
      @warnings.add("{reader}'s run to {run.to} ends past the data, and is ignored")
    }
  }

  entries = runs
    .filter(run => @recorder.journal.has_missed(reader, run))
    .map(run => Entry { at: Clock.now(), reader, event: :consumed, from: run.from, to: run.to })

  if not entries.is_empty() { _ = @recorder.add(entries, @locks, edit @warnings) }
}

// A longer skip passes segments that stay for other readers, and one may be written to again. Once
// that's deleted, its old end would hide a gap and have true reports refused.
fn Watcher.record_growth(edit self, survey: Survey) {
  var entries = List<Entry>()
  for segment in survey.segments {
    from = @recorder.journal.end_of(segment.number) else continue
    if segment.is_finished and from < segment.end() {
      entries.push(Entry { at: Clock.now(), reader: "", event: :grew, from, to: segment.end() })
    }
  }

  if not entries.is_empty() { _ = @recorder.add(entries, @locks, edit @warnings) }
}
