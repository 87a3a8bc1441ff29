// Writes the site's record, and reads it back.
import json
import server/scenarios { read_file, run_command, write_file }
import /src/journal { Entry }
import /src/positions { Position }
import ./segment_files { numbers }

pub const record_path = "site/state/missed.jsonl"

pub fn write_record(lines: [Text]) { write_file(record_path, lines.join("\n") + "\n") }

// Lines are spelled out here, and not by the program's encoder, so that a change of format shows.
pub fn journal_line(reader: Str, event: Str, from: Str, to: Str, more: Str = "") -> Text {
  `{"at":"2027-01-08T01:00:00Z",`
    + "\"reader\":\"{reader}\",\"event\":\"{event}\",\"from\":\"{from}\",\"to\":\"{to}\"{more}}"
}

// A skip past segments of 100 bytes.
pub fn skip_line(reader: Str, from: Str, to: Int) -> Text {
  first = Position.read(from) else panic("a position")
  ends = numbers(first.segment, to - 1).map(number => "{number}:100")
  journal_line(reader, "skip", from, "{to}:0", ",\"ends\":{json.encode(ends)}")
}

// What a crash leaves of a line.
pub fn cut_short(line: Str) -> Text { line[..50] }

pub fn journal_entries() -> List<Entry> {
  (read_file(record_path) else "").lines().map(line => json.decode<Entry>(line))
}

pub fn missed_data() -> Text { run_command("missed site").stdout }

// The segments, of 100 bytes each, that the record says that the reader missed any of.
pub fn missed_segments(reader: Str) -> List<Int> {
  var found = List<Int>()
  for line in missed_data().lines().filter(line => line.starts_with("{reader} ")) {
    [from, to] = line.words().filter_map(word => Position.read(word)) else panic("a gap")
    found += numbers(from.segment + from.offset / 100, to.segment - 1)
  }

  found
}
