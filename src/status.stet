// What the watcher saw in its latest round. It's saved for the operator and for monitoring, and
// the next run takes the readers' last known positions from it.
import json { Json }
import printf
import time
import unicode
import ./positions { Position }

pub data Status {
  at: Moment,
  used_bytes: Int,
  limit_bytes: Int,  // the allowance, or less if the disk doesn't have that much room
  bytes_per_second: F64,
  full_in_seconds: F64?,  // none if the space lasts
  readers: List<ReaderStatus>,
}

pub data ReaderStatus {
  name: Text,
  is_required: Bool,
  position: Position?,
  unread_bytes: Int,
  bytes_per_second: F64,
}

pub Status is Json { is_saved = true }

fn size_text(bytes: Int) -> Text { printf.format_size(bytes, :decimal) }

fn speed_text(speed: F64) -> Text { "{size_text(speed.to_int_clamped(0, Int.max_value()))}/s" }

pub fn Status.describe(self) -> Text {
  outlook = match @full_in_seconds {
    none => "The space lasts at these speeds."
    some(seconds) if seconds < 1.0 => "The space has run out."
    some(seconds) => {
      left = Duration.from_seconds(seconds.to_int_clamped(0, Int.max_value()))
      "The space runs out in {time.format_duration(left)} at these speeds."
    }
  }

  var rows: List<List<Text>> = [["reader", "kind", "position", "unread", "speed"]]
  for reader in @readers {
    rows.push([
      reader.name,
      if reader.is_required { "required" } else { "optional" },
      if reader.position is some(position) { "{position}" } else { "unknown" },
      size_text(reader.unread_bytes),
      speed_text(reader.bytes_per_second),
    ])
  }

  """
    As of {@at}, {size_text(@used_bytes)} of {size_text(@limit_bytes)} is used.
    The telescope writes {speed_text(@bytes_per_second)}. {outlook}

    {unicode.format_table(rows, [:left, :left, :left, :right, :right])}
    """
}
