// The operator's settings, from ahead.json.
import json { Json }
import settings
import time

// A number of bytes, written as "40TB" or "512GiB".
pub data ByteCount { bytes: Int }

pub ByteCount is Shown {
  fn text(self) -> Text { "{@bytes}" }
}

pub ByteCount is FromText {
  misfit = "must be a size above 0, such as 40TB or 512GiB"

  fn read(text: Str) -> ByteCount? {
    bytes = try settings.SizeBase.decimal.parse_size(text)
    if bytes > 0 { ByteCount { bytes } } else { none }
  }
}

// How much further than it has to an optional reader goes, once it has to skip.
pub type Way =
  | least
  | further(ByteCount)  // until the further segments make this much room
  | live                // as far as it can

pub Way is Shown {
  fn text(self) -> Text {
    match self {
      :least => "least"
      :further(size) => "{size}"
      :live => "live"
    }
  }
}

pub Way is FromText {
  misfit = "must be least, live or a size above 0, such as 8GB"

  fn read(text: Str) -> Way? {
    match text {
      "least" => :least
      "live" => :live
      else => :further(try ByteCount.read(text))
    }
  }
}

// It's also the name of the reader's files.
pub type ReaderName = Text where is_reader_name(it), "must be up to 100 letters, digits, - or _"

fn is_reader_name(name: Str) -> Bool {
  1 <= name.size <= 100 and name.bytes.all(b => b.is_letter() or b.is_digit() or b is '-' | '_')
}

pub data Config {
  allowance: ByteCount,
  required: List<ReaderName> = [],
  optional: List<ReaderName> = [],  // the most important first
  skip: Map<Text, Way> = Map(),     // by the name of an optional reader
  prefix: Text = "",
  suffix: Text = ".seg",
  interval: time.Seconds = 1s,  // the pause between rounds
  settle: time.Seconds = 5s,    // how long a finished segment has to have stayed the same
  window: time.Seconds = 60s,   // the time that speeds are averaged over
  lead: time.Seconds = 60s,     // readers skip if the space would last for less than this
  trust_settle: Bool = false,   // whether `settle` will do if Linux can't tell about writers
  clear_after: F64? = none,     // the age in seconds at which a .part file is a leftover
}

pub Config is Json { null_is_none = false }

// The time to allow for noticing that a reader has moved or stalled, and acting on it.
pub fn Config.delay(self) -> Duration { @interval * 3 }

fn Config.mistake(self) -> LogLine? {
  names = @required + @optional
  if names.is_empty() {
    return "it lists no readers, so all data would be deleted unread"
  }

  if names.first_where(name => names.count(other => other == name) > 1) is some(name) {
    return "the reader {name} is listed twice"
  }

  if @skip.keys().first_where(name => not @optional.any(reader => reader == name)) is some(name) {
    return "skip names {name}, which isn't an optional reader"
  }

  if @interval <= 0s { return "interval must be above 0" }
  if @window <= 0s { return "window must be above 0" }
  if @lead <= @delay() { return "lead must be more than three times interval" }
  if @settle < 0s { return "settle can't be negative" }

  // The strings "NaN" and "Infinity" are read as floats.
  if @clear_after is some(seconds) and not (0.0 < seconds < F64.infinity()) {
    return "clear_after must be a number above 0"
  }

  none
}

pub data Mistake { message: LogLine }

pub Mistake is Shown {
  fn text(self) -> LogLine { "ahead.json: {@message}" }
}

// A misspelled key is refused, since a lost "required" would have that reader's data deleted.
pub fn parse(contents: [u8]) -> Config {
  claim if succeeds { result.required.size + result.optional.size > 0 }
  claim if succeeds {
    every name in result.required { not result.optional.has(name) }
  }

  config = json.decode_strict<Config>(contents) catch e { fail Mistake { message: "{e}" } }
  if config.mistake() is some(message) { fail Mistake { message } }
  config
}
