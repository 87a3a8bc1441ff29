fn mistake_in(members: Str) -> Text {
  _ = parse("\{{members}}") catch e { return "{e}" }
  "accepted"
}

test "sizes and times are read" {
  config = parse(`{"allowance": "1.5TB", "optional": ["b", "a"], "interval": 0.25}`)
  expect config.allowance.bytes == 1_500_000_000_000 and config.interval == 250ms
  expect config.optional == ["b", "a"] and config.settle == 5s
  expect parse(`{"allowance": "2KiB", "required": ["a"]}`).allowance.bytes == 2048
}

test "each mistake is named" {
  (members, expected) = each(
    (`"required": ["a"]`, "allowance"),
    (`"allowance": "0", "required": ["a"]`, "must be a size"),
    (`"allowance": "1GB"`, "no readers"),
    (`"allowance": "1GB", "requried": ["a"], "optional": ["b"]`, "requried"),
    (`"allowance": "1GB", "required": ["a"], "required": ["b"]`, "required"),
    (`"allowance": "1GB", "required": ["a"], "optional": ["a"]`, "listed twice"),
    (`"allowance": "1GB", "required": ["../a"]`, "letters, digits"),
    (`"allowance": "1GB", "required": ["a"], "interval": 0`, "interval"),
    (`"allowance": "1GB", "required": ["a"], "window": 0`, "window"),
    (`"allowance": "1GB", "required": ["a"], "lead": 3`, "lead"),
    (`"allowance": "1GB", "required": ["a"], "settle": -1`, "settle"),
  )
  expect mistake_in(members).contains(expected)
}

const two_readers = `"allowance": "1GB", "required": ["imager"], "optional": ["pulsar"]`

test "a way to skip is least, live or a size" {
  (text, way) = each(
    ("least", Way.least),
    ("live", Way.live),
    ("8GB", Way.further(ByteCount { bytes: 8_000_000_000 })),
    ("1.5KiB", Way.further(ByteCount { bytes: 1536 })),
    ("1", Way.further(ByteCount { bytes: 1 })),
  )
  expect parse("\{{two_readers}, \"skip\": \{\"pulsar\": \"{text}\"}}").skip.get("pulsar") == way
  expect Way.read("{way}") == way
}

test "any other value is refused, with a message that names skip" {
  value = each(`"0B"`, `"-1GB"`, `"Live"`, `""`, `"99999999TB"`, "200", "true", "null", `["live"]`)
  skip = each(value, "\{\"pulsar\": {value}}")
  expect mistake_in("{two_readers}, \"skip\": {skip}").contains("skip")
}

test "a way for anyone but an optional reader is refused, with a message that names the reader" {
  name = each("imager", "pulsr", "Pulsar", "no such/reader")
  way = each("least", "live", "8GB")
  expect mistake_in("{two_readers}, \"skip\": \{\"{name}\": \"{way}\"}").contains(name)
}

test "clear_after is any number of seconds above 0, and is off by default" {
  (text, seconds) = each(("3600", 3600.0), ("0.5", 0.5), ("1e-9", 1e-9), ("1e300", 1e300))
  expect parse("\{{two_readers}, \"clear_after\": {text}}").clear_after == seconds
  expect parse("\{{two_readers}}").clear_after is none
}

test "any other clear_after is refused, with a message that names it" {
  value = each("0", "-0.0", "-1", `"soon"`, `"3600"`, `"NaN"`, `"Infinity"`, "true", "null", "[1]")
  expect mistake_in("{two_readers}, \"clear_after\": {value}").contains("clear_after")
}
