// Capture times, as cameras and their tools write them.
import time
import zone

// What a camera's clock showed. `local` holds the date and time as if they were in UTC.
// `offset` is how far ahead of UTC the clock was, if the table says.
// `extra_nanos` is the part of the fraction below a millisecond, which only tells shots apart.
pub data Reading { local: Moment, offset: Duration? = none, extra_nanos: Int = 0 }

const separators = ascii_set(" :-")

// A camera whose clock was never set writes zeros, or leaves the digits blank.
pub fn is_undated(text: Str) -> Bool {
  text.trim_chars(separators).is_empty() or text.starts_with("0000")
}

// Reads ISO 8601, or Exif's form with colons in the date. A date alone is refused: it would pass
// for midnight, and join the picture to the evening before. So is an hour alone, since the minutes
// of 10-05 would pass for an offset.
pub fn parse(text: Str) -> Reading? {
  iso = with_iso_date(text)
  if not has_minutes(iso) { return none }
  parsed = try zone.parse_iso8601(iso)
  local = parsed.local_time()
  Reading {
    local: local.date.at(local.time),
    offset: parsed.offset.map(seconds => seconds * 1s),
    extra_nanos: parsed.extra_nanos,
  }
}

fn with_iso_date(text: Str) -> Text {
  (date, some(rest)) = text.cut(' ') else return text
  if date.contains("T") { text } else { "{date.replace(":", "-")} {rest}" }
}

const before_hour = ascii_set("Tt ")

// The hour's two digits are followed by a colon, or in the basic form, by the minutes themselves.
fn has_minutes(iso: Str) -> Bool {
  iso.find_in(before_hour) is some(at) and iso.get(at + 3) is some(':' | '0'..='9')
}

// Reads a sign, any number of hours, `:MM` and perhaps `:SS`. Hours that are too many for a
// Duration give the longest one, which takes any time out of the years that can be written.
pub fn parse_shift(text: Str) -> Duration? {
  unsigned = try (text.strip_prefix("+") else text.strip_prefix("-"))
  (hours, minutes, seconds) = match unsigned.split(':').list() {
    [hh, mm] => (hh, mm, "00")
    [hh, mm, ss] => (hh, mm, ss)
    else => return none
  }

  length = (try hours.bytes.parse_size_clamped()) * 1h
    + (try sixtieths(minutes)) * 1m
    + (try sixtieths(seconds)) * 1s
  if text.starts_with("-") { -length } else { length }
}

fn sixtieths(digits: Str) -> Int? {
  number = try digits.parse_digits(10)
  if digits.size == 2 and number < 60 { number } else { none }
}

// Returns an offset for each reading. They have to be in order of their local times.
//
// A phone usually records its offset and a camera doesn't, so a reading without one takes its
// neighbors'. Where those differ, the clock is taken to have changed in the longest pause between
// them, so that the change doesn't land in the middle of an occasion.
pub fn offsets(readings: [Reading]) -> List<Duration> {
  claim result.size == readings.size
  claim every at, reading in readings {
    if reading.offset is some(own) { result[at] == own }
  }

  var found = List.filled(readings.size, 0s), previous: Size? = none
  for at, reading in readings {
    // The readings so far keep their own offsets, and `previous` is the last that has one.
    invariant every i in 0..at {
      if readings[i].offset is some(own) {
        found[i] == own and previous is some(known) and i <= known
      }
    }

    offset = reading.offset else continue
    change = previous.map(known => longest_pause(known, at, i => readings[i].local)) else 0
    for i in change..=at { found[i] = offset }
    if previous is some(known) {
      for i in known..change { found[i] = found[known] }
    }

    previous = at
  }

  if previous is some(known) {
    for i in known..readings.size { found[i] = found[known] }
  }

  found
}

// Returns the position that ends the longest pause from `first` to `last`, or the first such.
pub fn longest_pause(first: Size, last: Size, time_at: fn(Size) -> Moment) -> Size {
  require first < last
  claim first < result <= last
  claim every at in first + 1..last + 1 {
    time_at(at) - time_at(at - 1) <= time_at(result) - time_at(result - 1)
  }

  var longest = first + 1
  for at in first + 1..=last {
    if time_at(at) - time_at(at - 1) > time_at(longest) - time_at(longest - 1) { longest = at }
  }

  longest
}

pub fn date_text(local: Moment) -> Text { "{time.date(local)}" }
pub fn minute_text(local: Moment) -> Text { zone.format("%H:%M", local) }
pub fn second_text(local: Moment) -> Text { zone.format("%H:%M:%S", local) }

expect parse("2024:05:04 10:00:03") == parse("2024-05-04T10:00:03")
expect parse("1970-01-01 00:01")?.local == Moment.epoch() + 1m
expect parse("1970:01:01 00:00:00.25")?.local == Moment.epoch() + 250ms
expect parse("2024:05:04 10:00:03-05:30")?.offset == -330m
expect parse("2024-05-04") is none
expect parse("2023-02-29 10:00") is none
