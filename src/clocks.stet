// Capture times, as cameras and their tools write them.
import time
import zone

// What a camera's clock showed. `local` holds the date and time as if they were in UTC.
pub data Reading { local: Moment }

// A camera whose clock was never set writes zeros.
pub fn is_undated(text: Str) -> Bool { text.is_empty() or text.starts_with("0000") }

// Reads ISO 8601, or Exif's form with colons in the date. A date alone is refused: it would pass
// for midnight, and join the picture to the evening before.
pub fn parse(text: Str) -> Reading? {
  if text.size <= "2024-05-04".size { return none }
  parsed = try zone.parse_iso8601(with_iso_date(text))
  local = parsed.local_time()
  Reading { local: local.date.at(local.time) }
}

fn with_iso_date(text: Str) -> Text {
  (date, some(rest)) = text.cut(' ') else return text
  if date.contains("T") { text } else { "{date.replace(":", "-")} {rest}" }
}

pub fn date_text(local: Moment) -> Text { "{time.date(local)}" }
pub fn second_text(local: Moment) -> Text { zone.format("%H:%M:%S", local) }

expect parse("2024:05:04 10:00:03") == parse("2024-05-04T10:00:03")
expect parse("1970-01-01 00:01")?.local == Moment.epoch() + 1m
expect parse("1970:01:01 00:00:00.25")?.local == Moment.epoch() + 250ms
expect parse("2024-05-04") is none
expect parse("2023-02-29 10:00") is none
