import ./generated { Pause, Zone }

// These are few, so that the longest pauses often tie.
type CommonPause = Pause where it is :nothing | :walk | :afternoon | :night | :weekend

// The rule in NOTES.md, for one reading at a time.
fn plain_offset(readings: [Reading], at: Size) -> Duration {
  if readings[at].offset is some(own) { return own }
  positions = List.filled_by(readings.size, i => i)
  known = positions.filter(i => readings[i].offset is not none)
  source = match (known.last_where(i => i < at), known.first_where(i => i > at)) {
    (some(before), some(after)) => {
      change = positions[before + 1..after + 1].max_by(i => {
        (readings[i].local - readings[i - 1].local, -i)
      }) else panic("there's a pause between them")

      if at < change { before } else { after }
    }
    (some(only), none) | (none, some(only)) => only
    (none, none) => return 0s
  }

  readings[source].offset else panic("it's known")
}

test "offsets are lent by the plain rule, at any hour" (
  minutes: u16,
  steps: List<(CommonPause, Zone?)>,
) {
  var readings = List<Reading>(), local = Moment.epoch() + Int(minutes) * 1m
  for (pause, zone) in steps {
    local += pause.length
    readings.push(Reading { local, offset: zone?.offset })
  }

  expect offsets(readings) == List.filled_by(readings.size, at => plain_offset(readings, at))
}

test "a second passes across midnight, and no more" {
  (before, after) = each(
    ("2023:12:31 23:59:59", "2024:01:01 00:00:00"),
    ("2024-02-28T23:59:59+09:00", "2024-02-29T00:00:00+09:00"),
    ("2024-02-29T23:59:59 -08:00", "2024-02-29T24:00:00 -08:00"),
    ("1969-12-31 23:59:59", "1970-01-01 00:00:00"),
    ("9999-12-30 23:59:59Z", "9999-12-31 00:00:00Z"),
  )
  first = parse(before) else panic("it's a time")
  expect parse(after) == Reading { ..first, local: first.local + 1s }
}

// The ways to write 2024-05-04, and what each puts between the parts of a time of day.
table Form | date: Str     | mark: Str {
  spaced   | "2024-05-04 " | ":"
  exif     | "2024:05:04 " | ":"
  iso      | "2024-05-04T" | ":"
  lower    | "2024-05-04t" | ":"
  basic    | "20240504T"   | ""
  week     | "2024-W18-6T" | ":"
  ordinal  | "2024125T"    | ""
}

table Ending | text: Str           | offset: Duration? {
  nothing    | ""                  | none
  utc        | "Z"                 | 0s
  hours      | "-05"               | -5h
  run_on     | "+0530"             | 330m
  colon      | "-05:30"            | -330m
  tagged     | "+08:00[GMT+08:00]" | 8h
}

type Hour = Int where 0 <= it < 24
type Sixtieths = Int where 0 <= it < 60

test "a time is read just when it has its minutes, and then as it was written" (
  hour: Hour,
  minute: Sixtieths,
  second: Sixtieths,
  form: Form,
  ending: Ending,
) {
  count = each(0..4)
  written = [hour, minute, second].first_items(count).map(part => part.zero_pad(2)).join(form.mark)
  reading = parse("{form.date}{written}{ending.text}")
  if count < 2 {
    expect reading is none
  } else {
    midnight = Moment.from_seconds(1_714_780_800)
    local = midnight + hour * 1h + minute * 1m + if count == 3 { second * 1s } else { 0s }
    expect reading == Reading { local, offset: ending.offset }
  }
}

test "a shift's sign covers its minutes and seconds, and it may have any number of hours" {
  expect parse_shift(each("+9:00", "+09:00:00", "+0000000000000000000000009:00")) == 9h
  expect parse_shift("-0:02:30") == -150s
  expect parse_shift("+87600:59:59") == 87601h - 1s
}

test "a shift needs a sign, and two digits under 60 for its minutes and seconds" {
  expect parse_shift(each("", "+", "9:00", "+9", "+:00", "+-9:00", "--9:00", "+9.5:00")) is none
  digits = each("", "0", "000", "60", "+1", "-1", "1.", "00:00:00")
  expect parse_shift("{each("+9:", "+9:00:")}{digits}") is none
}
