// Checks the rules on the printed list, for generated rolls and edits.
import ./albums
import ./edits { Edits, Join, Level, Split }
import ./generated { Device, Pause, Spot, Zone }
import ./rolls
import ./samples { Photo, dated_roll, day, london, paris, roll_of, photo }

// Time passes at each step, so the pictures stay in the order of their steps.
type SomePause = Pause where it is not :nothing

data Step { pause: SomePause, spot: Spot, device: Device }

fn photos_of(steps: [Step], start: Duration = 0s) -> List<Photo> {
  var photos = List<Photo>(), now = start
  for step in steps {
    now += step.pause.length
    photos.push(photo(now, step.spot.place, step.device.name))
  }

  photos
}

// The lines of the list on which the groups around a picture begin, and what follows its device.
data Listed { picture: Int, trip: Int?, occasion: Int, burst: Int?, location: Text }

fn Listed.shares(self, level: Level, other: Listed) -> Bool {
  match level {
    :trip => @trip is not none and @trip == other.trip
    :occasion => @occasion == other.occasion
    :burst => @picture == other.picture or (@burst is not none and @burst == other.burst)
  }
}

// Reads the list back by its indentation, and checks each heading's count and cover on the way.
fn print_and_read(photos: [Photo], edits: Edits) -> List<Listed> {
  roll = roll_of(photos)
  lines = render(
    roll,
    Labels(roll.pictures),
    albums.arrange(roll, edits),
    Choices.empty(),
    :pictures,
  )
    .lines()
    .map(line => "{line}")
  var listed = List<Listed>(), open = List<Int>()
  for number, line in lines {
    open.truncate((line.size - line.trim_start().size) / 2)
    if name_on(line) is some(picture) {
      listed.push(Listed {
        picture,
        trip: heading(lines, open, "Trip"),
        occasion: heading(lines, open, "Occasion") else panic("a picture is outside any occasion"),
        burst: heading(lines, open, "Burst"),
        location: line.cut(')').1 else panic("each photo has a device"),
      })
    }

    open.push(number)
  }

  for number, line in lines {
    (_, some(cover)) = line.cut_text(", cover ") else continue
    inside = listed.filter(
      member => member.trip == number or member.occasion == number or member.burst == number
    )
    expect line.contains(", {inside.size} picture")
    expect inside.any(member => "{member.picture}" == cover)
  }

  listed.sorted_by(member => member.picture)
}

fn name_on(line: Str) -> Int? {
  if line.trim()[0].is_digit() { (try line.words().get(1)).to_int() } else { none }
}

fn heading(lines: [Text], open: [Int], kind: Str) -> Int? {
  open.first_where(number => lines[number].trim().starts_with(kind))
}

// Fits generated edits to a roll of `count` pictures.
fn edits_of(count: Size, cuts: [(Level, u8)], ties: [(Level, u8, u8)]) -> Edits {
  joins = ties.map(((level, from, length)) => {
    start = Int(from) % count
    Join { level, span: Span { start, end: min(start + 1 + Int(length) % 4, count) }, line: 1 }
  })

  // A split that contradicts a join is refused, which edits.tests covers.
  splits = cuts
    .map(((level, at)) => Split { level, at: Int(at) % count, line: 1 })
    .filter(split => {
      _ = Edits([split], joins) catch _ { return false }
      true
    })

  Edits(splits, joins)
}

test "each picture is listed once, and every edit stands" (
  first: Step,
  rest: List<Step>,
  cuts: List<(Level, u8)>,
  ties: List<(Level, u8, u8)>,
) {
  photos = photos_of([first] + rest)
  count = photos.size
  edits = edits_of(count, cuts, ties)
  listed = print_and_read(photos, edits)
  expect listed.map(member => member.picture) == List.filled_by(count, at => at)
  for join in edits.joins {
    for member in listed[join.span.start..join.span.end] {
      expect member.shares(join.level, listed[join.span.start])
    }
  }

  for split in edits.splits {
    for before in listed[..split.at] {
      expect not listed[split.at..].any(after => after.shares(split.level, before))
    }
  }
}

// The claims are about the album, so this carries them over to what the owner reads.
test "the list has just the album's groups and locations" (
  first: Step,
  rest: List<Step>,
  cuts: List<(Level, u8)>,
  ties: List<(Level, u8, u8)>,
) {
  photos = photos_of([first] + rest)
  edits = edits_of(photos.size, cuts, ties)
  album = albums.arrange(roll_of(photos), edits)
  listed = print_and_read(photos, edits)
  leaders = album.occasions.flat_map(occasion => occasion.leaders)
  for at, member in listed {
    own = photos[at].place.map(place => " at {place.text()}")
    borrowed = album.lenders[at].map(fix => " near {fix.place.text()}, from {fix.at}")
    expect member.location == (own else borrowed else "")

    for to, other in listed {
      expect member.shares(:trip, other) == album.trips.any(trip => trip.has(at) and trip.has(to))
      expect member.shares(:occasion, other)
        == album.occasions.any(occasion => occasion.span.has(at) and occasion.span.has(to))
      expect member.shares(:burst, other) == (leaders[at] == leaders[to])
    }
  }
}

test "the groups are the same wherever midnight falls" (steps: List<Step>, minutes: u16) {
  expect print_and_read(photos_of(steps, Int(minutes) * 1m), Edits([], []))
    == print_and_read(photos_of(steps), Edits([], []))
}

table Letter    | text: Str {
  plain         | "a"
  right_to_left | "\u{200f}"
  left_to_right | "\u{200e}"
  line_break    | "\n"
  replacement   | "\u{fffd}"
}

test "each picture's label, as it's printed, means that picture alone" (names: List<[Letter; 2]>) {
  records = List.filled_by(names.size, at => {
    name = names[at].map(letter => letter.text).join("")
    reading = clocks.Reading { local: Moment.epoch() + at / 2 * 1m }
    rolls.Record(name, device: "{at.zero_pad(6)}", reading, place: none)
  })

  roll = dated_roll(records)
  labels = Labels(roll.pictures)
  list = render(roll, labels, albums.arrange(roll, Edits([], [])), Choices.empty(), :pictures)
  printed = list.lines().filter(line => line.ends_with(")")).map(line => line.words().list()[1])
  expect printed.size == names.size
  for at, label in printed { expect labels.find(label) == [at] }
}

test "a trip's distance is from the home of its time" {
  roll = roll_of(List.filled_by(100, week => {
    photo(day * 7 * week, if week < 50 or week == 80 { london } else { paris })
  }))

  list = render(
    roll,
    Labels(roll.pictures),
    albums.arrange(roll, Edits([], [])),
    Choices.empty(),
    :trips,
  )
  expect list.contains("near 51.5074,-0.1278, 344 km from home")
}

// The same moment, on a clock that's set to the zone.
fn in_zone(taken: Photo, zone: Zone) -> Photo {
  Photo { ..taken, after: taken.after + zone.offset, offset: zone.offset }
}

// A step with `at_once` is at the same instant as the one before it.
data ZonedStep { step: Step, zone: Zone, at_once: Bool }

test "the groups are the same whatever zones the times are written in" (steps: List<ZonedStep>) {
  var plain = List<Photo>(), zoned = List<Photo>(), now = 0s
  for ZonedStep { step, zone, at_once } in steps {
    if not at_once { now += step.pause.length }
    taken = photo(now, step.spot.place, step.device.name)
    plain.push(taken)
    zoned.push(in_zone(taken, zone))
  }

  expect print_and_read(zoned, Edits([], [])) == print_and_read(plain, Edits([], []))
}

// A step without a zone has no offset, and takes one from the pictures around it.
test "the groups are the same wherever midnight falls, when offsets are lent" (
  steps: List<(Step, Zone?)>,
  minutes: u16,
) {
  var photos = photos_of(steps.map(((step, _)) => step))
  for at, (_, zone) in steps { photos[at].offset = zone?.offset }
  later = photos.map(taken => Photo { ..taken, after: taken.after + Int(minutes) * 1m })
  expect print_and_read(later, Edits([], [])) == print_and_read(photos, Edits([], []))
}
