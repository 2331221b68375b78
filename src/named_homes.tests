import ./albums
import ./clocks
import ./edits { Edits }
import ./samples { Shot, day, london, paris, place, roll_of, sydney }

fn home_from(seen: Place, day_number: Int?) -> NamedHome {
  NamedHome {
    place: seen,
    since: day_number.map(n => time.date(Moment.epoch() + day * n)),
    line: 1,
  }
}

// The home at each picture.
fn homes_along(shots: [Shot], named: [NamedHome]) -> List<Place?> {
  var all_named = NamedHomes.empty()
  for home in named { all_named.add(home) }
  album = albums.arrange(roll_of(shots), Edits([], [], all_named))
  List.filled_by(shots.size, at => homes.place_at(album.homes, at))
}

test "a home takes over at midnight by the clock, and stays though the date goes back" {
  shots = [
    Shot { after: day - 1ms, offset: 11h },
    Shot { after: day, offset: 11h },
    Shot { after: day - 5h, offset: -8h },
  ]

  expect homes_along(shots, [home_from(paris, 1), home_from(london, none)])
    == [london, paris, paris]
}

test "of the homes that began before the roll, the latest is home" {
  named = [home_from(paris, -1), home_from(london, none), home_from(sydney, -9)]
  expect homes_along([Shot { after: 0s }], named) == [paris]
}

// The ticket's rule, which walks through the roll and reads each picture's date as it's printed.
fn plain_homes(pictures: [Picture], named: [NamedHome]) -> List<Place?> {
  var latest_date = "", found = List<Place?>()
  for picture in pictures {
    latest_date = max(latest_date, clocks.date_text(picture.local))
    current = named.filter(home => home.date_text() <= latest_date).max_by(home => home.date_text())
    found.push(current?.place else named.min_by(home => home.date_text())?.place)
  }

  found
}

fn NamedHome.date_text(self) -> Text { @since.map(date => "{date}") else "" }

test "home follows the dates, in any order of lines and wherever the pictures were" (
  taken: List<(u8, i8, Bool)>,
  first: u8?,
  rest: List<u8?>,
) {
  shots = taken.map(((hours, offset, is_abroad)) => Shot {
    after: Int(hours) * 1h,
    offset: Int(offset) % 13 * 1h,
    place: if is_abroad { paris } else { london },
  })

  // The days run from before the roll to after it.
  days = Set.of(([first] + rest).map(number => number.map(n => Int(n) % 16 - 2))).keys()
  named = List.filled_by(days.size, i => home_from(place(1.0, F64(i)), days[i]))
  expect homes_along(shots, named) == plain_homes(roll_of(shots).pictures, named)
  for number in days {
    expect homes_along([], named + [home_from(sydney, number)]) fails SameDate { .. }
  }
}
