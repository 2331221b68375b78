import ./albums
import ./clocks
import ./edits { Edits }
import ./samples { Photo, day, london, paris, place, roll_of, sydney }

fn home_from(seen: Place, day_number: Int?) -> NamedHome {
  NamedHome {
    place: seen,
    since: day_number.map(n => time.date(Moment.epoch() + day * n)),
    line: 1,
  }
}

// The home at each picture.
fn homes_along(photos: [Photo], named: [NamedHome]) -> List<Place?> {
  var all_named = NamedHomes.empty()
  for home in named { all_named.add(home) }
  album = albums.arrange(roll_of(photos), Edits([], [], all_named))
  List.filled_by(photos.size, at => homes.place_at(album.homes, at))
}

test "a home takes over at midnight by the clock, and stays though the date goes back" {
  photos = [
    Photo { after: day - 1ms, offset: 11h },
    Photo { after: day, offset: 11h },
    Photo { after: day - 5h, offset: -8h },
  ]

  expect homes_along(photos, [home_from(paris, 1), home_from(london, none)])
    == [london, paris, paris]
}

test "of the homes that began before the roll, the latest is home" {
  named = [home_from(paris, -1), home_from(london, none), home_from(sydney, -9)]
  expect homes_along([Photo { after: 0s }], named) == [paris]
}

// README.md's rule for dated homes. This walks through the roll, and reads each picture's date as
// it's printed.
fn plain_homes(pictures: [Picture], named: [NamedHome]) -> List<Place?> {
  var latest_date = "", found = List<Place?>()
  for picture in pictures {
    latest_date = max(latest_date, clocks.date_text(picture.reading.local))
    current = named.filter(home => home.date_text() <= latest_date).max_by(home => home.date_text())
    found.push(current?.place else named.min_by(home => home.date_text())?.place)
  }

  found
}

fn NamedHome.date_text(self) -> Text { @since.map(date => "{date}") else "" }

test "home follows the dates, in any order of lines and wherever the pictures were" (
  taken: List<(u8, i8, Bool)>,
  first: u8?,
  rest: List<u8?>,
) {
  photos = taken.map(((hours, offset, is_abroad)) => Photo {
    after: Int(hours) * 1h,
    offset: Int(offset) % 13 * 1h,
    place: if is_abroad { paris } else { london },
  })

  // The days run from before the roll to after it.
  days = Set.of(([first] + rest).map(number => number.map(n => Int(n) % 16 - 2))).keys()
  named = List.filled_by(days.size, i => home_from(place(1.0, F64(i)), days[i]))
  expect homes_along(photos, named) == plain_homes(roll_of(photos).pictures, named)
  for number in days {
    expect homes_along([], named + [home_from(sydney, number)]) fails SameDate { .. }
  }
}
