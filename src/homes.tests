import ./samples { Photo, london, paris, place, roll_of, photo, soho, sydney, windsor }

// A picture every `step` days.
fn stay(seen: Place, first_day: Int, end_day: Int, step: Int = 1) -> List<Photo> {
  var photos = List<Photo>()
  for number in first_day..end_day by step { photos.push(photo(day * number, seen)) }
  photos
}

fn homes_of(photos: [Photo]) -> List<Place> {
  find(roll_of(photos).fixes()).map(home => home.place)
}

fn Home.last(self) -> Size {
  :learned(last) = @source else panic("these homes are learned")
  last
}

test "without a location there's no home" { expect homes_of([photo(0s)]) == [] }

test "a holiday with a thousand pictures doesn't outweigh a few at home" {
  holiday = List.filled_by(1000, at => photo(day * 100 + 30m * at, paris))
  expect homes_of(stay(london, 0, 90, 30) + holiday + stay(london, 150, 200, 30)) == [london]
}

test "a short roll has a home too" {
  expect homes_of(stay(london, 0, 1) + stay(paris, 10, 13) + stay(london, 20, 21)) == [london]
}

test "a roll of nothing but holidays has no home" {
  expect homes_of(stay(paris, 0, 14) + stay(sydney, 365, 379)) == []
}

test "three months away is a trip, and half a year is a move" {
  before = stay(london, 0, 300, 7)
  expect homes_of(before + stay(paris, 300, 390) + stay(london, 390, 700, 7)) == [london]
  expect homes_of(before + stay(paris, 300, 480) + stay(london, 480, 700, 7))
    == [london, paris, london]
}

// The homes, if these pictures from Paris come before, between or after two years in London.
fn homes_with_paris(length: Int, step: Int, years_before: Int) -> List<Place> {
  start = 365 * years_before
  homes_of(
    stay(london, 0, start, 7)
      + stay(paris, start, start + length, step)
      + stay(london, start + length, 730 + length, 7)
  )
}

test "a move takes about 15 weeks, or eight monthly sightings" {
  (short, long, step) = each((7 * 15, 7 * 16, 1), (30 * 7, 30 * 8, 30))
  expect homes_with_paris(short, step, 1) == [london]
  expect homes_with_paris(long, step, 1) == [london, paris, london]
}

test "at either end of the roll, it takes 7 weeks, or four monthly sightings" {
  (short, long, step) = each((7 * 6, 7 * 7, 1), (30 * 3, 30 * 4, 30))
  expect homes_with_paris(short, step, each(0, 2)) == [london]
  expect homes_with_paris(long, step, 0) == [paris, london]
  expect homes_with_paris(long, step, 2) == [london, paris]
}

test "an area has to be seen over 21 days, unless the roll is under 60" {
  expect homes_of([photo(0s, paris), photo(day * 21, paris), photo(day * 60, sydney)]) == [paris]
  expect homes_of([photo(1s, paris), photo(day * 21, paris), photo(day * 60 + 1s, sydney)]) == []
  expect homes_of([photo(1s, paris), photo(day * 21, paris), photo(day * 60, sydney)]) == [paris]
}

test "a move is dated by the first picture there, despite visits before and after" {
  first_year = stay(london, 0, 200, 5) + stay(paris, 200, 203) + stay(london, 205, 365, 5)
  second_year = stay(paris, 365, 500, 5) + stay(london, 500, 507) + stay(paris, 510, 730, 5)
  homes = find(roll_of(first_year + second_year).fixes())
  expect homes.map(home => home.place) == [london, paris]
  expect place_at(homes, first_year.size - 1) == london
  expect place_at(homes, first_year.size) == paris
}

test "a weekend of house hunting isn't the move" {
  before = stay(london, 0, 350) + stay(paris, 350, 352) + stay(london, 352, 366)
  homes = find(roll_of(before + stay(paris, 366, 700)).fixes())
  expect homes.map(home => (home.place, home.first, home.last()))
    == [(london, 0, 365), (paris, 366, 699)]
}

test "a long weekend back at the old home doesn't put off the move, and a longer stay does" {
  days_back = each(4, 5)
  photos = stay(london, 0, 365) + stay(paris, 365, 366) + stay(london, 385, 385 + days_back)
  homes = find(roll_of(photos + stay(paris, 400, 700)).fixes())
  expect homes[1].first == if days_back == 4 { 365 } else { photos.size }
}

// The day on which Paris becomes home, if these pictures come between a year in each town.
fn day_of_move(photos: [Photo]) -> Int {
  end = photos[photos.size - 1].after.seconds() / day.seconds() + 1
  life = stay(london, -365, 0) + photos + stay(paris, end, end + 365)
  [_, new] = find(roll_of(life).fixes()) else panic("there's one move")
  life[new.first].after.seconds() / day.seconds()
}

test "a stay back is measured against all the time since the move, with its visits" {
  weekends = stay(paris, 0, 2) + stay(london, 2, 7) + stay(paris, 7, 9)
  expect day_of_move(weekends + stay(london, 9, 21)) == 0
  expect day_of_move(weekends + stay(london, 9, 22)) == 22
}

test "a long visit back doesn't put off a move that's months old" {
  var photos = List<Photo>()
  for start in 0..196 by 28 {
    photos += stay(paris, start, start + 15, 14) + stay(london, start + 24, start + 28)
  }

  expect day_of_move(photos + stay(paris, 196, 197) + stay(london, 200, 240)) == 0
}

test "visits back don't add up to months at the old home, with as long at the new one between" {
  var photos = stay(paris, 0, 15, 14)
  for start in 15..375 by 60 {
    photos += stay(london, start, start + 14) + stay(paris, start + 15, start + 30, 14)
    photos += stay(london, start + 30, start + 44) + stay(paris, start + 50, start + 51)
  }

  expect day_of_move(photos) == 0
}

test "a holiday stays a trip before eight weeks at the old home, even if weekends break them up" {
  (fortnights, expected) = each((4, 0), (5, 104))
  var photos = stay(paris, 0, 21)
  for start in 21..21 + 17 * fortnights by 17 {
    photos += stay(london, start, start + 15) + stay(paris, start + 15, start + 16)
  }

  expect day_of_move(photos) == expected
}

test "a move isn't brought forward so far that the old home lasts under 21 days" {
  var photos = List<Photo>()
  for start in 0..700 by 7 {
    photos += stay(london, start, start + 4) + stay(paris, start + 5, start + 6)
  }

  expect find(roll_of(photos + stay(paris, 700, 1000)).fixes()) is [earlier, _]
    and photos[earlier.last()].after == day * 24
}

test "a move back is dated by the same rule" {
  away = stay(london, 0, 365, 7) + stay(paris, 365, 730, 7)
  back = stay(london, 730, 1100, 30) + stay(paris, 750, 752) + stay(paris, 780, 784)
  expect find(roll_of(away + back).fixes()) is [_, _, last] and last.first == away.size
}

test "a move isn't put off so long that the new home lasts under 21 days" {
  var photos = stay(london, 0, 100)
  for month in 0..30 {
    start = 100 + 30 * month
    photos += stay(paris, start, start + 8) + stay(london, start + 10, start + 30, 15)
  }

  expect find(roll_of(photos).fixes()) is [_, new]
    and photos[new.last()].after - photos[new.first].after == day * 37
}

// Each visit takes up to six days, with a picture on each. The two to five weeks at home between
// visits have a picture at least once a week, and one on the last day.
fn life_with_visits(
  home: Place,
  visited: Place,
  start: Int,
  visits: [(u8, u8, u8)],
) -> List<Photo> {
  var photos = List<Photo>(), today = start
  for (days_at_home, step, days_away) in visits.first_items(3) {
    leaving = today + 14 + Int(days_at_home) % 22
    photos += stay(home, today, leaving - 1, 1 + Int(step) % 7) + stay(home, leaving - 1, leaving)
    today = leaving + 1 + Int(days_away) % 6
    photos += stay(visited, leaving, today)
  }

  photos + stay(home, today, today + 15, 7)
}

test "short visits before and after a move don't change its date" (
  visits_before: List<(u8, u8, u8)>,
  visits_after: List<(u8, u8, u8)>,
) {
  before = stay(london, 0, 365, 7) + life_with_visits(london, paris, 365, visits_before)
  moving_day = before[before.size - 1].after.seconds() / day.seconds() + 1
  after = life_with_visits(paris, london, moving_day, visits_after) + stay(paris, 650, 1000, 7)
  homes = find(roll_of(before + after).fixes())
  expect homes.map(home => (home.place, home.first)) == [(london, 0), (paris, before.size)]
  expect homes[0].last() == before.size - 1
}

// Days in Paris, a pause, days in London and another pause.
data Round { there: u8, back: u8, pause: u8 }

// Adds a stay with a picture on its first and last days, and every `step` days in between.
fn add_stay(edit photos: List<Photo>, seen: Place, pause: Int, length: Int, step: Int = 1) {
  start = (photos.last()?.after.seconds() else 0) / day.seconds() + pause
  photos += stay(seen, start, start + length, step) + [photo(day * (start + length), seen)]
}

test "a move dates from the first stay after the holidays, however sparse the pictures" (
  holidays: List<Round>,
  visits: List<Round>,
  steps: (u8, u8),
) {
  (london_step, paris_step) = (1 + Int(steps.0) % 30, 1 + Int(steps.1) % 30)
  var photos = stay(london, 0, 365, london_step)
  for round in holidays.first_items(3) {
    add_stay(edit photos, paris, 1, Int(round.there) % 21)
    add_stay(edit photos, london, 1 + Int(round.pause) % 4, Int(round.back) % 6)
  }

  add_stay(edit photos, london, 1, 100, london_step)
  moved = photos.size
  for round in visits.first_items(12) {
    // No visit is over 3 days longer than the stay before it.
    (length, pause) = (Int(round.there) % 15, 1 + Int(round.pause) % 20)
    add_stay(edit photos, paris, pause, length, paris_step)
    add_stay(edit photos, london, pause, length + 3 - Int(round.back) % (length + 4))
  }

  add_stay(edit photos, paris, 1, 365, paris_step)
  homes = find(roll_of(photos).fixes())
  expect homes.map(home => (home.place, home.first)) == [(london, 0), (paris, moved)]
  expect homes[0].last() == moved - 1
}

// `find_move` relies on this to find a stay that leaves each home long enough.
test "earning the cost of a move takes longer than the shortest residence" {
  expect credit(none) + credit(day) * (shortest_residence / day) < cost_of_moving
}

// NOTES.md's three tests, tried on each stay at the new home. Those are the odd ones in `stays`.
fn plain_move(stays: [Stay], favored: Size) -> Size? {
  lengths = stays.map(each_stay => each_stay.end - each_stay.start)
  at_new = List.filled_by(stays.size, i => i).filter(i => i % 2 == 1)
  at_old = List.filled_by(stays.size, i => i).filter(i => i % 2 == 0 and i > 0)
  holidays = at_new.filter(i => {
    var lived = 0s
    for back in at_old.filter(j => j > i and stays[j].first < favored) {
      if back > i + 1 { lived -= lengths[back - 1] }
      if lengths[back] > lengths[back - 1] + day * 3 { lived += lengths[back] }
      if lived >= day * 56 { return true }
    }

    false
  })

  possible = at_new.filter(i => {
    holidays.all(holiday => holiday < i)
      and stays[i - 1].end - stays[0].start >= day * 21
      and stays[stays.size - 1].end - stays[i].start >= day * 21
  })

  lasting = possible.filter(i => {
    at_old.all(back => back < i or lengths[back] <= stays[back - 1].end - stays[i].start + day * 3)
  })

  (lasting.first() else possible.last()).map(i => stays[i].first)
}

test "a move is dated as the written rule says, whatever the stays" (
  rounds: List<Round>,
  ends: (u8, u8),
  step: u8,
) {
  var photos = List<Photo>()
  add_stay(edit photos, london, 0, Int(ends.0))
  for round in rounds.first_items(12) {
    pause = 1 + Int(round.pause) % 20
    add_stay(edit photos, paris, pause, Int(round.there) % 30, 1 + Int(step) % 30)
    add_stay(edit photos, london, pause, Int(round.back) % 70)
  }

  add_stay(edit photos, paris, 1, Int(ends.1) * 3)
  sightings = sightings_of(roll_of(photos).fixes())
  periods = best_history(sightings).chunks_by(at => sightings[at].area)
  arrivals = find_arrivals(sightings)
  for i in 1..periods.size {
    seen = sightings[arrivals[i - 1]..periods[i][periods[i].size - 1] + 1]
    stays = seen.chunks_by(sighting => sighting.area).map(run => Stay {
      first: run[0].fix.at,
      start: run[0].fix.time,
      end: run[run.size - 1].fix.time,
    })

    expect plain_move(stays, favored: periods[i][0]) == arrivals[i]
  }
}

test "a place that's visited every week isn't home" {
  expect homes_of(stay(windsor, 0, 700, 7) + stay(london, 1, 700, 3)) == [london]
}

test "an outing to each side of town doesn't hand home to the cottage" {
  outings = [photo(-day, place(51.6874, -0.1278)), photo(day * 351, place(51.4474, -0.1278))]
  expect homes_of(outings + stay(london, 0, 700, 7) + stay(paris, 3, 700, 14)) == [london]
}

// Up to 28 km north or south of London, and as far east or west.
fn near_london(north: i8, east: i8) -> Place {
  place(51.5074 + F64(north) / 500.0, -0.1278 + F64(east) / 310.0)
}

test "a few outings don't change where home is" (outings: List<(u16, i8, i8)>) {
  // Home is a town of about 6 km across, and the first outing comes before any picture there.
  var photos = stay(paris, 3, 700, 14)
  for week in 0..100 {
    photos.push(photo(day * 7 * week, near_london(i8(week % 5 * 6 - 12), i8(week % 3 * 12 - 12))))
  }

  for i, (number, north, east) in outings.first_items(8) {
    photos.push(
      photo(if i == 0 { -day } else { day * (Int(number) % 700) }, near_london(north, east))
    )
  }

  expect homes_of(photos) is [home] and home.is_within(5000, london)
}

test "one busy day doesn't move the house" {
  expect homes_of(List.filled(100, photo(0s, soho)) + stay(london, 1, 9)) == [london]
}

test "a town that falls into two areas is one home" {
  (west, edge, beyond) = (place(0.0, 10.0), place(0.0, 10.22), place(0.0, 10.23))
  roll = roll_of([photo(0s, west)] + stay(edge, 1, 300) + stay(beyond, 300, 600))
  expect find(roll.fixes()) == [Home { place: beyond, first: 0, source: :learned(599) }]

  // An earlier home in the west is the center of an area that ends between the two.
  later = stay(paris, 700, 1000) + stay(edge, 1000, 1300) + stay(beyond, 1300, 1600)
  expect homes_of(stay(west, 0, 700) + later) == [west, paris, edge]
}

test "homes follow each other, and each is where its own pictures were" (
  stays: List<(u8, u8, u8)>,
) {
  towns = [london, soho, windsor, paris, sydney]
  var photos = List<Photo>(), today = 0
  for (town, days, step) in stays {
    photos += stay(towns[Int(town) % towns.size], today, today + Int(days), 7 + Int(step) % 40)
    today += Int(days)
  }

  homes = find(roll_of(photos).fixes())
  for i, home in homes {
    expect photos[home.first..home.last() + 1].any(taken => taken.place == home.place)
    if i > 0 {
      expect homes[i - 1].last() < home.first and homes[i - 1].place != home.place
    }
  }
}

// The credit of a history, given which sightings were at home.
fn plain_credit(sightings: [Sighting], at_home: [Size]) -> Duration {
  var total = 0s
  for i, at in at_home {
    here = sightings[at]
    last_seen = sightings[..at].last_where(earlier => earlier.area == here.area)
    total += credit(last_seen.map(earlier => here.fix.time - earlier.fix.time))
    if i > 0 and sightings[at_home[i - 1]].area != here.area { total -= cost_of_moving }
  }

  total
}

test "no history has more credit than the best one" (steps: List<(u8, u8, Bool)>) {
  var photos = List<Photo>(), today = 0, town = 0
  for (days, next_town, moves) in steps.first_items(11) {
    today += Int(days) % 40
    if moves { town = Int(next_town) % 3 }
    photos.push(photo(day * today, [london, paris, sydney][town]))
  }

  sightings = sightings_of(roll_of(photos).fixes())
  positions = List.filled_by(sightings.size, at => Size(at))
  credits = List.filled_by(2.pow(sightings.size), choice => {
    plain_credit(sightings, positions.filter(at => choice / 2.pow(at) % 2 == 1))
  })

  expect plain_credit(sightings, best_history(sightings)) == credits.max()
}
