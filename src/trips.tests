import ./samples { Photo, album_of, bounds, day, london, paris, photo, sydney, windsor }

// The photos come between two pictures at home, so the first of them is picture 1.
fn trips_of(photos: [Photo]) -> List<(Int, Int)> {
  at_home = [photo(day * -100, london), photo(day * 100, london), photo(day * 101, london)]
  bounds(album_of(photos + at_home).trips)
}

test "a nearby town is no trip, and a day abroad is" {
  expect trips_of([photo(0s, windsor)]) == []
  expect trips_of([photo(0s, paris)]) == [(1, 2)]
}

test "a trip takes in unlocated occasions in its middle, but not at its ends" {
  expect trips_of([
    photo(0s),
    photo(day, paris),
    photo(day * 2),
    photo(day * 3, sydney),
    photo(day * 4),
  ]) == [(2, 5)]
}

test "coming home ends a trip" {
  expect trips_of([photo(0s, paris), photo(day, london), photo(day * 2, paris)]) == [(1, 2), (3, 4)]
}

test "a silent week ends a trip that's nearby, but not one that's far away" {
  expect trips_of([photo(0s, paris), photo(day * 7, paris)]) == [(1, 2), (2, 3)]
  expect trips_of([photo(0s, sydney), photo(day * 7, sydney)]) == [(1, 3)]
  expect trips_of([photo(0s, sydney), photo(day * 11, sydney)]) == [(1, 2), (2, 3)]
}

test "after a move, the old home is a trip and the new one isn't" {
  photos = List.filled_by(
    100,
    week => photo(day * 7 * week, if week < 50 or week == 80 { london } else { paris }),
  )
  expect bounds(album_of(photos).trips) == [(80, 81)]
}

test "without a home, each holiday is a trip" {
  photos = [photo(0s, paris), photo(day, paris), photo(day * 365, sydney)]
  expect bounds(album_of(photos).trips) == [(0, 2), (2, 3)]
}
