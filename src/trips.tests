import ./samples { Shot, album_of, bounds, day, london, paris, shot, sydney, windsor }

// The shots come between two pictures at home, so the first of them is picture 1.
fn trips_of(shots: [Shot]) -> List<(Int, Int)> {
  at_home = [shot(day * -100, london), shot(day * 100, london), shot(day * 101, london)]
  bounds(album_of(shots + at_home).trips)
}

test "a nearby town is no trip, and a day abroad is" {
  expect trips_of([shot(0s, windsor)]) == []
  expect trips_of([shot(0s, paris)]) == [(1, 2)]
}

test "a trip takes in unlocated occasions in its middle, but not at its ends" {
  expect trips_of([shot(0s), shot(day, paris), shot(day * 2), shot(day * 3, sydney), shot(day * 4)])
    == [(2, 5)]
}

test "coming home ends a trip" {
  expect trips_of([shot(0s, paris), shot(day, london), shot(day * 2, paris)]) == [(1, 2), (3, 4)]
}

test "a silent week ends a trip that's nearby, but not one that's far away" {
  expect trips_of([shot(0s, paris), shot(day * 7, paris)]) == [(1, 2), (2, 3)]
  expect trips_of([shot(0s, sydney), shot(day * 7, sydney)]) == [(1, 3)]
  expect trips_of([shot(0s, sydney), shot(day * 11, sydney)]) == [(1, 2), (2, 3)]
}

test "after a move, the old home is a trip and the new one isn't" {
  shots = List.filled_by(
    100,
    week => shot(day * 7 * week, if week < 50 or week == 80 { london } else { paris }),
  )
  expect bounds(album_of(shots).trips) == [(80, 81)]
}

test "without a home, each holiday is a trip" {
  shots = [shot(0s, paris), shot(day, paris), shot(day * 365, sydney)]
  expect bounds(album_of(shots).trips) == [(0, 2), (2, 3)]
}
