import ./albums { Album }
import ./samples { Photo, bounds, day, london, paris, roll_of, photo, subjects_of }

fn split_at(level: Level, at: Size) -> Split { Split { level, at, line: 1 } }

fn join_of(level: Level, first: Size, last: Size) -> Join {
  Join { level, span: Span { start: first, end: last + 1 }, line: 2 }
}

// Two days at home, two in Paris and one more at home. Each day has a burst of two pictures.
fn five_days() -> List<Photo> {
  days = [(0, london), (40, london), (50, paris), (51, paris), (52, london)]
  var photos = List<Photo>()
  for (number, seen) in days {
    photos.extend([photo(day * number, seen), photo(day * number + 1s, seen)])
  }

  photos
}

fn edited(splits: [Split], joins: [Join]) -> Album {
  albums.arrange(roll_of(five_days()), Edits(splits, joins))
}

fn occasion_starts(album: Album) -> List<Size> {
  album.occasions.map(occasion => occasion.span.start)
}

test "without edits, there's one trip of two occasions" {
  album = edited([], [])
  expect bounds(album.trips) == [(4, 8)]
  expect occasion_starts(album) == [0, 2, 4, 6, 8]
}

test "a split cuts the smaller groups, and leaves the larger ones" {
  level = each(Level.all)
  album = edited([split_at(level, 5)], [])
  expect subjects_of(album.occasions[2], five_days())[0] == [4]
  expect occasion_starts(album).has(5) == (level is not :burst)
  expect bounds(album.trips) == if level is :trip { [(4, 5), (5, 8)] } else { [(4, 8)] }
}

test "a join holds the larger groups, and leaves the smaller ones" {
  expect subjects_of(edited([], [join_of(:burst, 1, 2)]).occasions[0], five_days())
    == [[0, 1, 2, 3]]
  expect subjects_of(edited([], [join_of(:occasion, 1, 2)]).occasions[0], five_days())
    == [[0, 1], [2, 3]]
  expect occasion_starts(edited([], [join_of(:trip, 1, 2)])) == [0, 2, 4, 6, 8]
}

test "joining a trip extends one, or makes one at home" {
  expect bounds(edited([], [join_of(:trip, 7, 8)]).trips) == [(4, 10)]
  expect bounds(edited([], [join_of(:trip, 3, 4)]).trips) == [(2, 8)]
  expect bounds(edited([], [join_of(:trip, 1, 1)]).trips) == [(0, 2), (4, 8)]
}

test "a split is refused inside a join, unless it's of a smaller group" {
  (cut, held) = (each(Level.all), each(Level.all))
  (splits, joins) = ([split_at(cut, each(3, 4))], [join_of(held, 2, 4)])
  if (cut, held) is (:burst, :occasion | :trip) | (:occasion, :trip) {
    _ = Edits(splits, joins)
  } else {
    expect Edits(splits, joins) fails Contradiction { .. }
  }
}

test "a split may be at either edge of a join" {
  album = edited([split_at(:trip, 1), split_at(:trip, 3)], [join_of(:occasion, 1, 2)])
  expect occasion_starts(album) == [0, 1, 3, 4, 6, 8]
}

test "edits don't change the homes or what's lent" {
  roll = roll_of([photo(0s, london), photo(1m), photo(2m), photo(day, paris), photo(day + 1m)])
  level = each(Level.all)
  plain = albums.arrange(roll, Edits([], []))
  album = albums.arrange(roll, Edits([split_at(level, 1)], [join_of(level, 2, 3)]))
  expect album.homes == plain.homes and album.lenders == plain.lenders
}
