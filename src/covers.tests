import ./albums
import ./choices { Choice }
import ./edits { Edits, Level }
import ./samples { day, london, paris, roll_of, photo }
import ./spans { Span }

// Its subjects have these sizes, and follow each other from the picture `start`.
fn occasion_of(start: Size, sizes: [Size]) -> Occasion {
  var leaders = List<Size>()
  for size in sizes { leaders.grow_by(size, start + leaders.size) }
  Occasion { span: Span { start, end: start + leaders.size }, leaders, place: none }
}

// Each is a shot of its own.
fn single_files() -> List<Picture> { roll_of(List.filled(25, photo(0s))).pictures }

expect of_burst([4, 6, 7], single_files(), Choices.empty()) == 6

test "an occasion's cover is the middle of its longest burst" {
  expect of_occasion(occasion_of(10, [1, 2, 1, 1, 3]), single_files(), Choices.empty()) == 16
}

test "a trip's cover is from its occasion with the most subjects, and not the most pictures" {
  expect of_trip(
    [occasion_of(0, [1, 1, 1]), occasion_of(3, [20]), occasion_of(23, [1, 1])],
    single_files(),
    Choices.empty(),
  ) == 1
}

// The trip's first occasion has the bursts 2 to 4 and 5 to 6, and its second has the burst 7 to 8.
// Returns the covers of the trip, its occasions and their bursts.
fn covers_with(lines: [(Level, Size)]) -> (Size, List<Size>, List<Size>) {
  away = [0s, 1s, 2s, 5m, 5m + 1s, day, day + 1s].map(after => photo(day * 50 + after, paris))
  roll = roll_of([photo(0s, london), photo(day * 40, london)] + away)
  album = albums.arrange(roll, Edits([], []))
  wishes = lines.map(((level, at)) => Choice { wish: :cover, level, at, line: 1 })
  chosen = Choices(wishes, album, roll.pictures)
  trip = album.occasions[2..]
  (
    of_trip(trip, roll.pictures, chosen),
    trip.map(occasion => of_occasion(occasion, roll.pictures, chosen)),
    trip
      .flat_map(occasion => occasion.bursts(roll.pictures))
      .map(burst => of_burst(burst, roll.pictures, chosen)),
  )
}

test "a chosen cover passes up from the group that gave the cover before, and from no other" {
  expect covers_with([]) == (3, [3, 8], [3, 6, 8])
  expect covers_with([(:burst, 2)]) == (2, [2, 8], [2, 6, 8])
  expect covers_with([(:burst, 5), (:occasion, 7)]) == (3, [3, 7], [3, 5, 8])
}

test "a chosen cover doesn't pass down, or give way to a smaller group's" {
  expect covers_with([(:trip, 7)]) == (7, [3, 8], [3, 6, 8])
  expect covers_with([(:occasion, 5)]) == (5, [5, 8], [3, 6, 8])
  expect covers_with([(:burst, 2), (:occasion, 4), (:trip, 5)]) == (5, [4, 8], [2, 6, 8])
}
