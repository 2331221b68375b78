import ./edits { Edits }
import ./rolls { Roll }
import ./samples { day, london, paris, roll_of, photo }

// At home, 0 stands alone, and so does 1. The trip has 2 to 6 in one occasion and 7 in another. Its
// bursts are 2 and 4, and 3 and 5, which two devices took at once.
fn sample_roll() -> Roll {
  roll_of([
    photo(0s, london),
    photo(day * 40, london),
    photo(day * 50, paris),
    photo(day * 50 + 1s, device: "phone"),
    photo(day * 50 + 2s),
    photo(day * 50 + 3s, device: "phone"),
    photo(day * 50 + 5m),
    photo(day * 51, paris),
  ])
}

fn sample_album() -> Album { albums.arrange(sample_roll(), Edits([], [])) }

fn choices_of(lines: [Choice]) -> Choices { Choices(lines, sample_album(), sample_roll().pictures) }

fn choice(wish: Wish, level: Level, at: Size, line: Int = 1) -> Choice {
  Choice { wish, level, at, line }
}

test "a title is on the group that holds its picture, and on no other" {
  album = sample_album()
  made = choices_of([choice(:title("Paris"), :trip, 7), choice(:title("Tower"), :occasion, 4)])
  expect made.title(:trip, album.trips[0]) == "Paris"
  expect album.occasions.map(occasion => made.title(:occasion, occasion.span) else "-")
    == ["-", "-", "Tower", "-"]
}

test "a line is refused if its picture is on no trip, or in no listed burst" {
  line = each(choice(:title("Home"), :trip, 1), choice(:cover, :trip, 0), choice(:cover, :burst, 6))
  expect choices_of([line]) fails Refusal { choice: line, earlier: none }
}

test "a second line of one kind for a group is refused, even if it agrees" {
  (wish, level, one, other) = each(
    (Wish.title("Paris"), Level.trip, 2, 7),
    (Wish.title("Tower"), Level.occasion, 6, 2),
    (Wish.cover, Level.trip, 7, 7),
    (Wish.cover, Level.occasion, 2, 6),
    (Wish.cover, Level.burst, 3, 5),
  )
  (first, second) = (choice(wish, level, one), choice(wish, level, other, line: 2))
  expect choices_of([first, second]) fails Refusal { choice: second, earlier: first }
}

test "lines don't clash if their kinds, levels or groups differ" {
  lines = [choice(:title("Paris"), :trip, 2), choice(:cover, :burst, 3)]
    + Level.all.map(level => choice(:cover, level, 2))
  made = choices_of(lines)
  expect Level.all.filter(level => made.is_cover(level, 2)) == [:burst, :occasion, :trip]
  expect Level.all.filter(level => made.is_cover(level, 3)) == [:burst]
}
