import ./samples { Shot, london, paris, place, roll_of, shot, soho, sydney, windsor }

// A picture every `step` days.
fn stay(seen: Place, first_day: Int, end_day: Int, step: Int = 1) -> List<Shot> {
  var shots = List<Shot>()
  for number in first_day..end_day by step { shots.push(shot(day * number, seen)) }
  shots
}

fn homes_of(shots: [Shot]) -> List<Place> { find(roll_of(shots).fixes()).map(home => home.place) }

test "without a location there's no home" { expect homes_of([shot(0s)]) == [] }

test "a holiday with a thousand pictures doesn't outweigh a few at home" {
  holiday = List.filled_by(1000, at => shot(day * 100 + 30m * at, paris))
  expect homes_of(stay(london, 0, 90, 30) + holiday + stay(london, 150, 200, 30)) == [london]
}

test "a short roll has a home too" {
  expect homes_of(stay(london, 0, 1) + stay(paris, 10, 13) + stay(london, 20, 21)) == [london]
}

test "a roll of nothing but holidays has no home" {
  expect homes_of(stay(paris, 0, 14) + stay(sydney, 365, 379)) == []
}

test "three months away is a trip, and half a year is a move" {
  before = stay(london, 0, 300, 7)
  expect homes_of(before + stay(paris, 300, 390) + stay(london, 390, 700, 7)) == [london]
  expect homes_of(before + stay(paris, 300, 480) + stay(london, 480, 700, 7))
    == [london, paris, london]
}

test "a move is dated by the first picture there, despite visits before and after" {
  first_year = stay(london, 0, 200, 5) + stay(paris, 200, 203) + stay(london, 205, 365, 5)
  second_year = stay(paris, 365, 500, 5) + stay(london, 500, 507) + stay(paris, 510, 730, 5)
  homes = find(roll_of(first_year + second_year).fixes())
  expect homes.map(home => home.place) == [london, paris]
  expect place_at(homes, first_year.size - 1) == london
  expect place_at(homes, first_year.size) == paris
}

test "a place that's visited every week isn't home" {
  expect homes_of(stay(windsor, 0, 700, 7) + stay(london, 1, 700, 3)) == [london]
}

test "one busy day doesn't move the house" {
  expect homes_of(List.filled(100, shot(0s, soho)) + stay(london, 1, 9)) == [london]
}

test "a town that falls into two areas is one home" {
  (west, edge, beyond) = (place(0.0, 10.0), place(0.0, 10.22), place(0.0, 10.23))
  expect homes_of([shot(0s, west)] + stay(edge, 1, 300) + stay(beyond, 300, 600)) == [edge]
}
