import ./generated { Spot }
import ./samples { Photo, day, london, paris, roll_of, photo, soho, sydney, windsor }

fn lenders_of(photos: [Photo]) -> List<Size?> {
  find_lenders(roll_of(photos)).map(lender => lender?.at)
}

test "the nearest picture in time lends, whether it's earlier or later" {
  expect lenders_of([photo(0m, london), photo(10m), photo(40m), photo(50m, soho)])
    == [none, 0, 3, none]
}

test "a location is lent for an hour, and isn't passed on" {
  expect lenders_of([photo(0m, london), photo(1h), photo(1h + 1s)]) == [none, 0, none]
}

test "nothing is lent between two places" {
  expect lenders_of([photo(0m, london), photo(1m), photo(2h + 1m, windsor)])[1] is none
  expect lenders_of([photo(0m, london), photo(1m), photo(2h + 2m, windsor)])[1] == 0
}

test "a conflict counts even behind a picture that agrees" {
  photos = [photo(0m, paris, "other"), photo(5m, london), photo(6m), photo(7m, london)]
  expect lenders_of(photos)[2] is none
}

test "two places at the same instant lend nothing" {
  expect lenders_of([photo(0m, london), photo(0m), photo(0m, paris)]) == [none, none, none]
}

test "nothing is lent if the next place couldn't have been reached from there" {
  expect lenders_of([photo(0m, london), photo(1m), photo(8h, sydney)])[1] is none
  expect lenders_of([photo(0m, london), photo(1m), photo(day, sydney)])[1] == 0
}

test "an airliner takes 17 hours from London to Sydney, since it can't go through the Earth" {
  expect lenders_of([photo(0m, london), photo(1m), photo(16h, sydney)])[1] is none
  expect lenders_of([photo(0m, london), photo(1m), photo(17h, sydney)])[1] == 0
}

test "a morning that comes twice, on a flight over the date line, lends nothing to a camera" {
  photos = [
    Photo { after: 10h, place: sydney, device: "phone", offset: 10h },
    photo(10h + 20m),
    Photo { after: 10h + 30m, place: samples.place(34.05, -118.24), device: "phone", offset: -7h },
  ]
  expect lenders_of(photos) == [none, none, none]

  // With its own offset, there's no doubt.
  expect lenders_of([photos[0], Photo { ..photos[1], offset: 10h }, photos[2]]) == [none, 0, none]
}

type NearSpot = Spot where it is :home | :town | :next_town

test "a picture taken on the way between two towns borrows from neither" (
  steps: List<(u8, NearSpot?)>,
) {
  var photos = List<Photo>(), now = 0s
  for (minutes, spot) in steps {
    now += Int(minutes) * 1m
    photos.push(photo(now, spot?.place))
  }

  roll = roll_of(photos)
  for at, lender in find_lenders(roll) {
    around = roll.pictures.filter(other => (other.time - roll.pictures[at].time).abs() <= 2h)
    seen = around.filter_map(other => other.place)
    if seen.has(windsor) and (seen.has(london) or seen.has(soho)) { expect lender is none }
  }
}
