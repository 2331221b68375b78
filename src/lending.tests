import ./samples { Shot, day, london, paris, roll_of, shot, soho, sydney, windsor }

fn lenders_of(shots: [Shot]) -> List<Size?> {
  find_lenders(roll_of(shots)).map(lender => lender?.at)
}

test "the nearest picture in time lends, whether it's earlier or later" {
  expect lenders_of([shot(0m, london), shot(10m), shot(40m), shot(50m, soho)]) == [none, 0, 3, none]
}

test "a location is lent for an hour, and isn't passed on" {
  expect lenders_of([shot(0m, london), shot(1h), shot(1h + 1s)]) == [none, 0, none]
}

test "nothing is lent between two places" {
  expect lenders_of([shot(0m, london), shot(1m), shot(2h + 1m, windsor)])[1] is none
  expect lenders_of([shot(0m, london), shot(1m), shot(2h + 2m, windsor)])[1] == 0
}

test "a conflict counts even behind a picture that agrees" {
  shots = [shot(0m, paris, "other"), shot(5m, london), shot(6m), shot(7m, london)]
  expect lenders_of(shots)[2] is none
}

test "two places at the same instant lend nothing" {
  expect lenders_of([shot(0m, london), shot(0m), shot(0m, paris)]) == [none, none, none]
}

test "nothing is lent if the next place couldn't have been reached from there" {
  expect lenders_of([shot(0m, london), shot(1m), shot(8h, sydney)])[1] is none
  expect lenders_of([shot(0m, london), shot(1m), shot(day, sydney)])[1] == 0
}

test "an airliner takes 17 hours from London to Sydney, since it can't go through the Earth" {
  expect lenders_of([shot(0m, london), shot(1m), shot(16h, sydney)])[1] is none
  expect lenders_of([shot(0m, london), shot(1m), shot(17h, sydney)])[1] == 0
}

test "a morning that comes twice, on a flight over the date line, lends nothing to a camera" {
  shots = [
    Shot { after: 10h, place: sydney, device: "phone", offset: 10h },
    shot(10h + 20m),
    Shot { after: 10h + 30m, place: samples.place(34.05, -118.24), device: "phone", offset: -7h },
  ]
  expect lenders_of(shots) == [none, none, none]

  // With its own offset, there's no doubt.
  expect lenders_of([shots[0], Shot { ..shots[1], offset: 10h }, shots[2]]) == [none, 0, none]
}

type Spot = london | soho | windsor

test "a picture taken on the way between two towns borrows from neither" (
  steps: List<(u8, Spot?)>,
) {
  var shots = List<Shot>(), now = 0s
  for (minutes, spot) in steps {
    now += Int(minutes) * 1m
    shots.push(shot(now, spot.map(name => match name {
      :london => london
      :soho => soho
      :windsor => windsor
    })))
  }

  roll = roll_of(shots)
  for at, lender in find_lenders(roll) {
    around = roll.pictures.filter(other => (other.time - roll.pictures[at].time).abs() <= 2h)
    seen = around.filter_map(other => other.place)
    if seen.has(windsor) and (seen.has(london) or seen.has(soho)) { expect lender is none }
  }
}
