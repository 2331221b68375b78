import ./samples { Shot, album_of, bounds, day, london, place, shot, soho, windsor }

fn occasions_of(shots: [Shot]) -> List<(Int, Int)> {
  bounds(album_of(shots).occasions.map(occasion => occasion.span))
}

test "an empty roll has no occasions, and a single picture has one" {
  expect occasions_of([]) == []
  expect occasions_of([shot(9h)]) == [(0, 1)]
}

test "lunch and dinner are two occasions" {
  expect occasions_of([shot(13h), shot(13h + 2m), shot(18h), shot(18h + 1m)]) == [(0, 2), (2, 4)]
}

test "a slow day out is one occasion, and the next day is another" {
  expect occasions_of([shot(9h), shot(11h), shot(14h), shot(18h), shot(day + 9h)])
    == [(0, 4), (4, 5)]
}

test "a party goes on past midnight" {
  expect occasions_of([shot(22h), shot(day - 1s), shot(day), shot(day + 2h)]) == [(0, 4)]
}

test "a camera's evening stays whole at any hour, between pictures from two zones" {
  start = each(0..24) * 1h
  before = Shot { after: start, device: "phone", offset: each(-8h, 9h) }
  dusk = start + day * each(2, 5)
  evening = List.filled_by(4, at => shot(dusk + at * 20m))
  after = Shot { after: start + day * 7, device: "phone", offset: 1h }
  expect occasions_of([before] + evening + [after]) == [(0, 1), (1, 5), (5, 6)]
}

test "an occasion lists its bursts in the order in which they began" {
  album = album_of([shot(0s), shot(day), shot(day + 1s, device: "phone"), shot(day + 2s)])
  expect album.occasions[1].bursts() == [[1, 3], [2]]
}

test "moving to another town ends an occasion, but moving within one doesn't" {
  expect occasions_of([shot(9h, london), shot(9h + 30m, windsor)]) == [(0, 1), (1, 2)]
  expect occasions_of([shot(9h, london), shot(9h + 30m, soho)]) == [(0, 2)]
}

test "pictures taken on the move stay together" {
  expect occasions_of([shot(9h, london), shot(9h + 29m, windsor)]) == [(0, 2)]
}

test "a move is in the longest pause between the two places" {
  expect occasions_of([shot(0m, london), shot(35m), shot(80m), shot(115m, windsor)])
    == [(0, 2), (2, 4)]
}

test "a move is over 25 km" {
  equator = place(0.0, 10.0)
  expect occasions_of([shot(0m, equator), shot(30m, place(0.224, 10.0))]) == [(0, 2)]
  expect occasions_of([shot(0m, equator), shot(30m, place(0.226, 10.0))]) == [(0, 1), (1, 2)]
}

test "a borrowed location says which side of a move a picture is on" {
  // The longest pause is the first, but the picture after it was still in London.
  shots = [shot(0m, london), shot(55m), shot(105m), shot(145m), shot(185m, windsor)]
  expect occasions_of(shots) == [(0, 2), (2, 5)]
}
