import ./samples { Photo, album_of, bounds, day, london, place, photo, soho, subjects_of, windsor }

fn occasions_of(photos: [Photo]) -> List<(Int, Int)> {
  bounds(album_of(photos).occasions.map(occasion => occasion.span))
}

test "an empty roll has no occasions, and a single picture has one" {
  expect occasions_of([]) == []
  expect occasions_of([photo(9h)]) == [(0, 1)]
}

test "lunch and dinner are two occasions" {
  expect occasions_of([photo(13h), photo(13h + 2m), photo(18h), photo(18h + 1m)])
    == [(0, 2), (2, 4)]
}

test "a slow day out is one occasion, and the next day is another" {
  expect occasions_of([photo(9h), photo(11h), photo(14h), photo(18h), photo(day + 9h)])
    == [(0, 4), (4, 5)]
}

test "a party goes on past midnight" {
  expect occasions_of([photo(22h), photo(day - 1s), photo(day), photo(day + 2h)]) == [(0, 4)]
}

test "a camera's evening stays whole at any hour, between pictures from two zones" {
  start = each(0..24) * 1h
  before = Photo { after: start, device: "phone", offset: each(-8h, 9h) }
  dusk = start + day * each(2, 5)
  evening = List.filled_by(4, at => photo(dusk + at * 20m))
  after = Photo { after: start + day * 7, device: "phone", offset: 1h }
  expect occasions_of([before] + evening + [after]) == [(0, 1), (1, 5), (5, 6)]
}

test "an occasion lists its subjects in the order in which they began" {
  photos = [photo(0s), photo(day), photo(day + 1s, device: "phone"), photo(day + 2s)]
  expect subjects_of(album_of(photos).occasions[1], photos) == [[1, 3], [2]]
}

test "moving to another town ends an occasion, but moving within one doesn't" {
  expect occasions_of([photo(9h, london), photo(9h + 30m, windsor)]) == [(0, 1), (1, 2)]
  expect occasions_of([photo(9h, london), photo(9h + 30m, soho)]) == [(0, 2)]
}

test "pictures taken on the move stay together" {
  expect occasions_of([photo(9h, london), photo(9h + 29m, windsor)]) == [(0, 2)]
}

test "a move is in the longest pause between the two places" {
  expect occasions_of([photo(0m, london), photo(35m), photo(80m), photo(115m, windsor)])
    == [(0, 2), (2, 4)]
}

test "a move is over 25 km" {
  equator = place(0.0, 10.0)
  expect occasions_of([photo(0m, equator), photo(30m, place(0.224, 10.0))]) == [(0, 2)]
  expect occasions_of([photo(0m, equator), photo(30m, place(0.226, 10.0))]) == [(0, 1), (1, 2)]
}

test "a borrowed location says which side of a move a picture is on" {
  // The longest pause is the first, but the picture after it was still in London.
  photos = [photo(0m, london), photo(55m), photo(105m), photo(145m), photo(185m, windsor)]
  expect occasions_of(photos) == [(0, 2), (2, 5)]
}
