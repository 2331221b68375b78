import ./samples { Photo, roll_of, photo }

fn leaders_of(photos: [Photo]) -> List<Size> {
  find_leaders(roll_of(photos).pictures, Span { start: 0, end: photos.size }, Edits([], []))
}

test "retakes are a burst at a slow pace, and separate pictures at a fast one" {
  expect leaders_of([photo(0s), photo(8s), photo(5m), photo(10m)]) == [0, 0, 2, 3]
  expect leaders_of([photo(0s), photo(8s), photo(23s), photo(25s), photo(40s)]) == [0, 1, 2, 2, 4]
}

test "a burst's pauses are at most a tenth of the pace, and two seconds always do" {
  expect leaders_of([photo(0s), photo(5s), photo(55s), photo(60s + 1ms)]) == [0, 0, 2, 3]
  expect leaders_of([photo(0s), photo(2s), photo(13s), photo(15s + 1ms)]) == [0, 0, 2, 3]
}

test "no pause in a burst is over ten seconds" {
  expect leaders_of([photo(0s), photo(10s), photo(21s), photo(1h), photo(2h)]) == [0, 0, 2, 3, 4]
}

test "another device neither joins a burst nor breaks it" {
  expect leaders_of([photo(0s), photo(1s, device: "phone"), photo(2s), photo(3s, device: "phone")])
    == [0, 1, 0, 1]
}
