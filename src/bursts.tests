import ./samples { Shot, roll_of, shot }

fn leaders_of(shots: [Shot]) -> List<Size> {
  find_leaders(roll_of(shots).pictures, Span { start: 0, end: shots.size }, Edits.empty())
}

test "retakes are a burst at a slow pace, and separate pictures at a fast one" {
  expect leaders_of([shot(0s), shot(8s), shot(5m), shot(10m)]) == [0, 0, 2, 3]
  expect leaders_of([shot(0s), shot(8s), shot(23s), shot(25s), shot(40s)]) == [0, 1, 2, 2, 4]
}

test "a burst's pauses are at most a tenth of the pace, and two seconds always do" {
  expect leaders_of([shot(0s), shot(5s), shot(55s), shot(60s + 1ms)]) == [0, 0, 2, 3]
  expect leaders_of([shot(0s), shot(2s), shot(13s), shot(15s + 1ms)]) == [0, 0, 2, 3]
}

test "no pause in a burst is over ten seconds" {
  expect leaders_of([shot(0s), shot(10s), shot(21s), shot(1h), shot(2h)]) == [0, 0, 2, 3, 4]
}

test "another device neither joins a burst nor breaks it" {
  expect leaders_of([shot(0s), shot(1s, device: "phone"), shot(2s), shot(3s, device: "phone")])
    == [0, 1, 0, 1]
}
