import ./spans { Span }

// Its bursts have these sizes, and follow each other from the picture `start`.
fn occasion_of(start: Size, burst_sizes: [Size]) -> Occasion {
  var leaders = List<Size>()
  for size in burst_sizes { leaders.grow_by(size, start + leaders.size) }
  Occasion { span: Span { start, end: start + leaders.size }, leaders, place: none }
}

test "an occasion's cover is the middle of its longest burst" {
  expect of_occasion(occasion_of(10, [1, 2, 1, 1, 3])) == 16
}

test "a trip's cover is from its occasion with the most subjects, and not the most pictures" {
  expect of_trip([occasion_of(0, [1, 1, 1]), occasion_of(3, [20]), occasion_of(23, [1, 1])]) == 1
}
