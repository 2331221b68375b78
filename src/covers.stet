// The picture that represents a group. There are no pixels to judge, so unless the owner has chosen
// one, this goes by where the photographer spent the most frames.
import ./choices { Choices }
import ./occasions { Occasion }

// The action usually peaks in the middle.
pub fn of_burst(burst: [Size], chosen: Choices) -> Size {
  require not burst.is_empty()
  claim burst.has(result)
  claim every at in burst {
    if chosen.is_cover(:burst, at) { chosen.is_cover(:burst, result) }
  }

  burst.first_where(at => chosen.is_cover(:burst, at)) else burst[burst.size / 2]
}

pub fn of_occasion(occasion: Occasion, chosen: Choices) -> Size {
  claim occasion.span.has(result)
  claim every at in occasion.span.start..occasion.span.end {
    if chosen.is_cover(:occasion, at) { chosen.is_cover(:occasion, result) }
  }

  if chosen.cover(:occasion, occasion.span) is some(at) { return at }
  bursts = occasion.bursts()
  of_burst(bursts[largest(bursts.map(burst => burst.size))], chosen)
}

// The occasion with the most subjects, so that one long burst doesn't stand for a whole trip.
pub fn of_trip(trip: [Occasion], chosen: Choices) -> Size {
  require not trip.is_empty()
  claim any occasion in trip { occasion.span.has(result) }
  claim every occasion in trip {
    every at in occasion.span.start..occasion.span.end {
      if chosen.is_cover(:trip, at) { chosen.is_cover(:trip, result) }
    }
  }

  for occasion in trip {
    if chosen.cover(:trip, occasion.span) is some(at) { return at }
  }

  of_occasion(trip[largest(trip.map(occasion => occasion.bursts().size))], chosen)
}

// Of several that tie, this is the one nearest the middle.
fn largest(sizes: [Size]) -> Size {
  require not sizes.is_empty()
  claim result < sizes.size and every size in sizes { size <= sizes[result] }

  scores = List.filled_by(sizes.size, at => (sizes[at], -(at - sizes.size / 2).abs()))
  scores.find_max_by(score => score) else panic("there's at least one")
}

expect of_burst([4, 6, 7], Choices.empty()) == 6
expect largest([3, 1, 1, 2, 1]) == 0
expect largest([1, 1, 1, 1, 1]) == 2
expect largest([2, 1, 1, 2, 1]) == 3
