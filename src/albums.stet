// Puts a roll's pictures into groups.
import ./bursts
import ./homes { Home }
import ./lending
import ./occasions { Occasion }
import ./places
import ./rolls { Fix, Roll }
import ./spans { Span }
import ./trips

// The groups are in order of time, and refer to pictures by their positions in the roll.
pub data Album {
  homes: List<Home>,
  trips: List<Span>,
  occasions: List<Occasion>,
  // For each picture, the one whose location it borrows.
  lenders: List<Fix?>,
}

pub fn arrange(roll: Roll) -> Album {
  // Every dated picture is in exactly one occasion.
  claim every at in 0..roll.pictures.size {
    result.occasions.count(occasion => occasion.span.has(at)) == 1
  }

  // An occasion is wholly inside a trip or wholly outside it.
  claim every trip in result.trips {
    every occasion in result.occasions {
      trip.contains(occasion.span)
        or occasion.span.end <= trip.start
        or trip.end <= occasion.span.start
    }
  }

  // A burst stays inside its occasion.
  claim every occasion in result.occasions {
    occasion.leaders.size == occasion.span.size()
      and every leader in occasion.leaders { occasion.span.has(leader) }
  }

  // No location is borrowed against the evidence.
  claim every at, lender in result.lenders {
    if lender is some(fix) { lending.is_sound(fix, roll.pictures[at], roll.pictures) }
  }

  pictures = roll.pictures
  lenders = lending.find_lenders(roll)
  whereabouts = List.filled_by(pictures.size, at => pictures[at].place else lenders[at]?.place)
  occasion_starts = occasions.propose(pictures, whereabouts)
  all_occasions = spans.cut(occasion_starts).map(span => Occasion {
    span,
    leaders: bursts.find_leaders(pictures, span),
    place: places.most_central(whereabouts[span.start..span.end].filter_map(place => place)),
  })

  // Each piece is a trip, or a single occasion that's on none.
  all_homes = homes.find(roll.fixes())
  roles = trips.propose(pictures, all_occasions, all_homes)
  trip_starts =
    List.filled_by(pictures.size, at => occasion_starts[at] and roles[at] is not :continues)
  all_trips = spans.cut(trip_starts).filter(piece => roles[piece.start] is not :outside)

  Album { homes: all_homes, trips: all_trips, occasions: all_occasions, lenders }
}

pub fn Album.trip_of(self, occasion: Occasion) -> Span? {
  next = try @trips.get(@trips.partition_point(trip => trip.end <= occasion.span.start))
  if next.contains(occasion.span) { next } else { none }
}
