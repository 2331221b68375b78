// Puts a roll's pictures into groups.
import ./bursts
import ./edits { Edits, Join, Split }
import ./homes { Home }
import ./lending
import ./named_homes
import ./occasions { Occasion }
import ./places { Place }
import ./rolls { Fix, Picture, Roll }
import ./spans { Span }
import ./trips

// The groups refer to pictures by their positions in the roll.
pub type Album {
  pub readonly homes: List<Home>,
  pub readonly trips: List<Span>,
  pub readonly occasions: List<Occasion>,
  // For each picture, the one whose location it borrows.
  pub readonly lenders: List<Fix?>,
}
  claim spans.are_in_order(@trips)
  claim occasions.are_in_order(@occasions)
  claim every at in 0..@lenders.size {
    any occasion in @occasions { occasion.span.has(at) }
  }
  claim every trip in @trips {
    every occasion in @occasions {
      trip.contains(occasion.span) or not trip.overlaps(occasion.span)
    }
  }
  claim every occasion in @occasions {
    every leader in occasion.leaders { occasion.span.has(leader) }
  }

pub fn arrange(roll: Roll, edits: Edits) -> Album {
  require edits.joins.all(join => join.span.end <= roll.pictures.size)

  // Every dated picture is in exactly one occasion.
  claim every at in 0..roll.pictures.size {
    result.occasions.count(occasion => occasion.span.has(at)) == 1
  }

  // An occasion is wholly inside a trip or wholly outside it.
  claim every trip in result.trips {
    every occasion in result.occasions {
      trip.contains(occasion.span)
        or occasion.span.end <= trip.start
        or trip.end <= occasion.span.start
    }
  }

  // An occasion's place is one that its pictures have or borrow, and it has one if any of them do.
  claim every occasion in result.occasions { is_placed(occasion, roll.pictures, result.lenders) }

  // An occasion away from home is on a trip, whatever the edits.
  claim every occasion in result.occasions {
    if trips.is_away(occasion, result.homes) {
      any trip in result.trips { trip.contains(occasion.span) }
    }
  }

  // An occasion at home is only on a trip if the owner joined one of its pictures to it.
  claim every occasion in result.occasions {
    if trips.is_at_home(occasion, result.homes) and not is_made_trip(occasion.span, edits) {
      every trip in result.trips { not trip.overlaps(occasion.span) }
    }
  }

  // An occasion without a place is only on a trip that's under way, or if the owner joined it.
  claim every k, occasion in result.occasions {
    if occasion.place is none
        and not trips.goes_on(k, roll.pictures, result.occasions, result.homes)
        and not is_made_trip(occasion.span, edits) {
      every trip in result.trips { not trip.overlaps(occasion.span) }
    }
  }

  // An occasion shares a trip with the one before just when the rule or the owner says so.
  claim every k, occasion in result.occasions {
    (any trip in result.trips { trip.straddles(occasion.span.start) }) == shares_trip(
      occasion.span.start,
      trips.goes_on(k, roll.pictures, result.occasions, result.homes),
      edits,
    )
  }

  // The owner's homes take over on their dates.
  claim edits.homes.by_date.is_empty()
    or named_homes.are_followed(edits.homes, roll.pictures, result.homes)

  // Whatever the pictures say, home is never anywhere else.
  claim edits.homes.by_date.is_empty() or every at in 0..roll.pictures.size {
    any home in edits.homes.by_date { homes.place_at(result.homes, at) == home.place }
  }

  // A burst or a lone shot stays inside its occasion.
  claim every occasion in result.occasions {
    occasion.leaders.size == occasion.span.size()
      and every leader in occasion.leaders { occasion.span.has(leader) }
  }

  // A burst or a lone shot is one device's pictures, seconds apart, unless the owner joined them.
  claim every occasion in result.occasions {
    bursts.are_subjects(occasion.leaders, occasion.span.start, roll.pictures, edits)
  }

  // No location is borrowed against the evidence.
  claim every at, lender in result.lenders {
    if lender is some(fix) { lending.is_sound(fix, roll.pictures[at], roll.pictures) }
  }

  // A location is borrowed from the nearest picture that has one, unless there's a reason not to.
  claim result.lenders.size == roll.pictures.size
  claim every at, lender in result.lenders {
    lending.is_best(lender, roll.pictures[at], roll.pictures)
  }

  // Every split and every join stands.
  claim every split in edits.splits { split_stands(split, result) }
  claim every join in edits.joins { join_stands(join, result) }

  // Pictures less than half an hour apart share an occasion at any hour, unless the owner parts
  // them.
  claim every occasion in result.occasions {
    if occasion.span.start > 0 and time_before(occasion.span.start, roll) < 30m {
      any split in edits.splits {
        split.at == occasion.span.start and split.level is not :burst
      }
    }
  }

  // Six hours without a picture end an occasion, unless the owner joins across them.
  claim every occasion in result.occasions {
    every at in occasion.span.start + 1..occasion.span.end {
      if time_before(at, roll) >= 6h {
        any join in edits.joins { join.span.straddles(at) and join.level is not :trip }
      }
    }
  }

  pictures = roll.pictures
  lenders = lending.find_lenders(roll)
  whereabouts = List.filled_by(pictures.size, at => pictures[at].place else lenders[at]?.place)
  starts = edits.overrule(:occasion, occasions.propose(pictures, whereabouts))
  all_occasions = cut_occasions(pictures, whereabouts, starts, edits)
  named = edits.homes.in_roll(pictures)
  all_homes = if named.is_empty() { homes.find(roll.fixes()) } else { named }
  all_trips = cut_trips(trips.propose(pictures, all_occasions, all_homes), starts, edits)
  Album { homes: all_homes, trips: all_trips, occasions: all_occasions, lenders }
}

fn cut_occasions(
  pictures: [Picture],
  whereabouts: [Place?],
  starts: [Bool],
  edits: Edits,
) -> List<Occasion> {
  require whereabouts.size == pictures.size and starts.size == pictures.size
  proved require rolls.is_in_order(pictures)
  claim every at in 0..starts.size { result.count(occasion => occasion.span.has(at)) == 1 }
  claim occasions.are_in_order(result)
  claim every occasion in result {
    if occasion.place is none {
      every at in occasion.span.start..occasion.span.end { whereabouts[at] is none }
    } else {
      any at in occasion.span.start..occasion.span.end { whereabouts[at] == occasion.place }
    }
  }

  claim every run: Span {
    if spans.is_uncut(run, starts) {
      any occasion in result { occasion.span.contains(run) }
    }
  }

  claim every occasion in result {
    spans.is_piece(occasion.span, starts)
      and occasion.leaders.size == occasion.span.size()
      and bursts.obeys(occasion.leaders, occasion.span.start, edits)
      and bursts.are_subjects(occasion.leaders, occasion.span.start, pictures, edits)
  }

  spans.cut(starts).map(span => Occasion {
    span,
    leaders: bursts.find_leaders(pictures, span, edits),
    place: places.most_central(whereabouts[span.start..span.end].filter_map(place => place)),
  })
}

fn cut_trips(roles: [trips.Role], occasion_starts: [Bool], edits: Edits) -> List<Span> {
  require roles.size == occasion_starts.size
  proved require every at, starts in occasion_starts {
    if edits.is_split(:trip, at) { starts }
  }

  proved require every at, starts in occasion_starts {
    if edits.is_joined(:occasion, at) { not starts }
  }

  proved require every join in edits.joins { join.span.end <= roles.size }
  proved require trips.are_runs(roles)
  proved require every at, role in roles {
    if role is :begins { at == 0 or occasion_starts[at] }
  }

  // No edit takes a picture off a trip, and only a join puts one on.
  claim every at, role in roles {
    if role is not :outside {
      any trip in result { trip.has(at) }
    }
  }

  claim every occasion: Span {
    if spans.is_piece(occasion, occasion_starts)
        and trips.is_outside(occasion, roles)
        and not is_made_trip(occasion, edits) {
      every trip in result { not trip.overlaps(occasion) }
    }
  }

  claim every at, role in roles {
    if at == 0 or occasion_starts[at] {
      (any trip in result { trip.straddles(at) }) == shares_trip(at, role is :continues, edits)
    }
  }

  claim spans.are_in_order(result)
  claim every trip in result { spans.lies_on_cuts(trip, occasion_starts) }
  claim every split in edits.splits {
    if split.level is :trip {
      every trip in result { not trip.straddles(split.at) }
    }
  }

  claim every join in edits.joins {
    if join.level is :trip and join.span.end <= roles.size {
      any trip in result { trip.contains(join.span) }
    }
  }

  // Each piece is a trip, or a single occasion that's on none.
  proposed = List.filled_by(roles.size, at => occasion_starts[at] and roles[at] is not :continues)
  pieces = spans.cut(edits.overrule(:trip, proposed))
  pieces.filter(piece => roles[piece.start] is not :outside or edits.makes_trip(piece))
}

// This isn't the code's `pause_before`, so that a slip there can't change the claims too.
spec fn time_before(at: Size, roll: Roll) -> Duration {
  roll.pictures[at].time - roll.pictures[at - 1].time
}

spec fn is_placed(occasion: Occasion, pictures: [Picture], lenders: [Fix?]) -> Bool {
  span = occasion.span
  span.end <= pictures.size == lenders.size
    and if occasion.place is some(place) {
      any at in span.start..span.end { pictures[at].place == place or lenders[at]?.place == place }
    } else {
      every at in span.start..span.end { pictures[at].place is none and lenders[at] is none }
    }
}

// The owner joined a trip that has one of these pictures.
spec fn is_made_trip(span: Span, edits: Edits) -> Bool {
  any join in edits.joins { join.level is :trip and join.span.overlaps(span) }
}

// Whether the first picture of an occasion belongs on one trip with the picture before it.
spec fn shares_trip(at: Int, goes_on: Bool, edits: Edits) -> Bool {
  (any join in edits.joins { join.level is :trip and join.span.straddles(at) })
    or (goes_on and every split in edits.splits { split.level is not :trip or split.at != at })
}

spec fn split_stands(split: Split, album: Album) -> Bool {
  (split.level is not :trip or every trip in album.trips { not trip.straddles(split.at) })
    and every occasion in album.occasions {
      (split.level is :burst or not occasion.span.straddles(split.at))
        and every i, leader in occasion.leaders { not leader < split.at <= occasion.span.start + i }
    }
}

spec fn join_stands(join: Join, album: Album) -> Bool {
  match join.level {
    :trip => any trip in album.trips { trip.contains(join.span) }
    :occasion => any occasion in album.occasions { occasion.span.contains(join.span) }
    :burst => any occasion in album.occasions {
      occasion.span.contains(join.span) and every i, leader in occasion.leaders {
        if join.span.has(occasion.span.start + i) {
          leader == occasion.leaders[join.span.start - occasion.span.start]
        }
      }
    }
  }
}

pub fn Album.trip_of(self, occasion: Occasion) -> Span? {
  claim if result is some(found) { @trips.has(found) and found.contains(occasion.span) }
  claim every trip in @trips {
    if trip.contains(occasion.span) { result == trip }
  }

  next = try @trips.get(@trips.partition_point(trip => trip.end <= occasion.span.start))
  if next.contains(occasion.span) { next } else { none }
}

// A trip and its occasions, or a run of occasions that are on no trip.
pub data Section { trip: Span?, occasions: [Occasion] }

// All the occasions, in order.
pub fn Album.sections(self) -> List<Section> {
  runs = @occasions.chunks_by(occasion => @trip_of(occasion))
  runs.map(run => Section { trip: @trip_of(run[0]), occasions: run })
}

pub spec fn Album.is_in_burst(self, at: Size, pictures: [Picture]) -> Bool {
  any occasion in @occasions { occasion.is_in_burst(at, pictures) }
}

// The number of dated pictures.
pub fn Album.size(self) -> Size { @lenders.size }

// The position in `occasions` of the one that has this picture.
pub fn Album.find_occasion(self, at: Size) -> Size {
  require at < @size()
  claim result < @occasions.size
  claim every k, occasion in @occasions { occasion.span.has(at) == (k == result) }

  @occasions.partition_point(occasion => occasion.span.end <= at)
}
