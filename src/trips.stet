// Trips: runs of occasions away from home.
import ./homes { Home }
import ./occasions { Occasion }
import ./places { km }
import ./rolls { Picture }
import ./spans { Span }

const away_distance = 50 * km
const far_distance = 500 * km

type Distance = at_home | away | far

// How long a trip can go without a located occasion. Someone who's nearby may well have gone home
// in between, and someone who's far away hasn't.
table longest_silence(before: Distance, after: Distance) -> Duration {
  :far | :far => 24h * 10
  _    | _    => 24h * 3
}

// A picture's part in a trip.
pub type Role = outside | begins | continues

// A trip begins and ends with an occasion that's known to be away, and takes in those between that
// have no location.
pub fn propose(pictures: [Picture], all_occasions: [Occasion], all_homes: [Home]) -> List<Role> {
  proved require occasions.are_in_order(all_occasions)
  claim result.size == pictures.size
  claim are_runs(result)
  claim every at, role in result {
    if role is :begins {
      any occasion in all_occasions { occasion.span.start == at }
    }
  }

  // An occasion away is on a trip, and one at home isn't.
  claim every occasion in all_occasions {
    if is_away(occasion, all_homes) {
      result.get(occasion.span.start) is some(:begins | :continues)
    }
  }

  claim every occasion in all_occasions {
    if is_at_home(occasion, all_homes) { is_outside(occasion.span, result) }
  }

  // A trip goes on between two occasions that are linked, and nowhere else.
  claim every k, occasion in all_occasions {
    (result.get(occasion.span.start) is some(:continues))
      == goes_on(k, pictures, all_occasions, all_homes)
  }

  claim every k, occasion in all_occasions {
    is_away(occasion, all_homes)
      or goes_on(k, pictures, all_occasions, all_homes)
      or is_outside(occasion.span, result)
  }

  spec var located = -1  // The last occasion so far that has a place.
  var roles = List.filled(pictures.size, Role.outside), last_away: (Size, Distance)? = none
  for done, occasion in all_occasions {
    // Nothing is marked past the occasions that are done.
    invariant every at, role in roles {
      role is :outside or (done > 0 and at < all_occasions[done - 1].span.end)
    }

    // Those occasions continue a trip where a link spans them.
    invariant every j in 0..done {
      every i in 0..j {
        if are_linked(i, j, pictures, all_occasions, all_homes) {
          every k in i + 1..j + 1 { roles.get(all_occasions[k].span.start) is some(:continues) }
        }
      }
    }

    // They continue one nowhere else.
    invariant every k in 0..done {
      goes_on(k, pictures, all_occasions, all_homes)
        or roles.get(all_occasions[k].span.start) is not some(:continues)
    }

    // `last_away` describes the last located occasion, if that was away.
    invariant -1 <= located < done
      and every k in located + 1..done { all_occasions[k].place is none }
    invariant if last_away is some((last, before)) {
      located >= 0
        and last == all_occasions[located].span.end - 1
        and last < roles.size
        and roles[last] is not :outside
        and is_away(all_occasions[located], all_homes)
        and (before is :far) == is_far(all_occasions[located], all_homes)
    } else {
      located < 0 or is_at_home(all_occasions[located], all_homes)
    }

    distance = distance_from_home(occasion, all_homes) else continue
    spec located = done
    if distance is :at_home {
      last_away = none
      continue
    }

    span = occasion.span
    var first = span.start
    if last_away is some((last, before))
        and pictures[span.start].time - pictures[last].time <= longest_silence(before, distance) {
      first = last
    } else {
      roles[first] = :begins
    }

    for at in first + 1..span.end { roles[at] = :continues }
    last_away = (span.end - 1, distance)
  }

  roles
}

fn distance_from_home(occasion: Occasion, all_homes: [Home]) -> Distance? {
  place = try occasion.place

  // If no place was lived in, they were all visited.
  home = homes.place_at(all_homes, occasion.span.end - 1) else return :far
  if place.is_within(away_distance, home) { return :at_home }
  if place.is_within(far_distance, home) { :away } else { :far }
}

// The occasion has a place, and it's over this far from the home of that time, if there was one.
spec fn is_beyond(meters: Int, occasion: Occasion, all_homes: [Home]) -> Bool {
  occasion.place is some(place)
    and (homes.place_at(all_homes, occasion.span.end - 1) is not some(home)
      or place.squared_distance(home) > meters * meters)
}

pub spec fn is_away(occasion: Occasion, all_homes: [Home]) -> Bool {
  is_beyond(50_000, occasion, all_homes)
}

spec fn is_far(occasion: Occasion, all_homes: [Home]) -> Bool {
  is_beyond(500_000, occasion, all_homes)
}

// An occasion without a place is neither away nor at home.
pub spec fn is_at_home(occasion: Occasion, all_homes: [Home]) -> Bool {
  occasion.place is not none and not is_away(occasion, all_homes)
}

// Occasions i and j are both away, with no located one between them, and at most 3 days apart, or
// 10 if both are far.
spec fn are_linked(
  i: Int,
  j: Int,
  pictures: [Picture],
  all_occasions: [Occasion],
  all_homes: [Home],
) -> Bool {
  earlier = all_occasions.get(i) else return false
  later = all_occasions.get(j) else return false
  left = pictures.get(earlier.span.end - 1) else return false
  arrived = pictures.get(later.span.start) else return false
  are_far = is_far(earlier, all_homes) and is_far(later, all_homes)
  is_away(earlier, all_homes)
    and is_away(later, all_homes)
    and (every k in i + 1..j { all_occasions[k].place is none })
    and arrived.time - left.time <= if are_far { 240h } else { 72h }
}

// A trip goes on from the occasion before into occasion k, unless the owner splits it.
pub spec fn goes_on(
  k: Int,
  pictures: [Picture],
  all_occasions: [Occasion],
  all_homes: [Home],
) -> Bool {
  any i in 0..k {
    any j in k..all_occasions.size { are_linked(i, j, pictures, all_occasions, all_homes) }
  }
}

// Only a picture that follows one on a trip continues it.
pub spec fn are_runs(roles: [Role]) -> Bool {
  every at, role in roles {
    if role is :continues { at > 0 and roles[at - 1] is not :outside }
  }
}

pub spec fn is_outside(span: Span, roles: [Role]) -> Bool {
  every at, role in roles {
    if span.has(at) { role is :outside }
  }
}
