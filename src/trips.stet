// Trips: runs of occasions away from home.
import ./homes { Home }
import ./occasions { Occasion }
import ./places { km }
import ./rolls { Picture }

const away_distance = 50 * km
const far_distance = 500 * km

type Distance = at_home | away | far

// How long a trip can go without a located occasion. Someone who's nearby may well have gone home
// in between, and someone who's far away hasn't.
table longest_silence(before: Distance, after: Distance) -> Duration {
  :far | :far => 24h * 10
  _    | _    => 24h * 3
}

// A picture's part in a trip.
pub type Role = outside | begins | continues

// A trip begins and ends with an occasion that's known to be away, and takes in those between that
// have no location.
pub fn propose(pictures: [Picture], all_occasions: [Occasion], all_homes: [Home]) -> List<Role> {
  claim result.size == pictures.size

  var roles = List.filled(pictures.size, Role.outside), last_away: (Size, Distance)? = none
  for occasion in all_occasions {
    distance = distance_from_home(occasion, all_homes) else continue
    if distance is :at_home {
      last_away = none
      continue
    }

    span = occasion.span
    var first = span.start
    if last_away is some((last, before))
        and pictures[span.start].time - pictures[last].time <= longest_silence(before, distance) {
      first = last
    } else {
      roles[first] = :begins
    }

    for at in first + 1..span.end { roles[at] = :continues }
    last_away = (span.end - 1, distance)
  }

  roles
}

fn distance_from_home(occasion: Occasion, all_homes: [Home]) -> Distance? {
  place = try occasion.place

  // If no place was lived in, they were all visited.
  home = homes.place_at(all_homes, occasion.span.end - 1) else return :far
  if place.is_within(away_distance, home) { return :at_home }
  if place.is_within(far_distance, home) { :away } else { :far }
}
