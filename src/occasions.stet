// Occasions, and where one ends and the next begins.
import ./clocks
import ./pace
import ./places { Place, km }
import ./rolls { Picture }
import ./shots
import ./spans { Span }

pub data Occasion {
  span: Span,
  // For each of its pictures, the first picture of that one's burst.
  leaders: List<Size>,
  place: Place?,
} where leaders.size == span.size()

// Each burst's pictures. A shot that stands alone is among them, though it isn't listed as a burst.
pub fn Occasion.bursts(self) -> List<List<Size>> {
  claim every burst in result {
    every at in burst { @span.has(at) }
  }

  claim every at in @span.start..@span.end {
    any burst in result { burst.has(at) }
  }

  // No burst is empty or lists a picture twice.
  claim every burst in result { burst.size > 0 and is_rising(burst) }

  // Two pictures share a burst just when they have the same leader.
  claim every i, burst in result {
    every j, other in result {
      every a in burst {
        every b in other { (i == j) == (@leader(a) == @leader(b)) }
      }
    }
  }

  members = List.filled_by(@span.size(), i => Size(@span.start + i))
  prove every at in @span.start..@span.end { members[at - @span.start] == at and members.has(at) }
  groups = members.group_by(at => @leader(at))
  prove every _, burst in groups { is_rising(burst) }
  groups.values()
}

spec fn is_rising(positions: [Size]) -> Bool {
  every j in 0..positions.size {
    every i in 0..j { positions[i] < positions[j] }
  }
}

pub fn Occasion.leader(self, at: Size) -> Size { @leaders[at - @span.start] }

// A file of another shot is in this picture's burst, so that's one to list.
pub spec fn Occasion.is_in_burst(self, at: Size, pictures: [Picture]) -> Bool {
  @span.has(at) and at < pictures.size and any other in @span.start..min(@span.end, pictures.size) {
    @leader(other) == @leader(at) and not shots.are_one(pictures[other], pictures[at])
  }
}

pub spec fn are_in_order(all_occasions: [Occasion]) -> Bool {
  every j in 0..all_occasions.size {
    every i in 0..j { all_occasions[i].span.end <= all_occasions[j].span.start }
  }
}

// Moving on ends an occasion at any pace. It still takes a pause, so that pictures from a train's
// window stay together.
const move_distance = 25 * km
const move_pause = 30m

// Marks the pictures that begin an occasion. `whereabouts` has each picture's place, if known.
pub fn propose(pictures: [Picture], whereabouts: [Place?]) -> List<Bool> {
  require whereabouts.size == pictures.size
  claim result.size == pictures.size
  claim every at in 1..pictures.size {
    if rolls.pause_before(pictures, at) < 30m { not result[at] }
  }

  claim every at in 1..pictures.size {
    if rolls.pause_before(pictures, at) >= 6h { result[at] }
  }

  pauses = rolls.pauses(pictures)
  arrivals = find_arrivals(pictures, whereabouts)
  List.filled_by(pictures.size, at => {
    at == 0 or pace.is_break(pauses, at - 1) or (arrivals[at] and pauses[at - 1] >= move_pause)
  })
}

// Marks the first picture after each move. If there are pictures without a place in between, the
// move is taken to be in the longest pause.
fn find_arrivals(pictures: [Picture], whereabouts: [Place?]) -> List<Bool> {
  claim result.size == pictures.size

  var arrivals = List.filled(pictures.size, false), previous: (Size, Place)? = none
  for at, known in whereabouts {
    place = known else continue
    if previous is some((left_at, origin)) and not place.is_within(move_distance, origin) {
      arrivals[clocks.longest_pause(left_at, at, i => pictures[i].time)] = true
    }

    previous = (at, place)
  }

  arrivals
}
