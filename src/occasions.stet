// Where one occasion ends and the next begins.
import ./clocks
import ./pace
import ./places { Place, km }
import ./rolls { Picture }

// Moving on ends an occasion at any pace. It still takes a pause, so that pictures from a train's
// window stay together.
const move_distance = 25 * km
const move_pause = 30m

// Marks the pictures that begin an occasion. `whereabouts` has each picture's place, if known.
pub fn propose(pictures: [Picture], whereabouts: [Place?]) -> List<Bool> {
  require whereabouts.size == pictures.size
  claim result.size == pictures.size
  claim every at in 1..pictures.size {
    if rolls.pause_before(pictures, at) < 30m { not result[at] }
  }

  claim every at in 1..pictures.size {
    if rolls.pause_before(pictures, at) >= 6h { result[at] }
  }

  pauses = rolls.pauses(pictures)
  arrivals = find_arrivals(pictures, whereabouts)
  List.filled_by(pictures.size, at => {
    at == 0 or pace.is_break(pauses, at - 1) or (arrivals[at] and pauses[at - 1] >= move_pause)
  })
}

// Marks the first picture after each move. If there are pictures without a place in between, the
// move is taken to be in the longest pause.
fn find_arrivals(pictures: [Picture], whereabouts: [Place?]) -> List<Bool> {
  claim result.size == pictures.size

  var arrivals = List.filled(pictures.size, false), previous: (Size, Place)? = none
  for at, known in whereabouts {
    place = known else continue
    if previous is some((left_at, origin)) and not place.is_within(move_distance, origin) {
      arrivals[clocks.longest_pause(left_at, at, i => pictures[i].time)] = true
    }

    previous = (at, place)
  }

  arrivals
}
