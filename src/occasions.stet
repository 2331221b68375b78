// Occasions, and where one ends and the next begins.
import ./clocks
import ./pace
import ./places { Place, km }
import ./rolls { Picture }
import ./shots
import ./spans { Span }

pub data Occasion {
  span: Span,
  // For each of its pictures, the first picture of that one's burst or lone shot.
  leaders: List<Size>,
  place: Place?,
} where leaders.size == span.size()

// The files that have one leader. They're a burst if they're of two shots or more, and otherwise a
// lone shot.
pub data Subject { files: List<Size>, is_burst: Bool }

fn Subject.new(take files: List<Size>, pictures: [Picture]) -> Subject {
  proved require every at in files { at < pictures.size }

  Subject { is_burst: shots.are_several(files, pictures), files }
}

pub fn Subject.shot_count(self, pictures: [Picture]) -> Size {
  proved require every at in @files { at < pictures.size }

  if @is_burst { shots.group(@files, pictures).size } else { 1 }
}

// Its bursts and lone shots, in the order in which they began.
pub fn Occasion.subjects(self, pictures: [Picture]) -> List<Subject> {
  require @span.end <= pictures.size
  claim every subject in result {
    every at in subject.files { @span.has(at) }
  }

  claim every at in @span.start..@span.end {
    any subject in result { subject.files.has(at) }
  }

  // No subject is empty or lists a picture twice.
  claim every subject in result { subject.files.size > 0 and is_rising(subject.files) }

  // Two pictures share a subject just when they have the same leader.
  claim every i, subject in result {
    every j, other in result {
      every a in subject.files {
        every b in other.files { (i == j) == (@leader(a) == @leader(b)) }
      }
    }
  }

  // A subject is a burst just when each of its files has another shot's beside it.
  claim every subject in result {
    every at in subject.files { subject.is_burst == @is_in_burst(at, pictures) }
  }

  members = List.filled_by(@span.size(), i => Size(@span.start + i))
  prove every at in @span.start..@span.end { members[at - @span.start] == at and members.has(at) }
  groups = members.group_by(at => @leader(at))
  prove every _, files in groups { is_rising(files) }
  groups.map((_, files) => Subject(files, pictures))
}

// Each burst's pictures, without the lone shots.
pub fn Occasion.bursts(self, pictures: [Picture]) -> List<List<Size>> {
  require @span.end <= pictures.size
  claim every burst in result {
    burst.size > 0 and every at in burst { @span.has(at) }
  }

  claim every at in @span.start..@span.end {
    (any burst in result { burst.has(at) }) == @is_in_burst(at, pictures)
  }

  @subjects(pictures)
    .filter_map(subject => if subject.is_burst { copy subject.files } else { none })
}

// This is quicker than looking for the picture among all the subjects.
pub fn Occasion.subject_of(self, at: Size, pictures: [Picture]) -> Subject {
  require @span.has(at) and @span.end <= pictures.size
  claim result.is_burst == @is_in_burst(at, pictures)

  own_leader = @leader(at)
  var files = List<Size>()
  for i, leader in @leaders {
    invariant every other in files { @span.has(other) and @leader(other) == own_leader }
    invariant every other in @span.start..@span.start + i {
      if @leader(other) == own_leader { files.has(other) }
    }

    if leader == own_leader { files.push(@span.start + i) }
  }

  Subject(files, pictures)
}

spec fn is_rising(positions: [Size]) -> Bool {
  every j in 0..positions.size {
    every i in 0..j { positions[i] < positions[j] }
  }
}

pub fn Occasion.leader(self, at: Size) -> Size { @leaders[at - @span.start] }

// A file of another shot has this picture's leader.
pub spec fn Occasion.is_in_burst(self, at: Size, pictures: [Picture]) -> Bool {
  @span.has(at) and at < pictures.size and any other in @span.start..min(@span.end, pictures.size) {
    @leader(other) == @leader(at) and not shots.are_one(pictures[other], pictures[at])
  }
}

pub spec fn are_in_order(all_occasions: [Occasion]) -> Bool {
  every j in 0..all_occasions.size {
    every i in 0..j { all_occasions[i].span.end <= all_occasions[j].span.start }
  }
}

// Moving on ends an occasion at any pace. It still takes a pause, so that pictures from a train's
// window stay together.
const move_distance = 25 * km
const move_pause = 30m

// Marks the pictures that begin an occasion. `whereabouts` has each picture's place, if known.
pub fn propose(pictures: [Picture], whereabouts: [Place?]) -> List<Bool> {
  require whereabouts.size == pictures.size
  claim result.size == pictures.size
  claim every at in 1..pictures.size {
    if rolls.pause_before(pictures, at) < 30m { not result[at] }
  }

  claim every at in 1..pictures.size {
    if rolls.pause_before(pictures, at) >= 6h { result[at] }
  }

  pauses = rolls.pauses(pictures)
  arrivals = find_arrivals(pictures, whereabouts)
  List.filled_by(pictures.size, at => {
    at == 0 or pace.is_break(pauses, at - 1) or (arrivals[at] and pauses[at - 1] >= move_pause)
  })
}

// Marks the first picture after each move. If there are pictures without a place in between, the
// move is taken to be in the longest pause.
fn find_arrivals(pictures: [Picture], whereabouts: [Place?]) -> List<Bool> {
  claim result.size == pictures.size

  var arrivals = List.filled(pictures.size, false), previous: (Size, Place)? = none
  for at, known in whereabouts {
    place = known else continue
    if previous is some((left_at, origin)) and not place.is_within(move_distance, origin) {
      arrivals[clocks.longest_pause(left_at, at, i => pictures[i].time)] = true
    }

    previous = (at, place)
  }

  arrivals
}
