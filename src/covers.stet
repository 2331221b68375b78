// The picture that represents a group. There are no pixels to judge, so unless the owner has chosen
// one, this goes by where the photographer spent the most shots.
import ./choices { Choices }
import ./occasions { Occasion }
import ./rolls { Picture }
import ./shots

// The owner can't send a RAW file to anyone.
fn of_shot(files: [Size], pictures: [Picture]) -> Size {
  require not files.is_empty() and files.all(at => at < pictures.size)
  claim files.has(result)
  claim every at in files {
    if can_be_sent(pictures[at].name) { can_be_sent(pictures[result].name) }
  }

  files.first_where(at => can_be_sent(pictures[at].name)) else files[0]
}

fn can_be_sent(name: Str) -> Bool {
  lower = name.lower_ascii()
  lower.ends_with(".jpg") or lower.ends_with(".jpeg") or lower.ends_with(".heic")
}

spec fn is_better(file: Picture, cover: Picture) -> Bool {
  shots.are_one(file, cover) and can_be_sent(file.name) and not can_be_sent(cover.name)
}

// The action usually peaks in the middle.
pub fn of_burst(burst: [Size], pictures: [Picture], chosen: Choices) -> Size {
  require not burst.is_empty() and burst.all(at => at < pictures.size)
  claim burst.has(result)
  claim every at in burst {
    if chosen.is_cover(:burst, at) { chosen.is_cover(:burst, result) }
  }

  // Only the owner can make a file the cover when its shot has one here that's better to send.
  claim chosen.is_cover(:burst, result)
    or every at in burst { not is_better(pictures[at], pictures[result]) }

  if burst.first_where(at => chosen.is_cover(:burst, at)) is some(at) { return at }
  its_shots = shots.group(burst, pictures)
  of_shot(its_shots[its_shots.size / 2], pictures)
}

pub fn of_occasion(occasion: Occasion, pictures: [Picture], chosen: Choices) -> Size {
  require occasion.span.end <= pictures.size
  claim occasion.span.has(result)
  claim every at in occasion.span.start..occasion.span.end {
    if chosen.is_cover(:occasion, at) { chosen.is_cover(:occasion, result) }
  }

  // The same, unless the owner's edits have put that one in another subject.
  claim chosen.is_cover(:occasion, result)
    or chosen.is_cover(:burst, result)
    or every at in occasion.span.start..occasion.span.end {
      occasion.leader(at) != occasion.leader(result)
        or not is_better(pictures[at], pictures[result])
    }

  if chosen.cover(:occasion, occasion.span) is some(at) { return at }
  subjects = occasion.subjects(pictures)
  longest = subjects[largest(subjects.map(subject => subject.shot_count(pictures)))]
  if longest.is_burst { return of_burst(longest.files, pictures, chosen) }

  // This lone shot's files may have been parted, so look in the whole occasion.
  members = List.filled_by(occasion.span.size(), i => Size(occasion.span.start + i))
  prove every at in occasion.span.start..occasion.span.end {
    members[at - occasion.span.start] == at and members.has(at)
  }

  of_shot(members.filter(at => shots.are_one(pictures[at], pictures[longest.files[0]])), pictures)
}

// The occasion with the most subjects, so that one long burst doesn't stand for a whole trip.
pub fn of_trip(trip: [Occasion], pictures: [Picture], chosen: Choices) -> Size {
  require not trip.is_empty()
  claim any occasion in trip { occasion.span.has(result) }
  claim every occasion in trip {
    every at in occasion.span.start..occasion.span.end {
      if chosen.is_cover(:trip, at) { chosen.is_cover(:trip, result) }
    }
  }

  for occasion in trip {
    if chosen.cover(:trip, occasion.span) is some(at) { return at }
  }

  busiest = trip[largest(trip.map(occasion => occasion.subjects(pictures).size))]
  of_occasion(busiest, pictures, chosen)
}

// Of several that tie, this is the one nearest the middle.
fn largest(sizes: [Size]) -> Size {
  require not sizes.is_empty()
  claim result < sizes.size and every size in sizes { size <= sizes[result] }

  scores = List.filled_by(sizes.size, at => (sizes[at], -(at - sizes.size / 2).abs()))
  scores.find_max_by(score => score) else panic("there's at least one")
}

expect can_be_sent(each("a.jpg", "a.JPEG", "a.b.Heic", ".jpg"))
expect not can_be_sent(each("a.NEF", "a.jpg.xmp", "ajpg", "a.heif"))
expect largest([3, 1, 1, 2, 1]) == 0
expect largest([1, 1, 1, 1, 1]) == 2
expect largest([2, 1, 1, 2, 1]) == 3
