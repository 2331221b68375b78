// The owner's titles and covers. They're made for an album that's finished, so they can't change
// its groups. Each is kept with its picture, and a group has those of its own pictures.
import ./albums { Album }
import ./edits { Level }
import ./rolls { Picture }
import ./spans { Span }

// It has to do as part of a folder's name.
pub type Title = Text
  where not it.is_empty()
    and not (it.starts_with(" ") or it.ends_with(" "))
    and not (it.has('/') or it.has('\\') or it.has_controls())

pub type Wish = title(Title) | cover

// It's for the group that holds the picture `at`. `line` is where the owner wrote so.
pub data Choice { wish: Wish, level: Level, at: Size, line: Int }

// There's no such group, or an earlier line makes the same kind of choice for it.
pub data Refusal { choice: Choice, earlier: Choice? }

pub type Choices { titles: Map<(Level, Size), Title>, covers: Set<(Level, Size)> }

pub fn Choices.empty() -> Choices { Choices { titles: Map(), covers: Set() } }

pub fn Choices.new(lines: [Choice], album: Album, pictures: [Picture]) -> Choices {
  require album.size() == pictures.size
  require lines.all(choice => choice.at < album.size())
  claim succeeds == are_allowed(lines, album, pictures)
  claim if succeeds { are_just(lines, result) }

  // A title is on the trip or the occasion that holds its picture.
  claim if succeeds {
    every choice in lines {
      every trip in album.trips {
        if choice.level is :trip and trip.has(choice.at) { has_its_title(choice, trip, result) }
      }
    }
  }

  claim if succeeds {
    every choice in lines {
      every occasion in album.occasions {
        if choice.level is :occasion and occasion.span.has(choice.at) {
          has_its_title(choice, occasion.span, result)
        }
      }
    }
  }

  // A chosen cover is the only one in its group, so that's the one that covers.stet finds.
  claim if succeeds {
    every choice in lines {
      every at in 0..album.size() {
        if choice.wish is :cover and share_group(choice.level, choice.at, at, album) {
          result.is_cover(choice.level, at) == (at == choice.at)
        }
      }
    }
  }

  var made = Choices.empty(), by_group = Map<(Bool, Level, Size), Choice>()
  for done, choice in lines {
    invariant every j in 0..done { is_allowed(j, lines, album, pictures) }
    invariant are_just(lines[..done], made)
    invariant every i in 0..done {
      first_of_group(album, pictures, lines[i].level, lines[i].at) is some(first)
        and by_group.has((lines[i].wish is :cover, lines[i].level, first))
    }

    invariant every key, _ in by_group {
      any i in 0..done {
        key.0 == (lines[i].wish is :cover)
          and key.1 == lines[i].level
          and first_of_group(album, pictures, lines[i].level, lines[i].at) == key.2
      }
    }

    Choice { wish, level, at, .. } = choice
    group = first_of_group(album, pictures, level, at) else fail Refusal { choice, earlier: none }
    key = (wish is :cover, level, group)
    if by_group.get(key) is some(earlier) { fail Refusal { choice, earlier } }
    by_group[key] = choice
    match wish {
      :title(title) => made.titles[(level, at)] = title
      :cover => made.covers.add((level, at))
    }
  }

  made
}

// The first picture of the group that holds `at`. A shot that stands alone is in no burst.
fn first_of_group(album: Album, pictures: [Picture], level: Level, at: Size) -> Size? {
  require at < album.size() == pictures.size
  claim (result is not none) == is_listed(level, at, album, pictures)

  occasion = album.occasions[album.find_occasion(at)]
  match level {
    :trip => album.trip_of(occasion)?.start
    :occasion => occasion.span.start
    :burst => if occasion.subject_of(at, pictures).is_burst { occasion.leader(at) } else { none }
  }
}

// The title of a trip or an occasion.
pub fn Choices.title(self, level: Level, group: Span) -> Text? {
  claim if result is none {
    every at in group.start..group.end { not @titles.has((level, at)) }
  } else {
    any at in group.start..group.end { @titles.get((level, at)) == result }
  }

  for at in group.start..group.end {
    if @titles.get((level, at)) is some(title) { return title }
  }

  none
}

// The first of these pictures that the owner made a cover.
pub fn Choices.cover(self, level: Level, span: Span) -> Size? {
  claim if result is some(found) {
    span.has(found) and @is_cover(level, found)
  } else {
    every at in span.start..span.end { not @is_cover(level, at) }
  }

  for at in span.start..span.end {
    if @is_cover(level, at) { return at }
  }

  none
}

pub fn Choices.is_cover(self, level: Level, at: Size) -> Bool { @covers.has((level, at)) }

spec fn share_group(level: Level, one: Size, other: Size, album: Album) -> Bool {
  if level is :trip {
    any trip in album.trips { trip.has(one) and trip.has(other) }
  } else {
    any occasion in album.occasions {
      occasion.span.has(one)
        and occasion.span.has(other)
        and (level is :occasion or occasion.leader(one) == occasion.leader(other))
    }
  }
}

spec fn is_listed(level: Level, at: Size, album: Album, pictures: [Picture]) -> Bool {
  if level is :burst { album.is_in_burst(at, pictures) } else { share_group(level, at, at, album) }
}

// Each line has a group, and no group has two titles or two covers.
spec fn are_allowed(lines: [Choice], album: Album, pictures: [Picture]) -> Bool {
  every j in 0..lines.size { is_allowed(j, lines, album, pictures) }
}

spec fn is_allowed(j: Int, lines: [Choice], album: Album, pictures: [Picture]) -> Bool {
  choice = lines.get(j) else return false
  is_listed(choice.level, choice.at, album, pictures) and every i in 0..j {
    (lines[i].wish is :cover) != (choice.wish is :cover)
      or lines[i].level != choice.level
      or not share_group(choice.level, lines[i].at, choice.at, album)
  }
}

// Every line is kept, and nothing else.
spec fn are_just(lines: [Choice], made: Choices) -> Bool {
  (every choice in lines {
    match choice.wish {
      :title(title) => made.titles.get((choice.level, choice.at)) == title
      :cover => made.covers.has((choice.level, choice.at))
    }
  })
    and (every key, _ in made.titles {
      any choice in lines {
        choice.wish is not :cover and (choice.level, choice.at) == key
      }
    })
    and every key in made.covers {
      any choice in lines { choice.wish is :cover and (choice.level, choice.at) == key }
    }
}

spec fn has_its_title(choice: Choice, group: Span, made: Choices) -> Bool {
  choice.wish is not :title(title) or made.title(choice.level, group) == title
}
