// The owner's titles and covers. They're made for an album that's finished, so they can't change
// its groups. Each is kept with its picture, and a group has those of its own pictures.
import ./albums { Album }
import ./edits { Level }
import ./spans { Span }

// It has to do as part of a folder's name.
pub type Title = Text
  where not it.is_empty()
    and not (it.starts_with(" ") or it.ends_with(" "))
    and not (it.has('/') or it.has('\\') or it.has_controls())

pub type Wish = title(Title) | cover

// It's for the group that holds the picture `at`. `line` is where the owner wrote so.
pub data Choice { wish: Wish, level: Level, at: Size, line: Int }

// There's no such group, or an earlier line makes the same kind of choice for it.
pub data Refusal { choice: Choice, earlier: Choice? }

pub type Choices { titles: Map<(Level, Size), Title>, covers: Set<(Level, Size)> }

pub fn Choices.empty() -> Choices { Choices { titles: Map(), covers: Set() } }

pub fn Choices.new(lines: [Choice], album: Album) -> Choices {
  require lines.all(choice => choice.at < album.size())

  var made = Choices.empty(), by_group = Map<(Bool, Level, Size), Choice>()
  for choice in lines {
    Choice { wish, level, at, .. } = choice
    group = first_of_group(album, level, at) else fail Refusal { choice, earlier: none }
    key = (wish is :cover, level, group)
    if by_group.get(key) is some(earlier) { fail Refusal { choice, earlier } }
    by_group[key] = choice
    match wish {
      :title(title) => made.titles[(level, at)] = title
      :cover => made.covers.add((level, at))
    }
  }

  made
}

// The first picture of the listed group that holds `at`. A picture that stands alone is in no
// burst.
fn first_of_group(album: Album, level: Level, at: Size) -> Size? {
  occasion = album.occasions[album.find_occasion(at)]
  match level {
    :trip => album.trip_of(occasion)?.start
    :occasion => occasion.span.start
    :burst => {
      leader = occasion.leader(at)
      if occasion.leaders.count(other => other == leader) > 1 { leader } else { none }
    }
  }
}

// The title of a trip or an occasion.
pub fn Choices.title(self, level: Level, group: Span) -> Text? {
  for at in group.start..group.end {
    if @titles.get((level, at)) is some(title) { return title }
  }

  none
}

// The first of these pictures that the owner made a cover.
pub fn Choices.cover(self, level: Level, span: Span) -> Size? {
  for at in span.start..span.end {
    if @is_cover(level, at) { return at }
  }

  none
}

pub fn Choices.is_cover(self, level: Level, at: Size) -> Bool { @covers.has((level, at)) }
