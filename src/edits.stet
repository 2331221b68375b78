// The owner's splits, joins and homes, which overrule what the program would choose.
import ./named_homes { NamedHomes }
import ./spans { Span }

// From the smallest group to the largest.
pub type Level = burst | occasion | trip

// A new group begins at the picture `at`. `line` is where the owner wrote so.
pub data Split { level: Level, at: Size, line: Int }

// All of these pictures are in one group.
pub data Join { level: Level, span: Span, line: Int }

pub data Contradiction { split: Split, join: Join }

pub type Edits {
  pub readonly splits: List<Split>,
  pub readonly joins: List<Join>,
  pub readonly homes: NamedHomes,
}
  claim are_consistent(@splits, @joins)

spec fn are_consistent(splits: [Split], joins: [Join]) -> Bool {
  every split in splits {
    every join in joins {
      Int(split.level) < Int(join.level) or not join.span.straddles(split.at)
    }
  }
}

pub fn Edits.new(splits: [Split], joins: [Join], homes: NamedHomes = NamedHomes.empty()) -> Edits {
  claim succeeds == are_consistent(splits, joins)
  claim if succeeds {
    result.splits == splits and result.joins == joins and result.homes == homes
  }

  for split in splits {
    if joins.first_where(join => join.holds(split.level, split.at)) is some(join) {
      fail Contradiction { split, join }
    }
  }

  Edits { splits, joins, homes }
}

// Groups nest, so a split also cuts the smaller groups, and a join also holds the larger ones.
fn Split.cuts(self, level: Level, at: Size) -> Bool { @at == at and Int(level) <= Int(@level) }

fn Join.holds(self, level: Level, at: Size) -> Bool {
  @span.straddles(at) and Int(level) >= Int(@level)
}

// Whether the owner has parted this picture from the one before it.
pub fn Edits.is_split(self, level: Level, at: Size) -> Bool {
  @splits.any(split => split.cuts(level, at))
}

// Whether the owner has tied this picture to the one before it.
pub fn Edits.is_joined(self, level: Level, at: Size) -> Bool {
  @joins.any(join => join.holds(level, at))
}

// Takes the pictures that would begin a group, and returns those that do.
pub fn Edits.overrule(self, level: Level, proposed: [Bool]) -> List<Bool> {
  claim result.size == proposed.size
  claim every split in @splits {
    if Int(split.level) >= Int(level) and split.at < result.size { result[split.at] }
  }

  claim every join in @joins {
    if Int(join.level) <= Int(level) and join.span.end <= result.size {
      spans.is_uncut(join.span, result)
    }
  }

  claim every at, starts in result {
    starts == (@is_split(level, at) or (proposed[at] and not @is_joined(level, at)))
  }

  List.filled_by(
    proposed.size,
    at => @is_split(level, at) or (proposed[at] and not @is_joined(level, at)),
  )
}

// Joining a trip makes one, even at home.
pub fn Edits.makes_trip(self, span: Span) -> Bool {
  @joins.any(join => join.level is :trip and span.contains(join.span))
}
