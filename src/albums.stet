// Puts a roll's pictures into groups.
import ./bursts
import ./homes { Home }
import ./lending
import ./occasions
import ./places { Place }
import ./rolls { Fix, Roll }
import ./spans { Span }

// The groups are in order of time, and refer to pictures by their positions in the roll.
pub data Album {
  homes: List<Home>,
  occasions: List<Occasion>,
  // For each picture, the one whose location it borrows.
  lenders: List<Fix?>,
}

pub data Occasion {
  span: Span,
  // For each of its pictures, the first picture of that one's burst.
  leaders: List<Size>,
  place: Place?,
}

pub fn arrange(roll: Roll) -> Album {
  // Every dated picture is in exactly one occasion.
  claim every at in 0..roll.pictures.size {
    result.occasions.count(occasion => occasion.span.has(at)) == 1
  }

  // A burst stays inside its occasion.
  claim every occasion in result.occasions {
    occasion.leaders.size == occasion.span.size()
      and every leader in occasion.leaders { occasion.span.has(leader) }
  }

  // No location is borrowed against the evidence.
  claim every at, lender in result.lenders {
    if lender is some(fix) { lending.is_sound(fix, roll.pictures[at], roll.pictures) }
  }

  pictures = roll.pictures
  lenders = lending.find_lenders(roll)
  whereabouts = List.filled_by(pictures.size, at => pictures[at].place else lenders[at]?.place)
  pieces = spans.cut(occasions.propose(pictures, whereabouts))
  Album {
    homes: homes.find(roll.fixes()),
    occasions: pieces.map(span => Occasion {
      span,
      leaders: bursts.find_leaders(pictures, span),
      place: places.most_central(whereabouts[span.start..span.end].filter_map(place => place)),
    }),
    lenders,
  }
}

// Each burst's pictures. A picture that stands alone is a burst of one.
pub fn Occasion.bursts(self) -> List<List<Size>> {
  claim every burst in result {
    every at in burst { @span.has(at) }
  }

  claim every at in @span.start..@span.end {
    any burst in result { burst.has(at) }
  }

  // Two pictures share a burst just when they have the same leader.
  claim every i, burst in result {
    every j, other in result {
      every a in burst {
        every b in other { (i == j) == (@leader(a) == @leader(b)) }
      }
    }
  }

  members = List.filled_by(@span.size(), i => Size(@span.start + i))
  prove every at in @span.start..@span.end { members[at - @span.start] == at and members.has(at) }
  groups = members.group_by(at => @leader(at))
  prove every leader, burst in groups {
    every at in burst { @leader(at) == leader }
  }

  spec keys = groups.keys()
  bursts = groups.values()
  prove every i, burst in bursts {
    every at in burst { @leader(at) == keys[i] }
  }

  bursts
}

pub fn Occasion.leader(self, at: Size) -> Size { @leaders[at - @span.start] }
