// Puts a roll's pictures into groups.
import ./bursts
import ./homes { Home }
import ./lending
import ./occasions { Occasion }
import ./places
import ./rolls { Fix, Roll }
import ./spans

// The groups are in order of time, and refer to pictures by their positions in the roll.
pub data Album {
  homes: List<Home>,
  occasions: List<Occasion>,
  // For each picture, the one whose location it borrows.
  lenders: List<Fix?>,
}

pub fn arrange(roll: Roll) -> Album {
  // Every dated picture is in exactly one occasion.
  claim every at in 0..roll.pictures.size {
    result.occasions.count(occasion => occasion.span.has(at)) == 1
  }

  // A burst stays inside its occasion.
  claim every occasion in result.occasions {
    occasion.leaders.size == occasion.span.size()
      and every leader in occasion.leaders { occasion.span.has(leader) }
  }

  // No location is borrowed against the evidence.
  claim every at, lender in result.lenders {
    if lender is some(fix) { lending.is_sound(fix, roll.pictures[at], roll.pictures) }
  }

  pictures = roll.pictures
  lenders = lending.find_lenders(roll)
  whereabouts = List.filled_by(pictures.size, at => pictures[at].place else lenders[at]?.place)
  pieces = spans.cut(occasions.propose(pictures, whereabouts))
  Album {
    homes: homes.find(roll.fixes()),
    occasions: pieces.map(span => Occasion {
      span,
      leaders: bursts.find_leaders(pictures, span),
      place: places.most_central(whereabouts[span.start..span.end].filter_map(place => place)),
    }),
    lenders,
  }
}
