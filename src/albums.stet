// Puts a roll's pictures into groups.
import ./occasions
import ./rolls { Roll }
import ./spans { Span }

// The groups are in order of time, and refer to pictures by their positions in the roll.
pub data Album { occasions: List<Span> }

pub fn arrange(roll: Roll) -> Album {
  // Every dated picture is in exactly one occasion.
  claim every at in 0..roll.pictures.size {
    result.occasions.count(occasion => occasion.has(at)) == 1
  }

  Album { occasions: spans.cut(occasions.propose(roll.pictures)) }
}
