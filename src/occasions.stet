// Where one occasion ends and the next begins.
import ./pace
import ./rolls { Picture }

// Marks the pictures that begin an occasion.
pub fn propose(pictures: [Picture]) -> List<Bool> {
  claim result.size == pictures.size

  pauses = rolls.pauses(pictures)
  List.filled_by(pictures.size, at => at == 0 or pace.is_break(pauses, at - 1))
}
