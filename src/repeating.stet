// Finds the sittings that are in a record more than once.
import time { Date }
import ./record { Letters, Sitting }

// Shorter sittings could be alike by chance.
const rounds_to_repeat = 10

// All that makes a sitting the same as another. Each round's strength follows from the row and the
// rounds before it. The row is given by its bits, since a float can't be part of a key.
data Identity { date: Date, row: List<u64>, letters: List<Letters> }

fn identity(sitting: Sitting) -> Identity {
  row = sitting.row.strengths.map(strength => strength.bits())
  Identity { date: sitting.date, row, letters: sitting.letters }
}

// Returns, for each sitting, the index of the first one that it repeats.
pub fn find_originals(sittings: [Sitting]) -> List<Int?> {
  claim result.size == sittings.size

  var firsts = Map<Identity, Int>(), originals = List<Int?>()
  for index, sitting in sittings {
    is_long = sitting.stairs.rounds >= rounds_to_repeat
    first = if is_long { firsts.get_or_insert(identity(sitting), index) } else { index }
    originals.push(if first < index { first } else { none })
  }

  originals
}
