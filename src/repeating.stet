// Finds the sittings that are in a record more than once.
import time { Date }
import ./record { Letters, Sitting }

// Shorter sittings could be alike by chance.
const rounds_to_repeat = 10

// All that makes a sitting the same as another. Each round's strength follows from the row and the
// rounds before it. The row is given by its bits, since a float can't be part of a key.
data Identity { date: Date, row: List<u64>, letters: List<Letters> }

fn identity(sitting: Sitting) -> Identity {
  row = sitting.row.strengths.map(strength => strength.bits())
  Identity { date: sitting.date, row, letters: sitting.letters }
}

// Returns, for each sitting, the index of the first one that it repeats.
pub fn find_originals(sittings: [Sitting]) -> List<Int?> {
  claim result.size == sittings.size
  claim every at, original in result { is_original(original, at, sittings) }

  var firsts = Map<Identity, Int>(), originals = List<Int?>()
  for index, sitting in sittings {
    invariant originals.size == index
    invariant are_firsts(firsts, sittings[..index])

    is_long = sitting.letters.size >= rounds_to_repeat
    first = if is_long { firsts.get_or_insert(identity(sitting), index) } else { index }
    originals.push(if first < index { first } else { none })
  }

  originals
}

spec fn is_original(original: Int?, at: Int, sittings: [Sitting]) -> Bool {
  0 <= at < sittings.size
    and (original is not some(first)
      or (0 <= first < at and repeats(sittings[at], sittings[first])))
    and every earlier in 0..(original else at) { not repeats(sittings[at], sittings[earlier]) }
}

spec fn repeats(sitting: Sitting, earlier: Sitting) -> Bool {
  sitting.letters.size >= 10 and identity(sitting) == identity(earlier)
}

spec fn are_firsts(firsts: Map<Identity, Int>, sittings: [Sitting]) -> Bool {
  (every key, first in firsts {
    0 <= first < sittings.size and identity(sittings[first]) == key
  })
    and every at, sitting in sittings {
      sitting.letters.size < 10 or (firsts.get(identity(sitting)) is some(first) and first <= at)
    }
}
