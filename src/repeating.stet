// Finds the sittings that are in a record more than once.
import time { Date }
import ./record { Entry }
import ./sitting { Round }

// Shorter sittings could be alike by chance.
const rounds_to_repeat = 10

// All that makes a sitting the same as another. Each round's strength follows from the row and the
// rounds before it. The row is given by its bits, since a float can't be part of a key.
data Identity { date: Date, row: List<u64>, rounds: List<Round> }

fn identity(entry: Entry) -> Identity {
  row = entry.sitting.row.strengths.map(strength => strength.bits())
  Identity { date: entry.date, row, rounds: entry.sitting.rounds }
}

// Returns, for each sitting, the index of the first one that it repeats.
pub fn find_originals(entries: [Entry]) -> List<Int?> {
  claim result.size == entries.size
  claim every at, original in result { is_original(original, at, entries) }

  var firsts = Map<Identity, Int>(), originals = List<Int?>()
  for index, entry in entries {
    invariant originals.size == index
    invariant are_firsts(firsts, entries[..index])

    is_long = entry.sitting.rounds.size >= rounds_to_repeat
    first = if is_long { firsts.get_or_insert(identity(entry), index) } else { index }
    originals.push(if first < index { first } else { none })
  }

  originals
}

spec fn is_original(original: Int?, at: Int, entries: [Entry]) -> Bool {
  0 <= at < entries.size
    and (original is not some(first) or (0 <= first < at and repeats(entries[at], entries[first])))
    and every earlier in 0..(original else at) { not repeats(entries[at], entries[earlier]) }
}

spec fn repeats(entry: Entry, earlier: Entry) -> Bool {
  entry.sitting.rounds.size >= 10 and identity(entry) == identity(earlier)
}

spec fn are_firsts(firsts: Map<Identity, Int>, entries: [Entry]) -> Bool {
  (every key, first in firsts {
    0 <= first < entries.size and identity(entries[first]) == key
  })
    and every at, entry in entries {
      entry.sitting.rounds.size < 10 or (firsts.get(identity(entry)) is some(first) and first <= at)
    }
}
