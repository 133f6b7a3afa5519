// Tells a nose from luck.
import ./tally { Tally }

// A guess is right one time in three, so a guesser's right answers ever get n ahead of the misses
// with a chance of 1 in 2^n. That holds however the bottles are chosen and whenever the test stops,
// which an ordinary binomial test can't say. So fewer than 1 in 100 guessers get this lead.
const convincing_lead = 7

// When the misses at the strongest bottle are this far ahead, it's not worth going on.
const hopeless_deficit = 4

// The tallies begin with the strongest bottle's.
pub fn is_strongest_hopeless(tallies: [Tally]) -> Bool {
  tallies.first() is some(strongest) and strongest.missed - strongest.right >= hopeless_deficit
}

// A good start doesn't make up for failing at the strongest bottle, as a nose that gave out would.
pub fn looks_like_guessing(tallies: [Tally]) -> Bool {
  claim if not result {
    tallies.sum(tally => tally.right - tally.missed) >= 7
      and tallies[0].missed < tallies[0].right + 4
  }

  tallies.sum(tally => tally.right - tally.missed) < convincing_lead
    or is_strongest_hopeless(tallies)
}
