// Tells a nose from luck.
import ./tally { Tally }

// A guess is right one time in three, so a guesser's right answers ever get n ahead of the misses
// with a chance of 1 in 2^n. That holds however the bottles are chosen and whenever the test stops,
// which an ordinary binomial test can't say. So at most 1 in 128 guessers get this lead.
const convincing_lead = 7

// A good nose can miss many bottles that are too weak for it, on the way up a long row. So a larger
// lead at some bottle and all the stronger ones will do instead. Only 60 bottles are near enough to
// the start to be that one, so this adds at most 60 in 2^15, and the sum stays under 1 in 100.
const convincing_strong_lead = 15

// When the misses at the strongest bottle are this far ahead, it's not worth going on.
const hopeless_deficit = 4

// The tallies begin with the strongest bottle's.
pub fn is_strongest_hopeless(tallies: [Tally]) -> Bool {
  tallies.first() is some(strongest) and strongest.missed - strongest.right >= hopeless_deficit
}

// A good start doesn't make up for failing at the strongest bottle, as a nose that gave out would.
pub fn looks_like_guessing(tallies: [Tally]) -> Bool {
  claim result == (not beats_luck(tallies) or tallies[0].missed >= tallies[0].right + 4)

  is_ahead = tallies.sum(tally => tally.right - tally.missed) >= convincing_lead
  not (is_ahead or is_ahead_at_strong_bottles(tallies)) or is_strongest_hopeless(tallies)
}

fn is_ahead_at_strong_bottles(tallies: [Tally]) -> Bool {
  claim result == any count in 1..=tallies.size { lead_of(tallies[..count]) >= 15 }

  var lead = 0
  for tally in tallies {
    lead += tally.right - tally.missed
    if lead >= convincing_strong_lead { return true }
  }

  false
}

// The right answers are seven ahead of the misses, or fifteen ahead at the strong end of the row.
pub spec fn beats_luck(tallies: [Tally]) -> Bool {
  lead_of(tallies) >= 7 or any count in 1..=tallies.size { lead_of(tallies[..count]) >= 15 }
}

pub spec fn lead_of(tallies: [Tally]) -> Int { tallies.sum(tally => tally.right - tally.missed) }
