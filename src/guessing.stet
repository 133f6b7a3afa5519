// Tells a nose from luck.
import ./tally { Tally, max_rounds, total_lead }

// A guess is right one time in three, so a guesser's right answers ever get n ahead of the misses
// with a chance of 1 in 2^n. That holds however the bottles are chosen and whenever the test stops,
// which an ordinary binomial test can't say. So at most 1 in 128 guessers get this lead.
const convincing_lead = 7

// A good nose can miss many bottles that are too weak for it, on the way up a long row. So a larger
// lead at some bottle and all the stronger ones will do instead. Only 60 bottles are near enough to
// the start to be that one, so this adds at most 60 in 2^15.
const convincing_strong_lead = 15

// After the last round, less will do there, since a guesser can't choose when to stop. There's no
// such simple bound for this one. In simulation, the three leads together let through 0.99 in 100
// guessers on the longest rows, so none of them has room to be lowered.
const final_strong_lead = 9

// When the misses at the strongest bottle are this far ahead, it's not worth going on.
const hopeless_deficit = 4

// The tallies begin with the strongest bottle's.
pub fn is_strongest_hopeless(tallies: [Tally]) -> Bool {
  tallies.first() is some(strongest) and strongest.lead() <= -hopeless_deficit
}

// Answers look like guessing if they haven't beaten luck, or if they failed at the strongest
// bottle. A good start doesn't make up for that, since a nose that gave out would have one too.
pub fn looks_like_guessing(tallies: [Tally]) -> Bool {
  claim result == (not beats_luck(tallies) or tallies[0].missed >= tallies[0].right + 4)

  not has_convincing_lead(tallies) or is_strongest_hopeless(tallies)
}

// Any one of the three leads beats luck.
fn has_convincing_lead(tallies: [Tally]) -> Bool {
  claim result == beats_luck(tallies)

  is_final = tallies.sum(tally => tally.tries()) == max_rounds
  strong_lead = if is_final { final_strong_lead } else { convincing_strong_lead }
  total_lead(tallies) >= convincing_lead or is_ahead_at_strong_bottles(tallies, strong_lead)
}

// Returns whether a test that isn't over may only have needed more rounds to beat luck. Its answers
// are more often right than not, or already have the lead that would do after the last round.
pub fn has_promising_lead(tallies: [Tally]) -> Bool {
  total_lead(tallies) > 0 or is_ahead_at_strong_bottles(tallies, final_strong_lead)
}

fn is_ahead_at_strong_bottles(tallies: [Tally], needed: Int) -> Bool {
  claim result == has_strong_lead(tallies, needed)

  var lead = 0
  for tally in tallies {
    lead += tally.lead()
    if lead >= needed { return true }
  }

  false
}

// The right answers are seven ahead of the misses, or fifteen ahead at the strong end of the row,
// or nine ahead there after all 50 rounds.
pub spec fn beats_luck(tallies: [Tally]) -> Bool {
  lead_of(tallies) >= 7
    or has_strong_lead(tallies, 15)
    or (tallies.sum(tally => tally.right + tally.missed) == 50 and has_strong_lead(tallies, 9))
}

pub spec fn has_strong_lead(tallies: [Tally], lead: Int) -> Bool {
  any count in 1..=tallies.size { lead_of(tallies[..count]) >= lead }
}

// The claims work out a lead for themselves, so that a slip in the code's can't change them too.
pub spec fn lead_of(tallies: [Tally]) -> Int { tallies.sum(tally => tally.right - tally.missed) }
