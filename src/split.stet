// Where a score sheet goes from bottles that were smelled to ones that weren't.
import ./row { Row, Strength }
import ./tally { Tally }
import ./two_digits

const tries_to_split = 5

// Two neighboring bottles, and the threshold that their scores point to, in two digits.
pub data Split { stronger: Strength, weaker: Strength, threshold: F64 }

pub fn Split.holds(self, strength: F64) -> Bool { @weaker < strength <= @stronger }

// Returns none if the sheet doesn't split, or if no number of two digits fits in the split.
pub fn Split.of(row: Row, tallies: [Tally]) -> Split? {
  require tallies.size == row.strengths.size

  claim (result is not none) == has_split(row, tallies)
  claim if result is some(split) {
    split.holds(split.threshold) and every strength: F64 {
      split.holds(strength) == agrees_with_split(strength, row, tallies)
    }
  }

  bottle = try stronger_bottle(tallies)
  (stronger, weaker) = (row.strengths[bottle], row.strengths[bottle + 1])
  highest = two_digits.at_most(stronger)
  if highest <= weaker { return none }

  share = crossing(tallies[bottle + 1], tallies[bottle])
  nearest = two_digits.from_log(weaker.log10() + share * (stronger.log10() - weaker.log10()))
  threshold = min(if nearest > weaker { nearest } else { two_digits.above(weaker) }, highest)
  Split { stronger, weaker, threshold }
}

fn stronger_bottle(tallies: [Tally]) -> Int? {
  claim if result is some(bottle) { splits_below(bottle, tallies) }
  claim every bottle in 0..tallies.size {
    if splits_below(bottle, tallies) { result == bottle }
  }

  stronger = try tallies.find_last_where(tally => tally.tries() > 0 and not is_low(tally))
  weaker = try tallies.find_where(tally => is_low(tally))
  tries = min(tallies[stronger].tries(), tallies[weaker].tries())
  if weaker == stronger + 1 and tries >= tries_to_split { stronger } else { none }
}

// Returns whether a bottle was given, and scored less than two in three.
fn is_low(tally: Tally) -> Bool { tally.right < 2 * tally.missed }

// Returns how far along a straight line from one score to the other it crosses two in three.
fn crossing(low: Tally, high: Tally) -> F64 {
  (2.0 / 3.0 - score(low)) / (score(high) - score(low))
}

// Doing worse than luck says no more than luck does.
fn score(tally: Tally) -> F64 { max(F64(tally.right) / F64(tally.tries()), 1.0 / 3.0) }

// The sheet splits between this bottle and the next weaker one.
pub spec fn splits_below(bottle: Int, tallies: [Tally]) -> Bool {
  0 <= bottle < tallies.size - 1
    and tallies[bottle].tries() >= 5
    and tallies[bottle + 1].tries() >= 5
    and every at, tally in tallies {
      tally.tries() == 0 or (3 * tally.right >= 2 * tally.tries()) == (at <= bottle)
    }
}

// A split is ignored unless a number of two digits fits in it.
spec fn is_usable_split(bottle: Int, row: Row, tallies: [Tally]) -> Bool {
  tallies.size == row.strengths.size
    and splits_below(bottle, tallies)
    and two_digits.at_most(row.strengths[bottle]) > row.strengths[bottle + 1]
}

pub spec fn has_split(row: Row, tallies: [Tally]) -> Bool {
  any bottle in 0..tallies.size { is_usable_split(bottle, row, tallies) }
}

// If the sheet splits, the strength is above the weaker bottle and at most the stronger.
pub spec fn agrees_with_split(strength: F64, row: Row, tallies: [Tally]) -> Bool {
  every bottle in 0..tallies.size {
    if is_usable_split(bottle, row, tallies) {
      row.strengths[bottle + 1] < strength <= row.strengths[bottle]
    }
  }
}
