// Where a score sheet goes from bottles that were smelled to ones that weren't.
import ./row { Row }
import ./tally { Tally }
import ./two_digits

// The sheet splits between this bottle and the next weaker one.
pub spec fn splits_below(bottle: Int, tallies: [Tally]) -> Bool {
  0 <= bottle < tallies.size - 1
    and tallies[bottle].tries() >= 5
    and tallies[bottle + 1].tries() >= 5
    and every at, tally in tallies {
      tally.tries() == 0 or (3 * tally.right >= 2 * tally.tries()) == (at <= bottle)
    }
}

// If the sheet splits, the strength is above the weaker bottle and at most the stronger, unless no
// number of two digits is.
pub spec fn agrees_with_split(strength: F64, row: Row, tallies: [Tally]) -> Bool {
  every bottle in 0..row.strengths.size - 1 {
    (stronger, weaker) = (row.strengths[bottle], row.strengths[bottle + 1])
    if splits_below(bottle, tallies) and two_digits.at_most(stronger) > weaker {
      weaker < strength <= stronger
    }
  }
}
