// Counts a round's pick. A fix is counted just as a first pick is, from the staircase as it stood
// before the round, so the pick that it replaces leaves no trace.
import ./blotter { Blotter }
import ./row { Row }
import ./staircase { Staircase }
import ./tally { max_rounds }

// A round without its pick.
pub data Trial { start: Staircase, scented: Blotter }

// Returns the staircase that this pick leads to.
pub fn Trial.score(self, row: Row, pick: Blotter) -> Staircase {
  require @start.tallies.size == row.strengths.size and @start.rounds < max_rounds

  claim result.tallies.size == row.strengths.size and result.rounds == @start.rounds + 1

  var stairs = copy @start
  stairs.record(row, pick == @scented)
  stairs
}
