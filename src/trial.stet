// Counts a round's pick. A fix is counted just as a first pick is, from the staircase as it stood
// before the round, so the pick that it replaces leaves no trace.
import ./blotter { Blotter }
import ./row { Row }
import ./staircase { Staircase }
import ./tally { max_rounds }

// A round without its pick.
pub data Trial { start: Staircase, scented: Blotter }

// Returns the staircase that this pick leads to.
pub fn Trial.score(self, row: Row, pick: Blotter) -> Staircase {
  require @start.tallies.size == row.strengths.size and @start.rounds < max_rounds

  claim result.tallies.size == row.strengths.size and result.rounds == @start.rounds + 1

  // It's the staircase from before the round, with this one answer counted.
  claim before Staircase.count_answer(counted, counted_row, is_right) {
    counted == @start and identical(counted_row, row) and is_right == (pick == @scented)
  }

  claim Staircase.count_answer.calls.size == 1
  claim last Staircase.count_answer(counted, _, _) returned _ and result == counted

  var stairs = copy @start
  stairs.count_answer(row, pick == @scented)
  stairs
}
