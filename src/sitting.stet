// Counts a sitting's picks and fixes. A test at the bench and one that's read back from a record
// both do that here, so the two can't disagree.
import ./blotter { Blotter }
import ./row { Row, Strength }
import ./staircase { Staircase }
import ./tally { max_rounds }

// A round that was answered. Its strength follows from the row and the rounds before it.
pub data Round { scented: Blotter, pick: Blotter }

pub type Sitting {
  pub readonly row: Row,
  pub readonly stairs: Staircase,
  pub readonly rounds: List<Round> = [],        // with their picks as they were last fixed
  pub readonly before_last: Staircase? = none,  // kept while the last round's pick can be fixed
}
  claim @stairs.tallies.size == @row.strengths.size and @rounds.size == @stairs.rounds
  claim if @before_last is some(before) {
    before.tallies.size == @row.strengths.size and before.rounds + 1 == @stairs.rounds
  }

pub fn Sitting.new(row: Row) -> Sitting { Sitting { row, stairs: Staircase.new(row) } }

// Returns the strength that the next round calls for.
pub fn Sitting.next_strength(self) -> Strength { @row.strengths[@stairs.bottle] }

pub fn Sitting.answer(edit self, round: Round) {
  require @stairs.rounds < max_rounds

  // The round counts once, and is right just when the pick is the scented blotter.
  claim before Staircase.count_answer(counted, row, is_right) {
    counted == old @stairs
      and identical(row, old @row)
      and is_right == (round.pick == round.scented)
  }

  claim Staircase.count_answer.calls.size == 1
  claim last Staircase.count_answer(counted, _, _) returned _ and @stairs == counted
  claim @stairs.rounds == old @stairs.rounds + 1 and identical(@row, old @row)

  // It becomes the one that a fix is for.
  claim @rounds == old @rounds + [round] and @before_last == old @stairs

  @before_last = @stairs
  @stairs.count_answer(@row, round.pick == round.scented)
  @rounds.push(round)
}

pub fn Sitting.can_fix(self) -> Bool { @before_last is not none }

// Takes the last round back and answers it again, so the pick that's replaced leaves no trace.
pub fn Sitting.fix(edit self, pick: Blotter) {
  proved require @can_fix()

  // What's answered is the sitting from before that round, with the same blotter and the new pick.
  claim before Sitting.answer(earlier, round) {
    old @before_last == earlier.stairs
      and identical(earlier.row, old @row)
      and earlier.rounds == (old @rounds)[..old @rounds.size - 1]
      and round == Round { scented: (old @rounds)[old @rounds.size - 1].scented, pick }
  }

  claim Sitting.answer.calls.size == 1
  claim last Sitting.answer(answered, _) returned _ and identical(self, answered)
  claim @stairs.rounds == old @stairs.rounds and identical(@row, old @row) and @can_fix()

  @stairs = @before_last.take() else panic("there's a pick to fix")
  replaced = @rounds.pop() else panic("there's a pick to fix")
  @answer(Round { ..replaced, pick })
}

// Lets the last pick stand, so that it can't be fixed any more.
pub fn Sitting.settle(edit self) { @before_last = none }
