// Chooses each round's bottle: one weaker after two right answers in a row, and one stronger after
// a miss. That hovers where 71% of the answers are right, which is close to the threshold.
import ./guessing { is_strongest_hopeless, lead_of, looks_like_guessing }
import ./row { Row }
import ./tally { Count, Tally, max_rounds }

const right_to_step = 2
const turns_to_finish = 10
const streak_to_give_up = 6  // Only the weakest bottle can have a streak this long.

// A bottle is shown once the right answers are this far ahead of the misses, counting only that
// bottle and all weaker ones. A later miss at ten times its strength, or more, is a lapse.
const lead_to_show = 6
const lapses_to_give_out = 3

type Direction = weaker | stronger

// Bottles are counted from 0, which is the strongest.
pub type Staircase {
  pub readonly tallies: List<Tally>,  // one for each bottle
  pub readonly bottle: Int,           // the one for the next round
  pub readonly rounds: Count = 0,
  pub readonly streak: Count = 0,  // right answers at this bottle, since the last miss or step
  pub readonly turns: Count = 0,   // changes of direction
  pub readonly lapses: Count = 0,
  pub readonly weakest_shown: Int? = none,  // a lapse for any shown bottle is one for this one too
  heading: Direction? = none,
}
  claim 0 <= @bottle < @tallies.size
  claim if @weakest_shown is some(shown) { 0 <= shown < @tallies.size }
  claim @streak <= @rounds and @turns <= @rounds and @lapses <= @rounds
  claim every tally in @tallies { tally.right + tally.missed <= @rounds }
  claim @streak <= @tallies[@bottle].right and (@streak < 2 or @bottle == @tallies.size - 1)

// Starts in the middle of the row, which spares the nose the strongest bottles if it can.
pub fn Staircase.new(row: Row) -> Staircase {
  claim result.tallies.size == row.strengths.size and result.rounds == 0 and result.streak == 0
  claim every tally in result.tallies { tally == Tally {} }
  claim result.lapses == 0 and result.weakest_shown is none

  size = row.strengths.size
  Staircase { tallies: List.filled(size, Tally {}), bottle: (size - 1) / 2 }
}

// The test is over when it has settled on answers that beat luck, when it's stuck at either end of
// the row, or when the nose has given out or done enough for one sitting.
pub fn Staircase.is_over(self) -> Bool {
  claim if not result { @rounds < 50 and @lapses < 3 }

  has_settled = @turns >= turns_to_finish and not looks_like_guessing(@tallies)
  is_stuck = @is_stuck_at_weakest() or is_strongest_hopeless(@tallies)
  has_settled or is_stuck or @has_given_out() or @rounds == max_rounds
}

pub fn Staircase.is_stuck_at_weakest(self) -> Bool { @streak >= streak_to_give_up }
pub fn Staircase.has_given_out(self) -> Bool { @lapses >= lapses_to_give_out }

pub fn Staircase.count_answer(edit self, row: Row, is_right: Bool) {
  require @tallies.size == row.strengths.size and @rounds < max_rounds

  claim never panics

  // A miss leads to the next stronger bottle, and a second right answer to the next weaker one.
  claim if not is_right { @bottle == max(old @bottle - 1, 0) }
  claim if is_right and old @streak == 0 { @bottle == old @bottle }
  claim if is_right and old @streak > 0 { @bottle == min(old @bottle + 1, @tallies.size - 1) }
  claim @streak == if is_right and @bottle == old @bottle { old @streak + 1 } else { 0 }

  // The answer counts once, for the bottle that was smelled and for no other.
  claim @rounds == old @rounds + 1 and @tallies.size == old @tallies.size
  claim every at, tally in @tallies {
    before = (old @tallies)[at]
    tally.right == before.right + (if at == old @bottle and is_right { 1 } else { 0 })
      and tally.missed == before.missed + (if at == old @bottle and not is_right { 1 } else { 0 })
  }

  // A bottle is shown by a lead of six and by nothing else, and then stays shown.
  claim every at in 0..@tallies.size {
    if lead_of(@tallies[at..]) >= 6 { @weakest_shown is some(shown) and shown >= at }
  }

  claim @weakest_shown == old @weakest_shown
    or (@weakest_shown is some(shown) and lead_of(@tallies[shown..]) >= 6)
  claim if old @weakest_shown is some(before) { @weakest_shown is some(shown) and shown >= before }

  // Each later miss at ten times its strength is a lapse. Nothing else is, and none is undone.
  spec is_strong = (old @weakest_shown) is some(shown) and row.is_tenfold(old @bottle, shown)
  claim @lapses == old @lapses + (if is_strong and not is_right { 1 } else { 0 })

  step = @next_step(is_right)
  if not is_right and @weakest_shown is some(shown) and row.is_tenfold(@bottle, shown) {
    @lapses += 1
  }

  edit tally = @tallies[@bottle]
  if is_right { tally.right += 1 } else { tally.missed += 1 }
  @rounds += 1
  @streak = if is_right { @streak + 1 } else { 0 }
  if weakest_to_show(@tallies) is some(ahead) {
    @weakest_shown = max(ahead, @weakest_shown else ahead)
  }

  direction = step else return
  if @heading is some(heading) and heading != direction { @turns += 1 }
  @heading = direction
  @bottle += if direction is :weaker { 1 } else { -1 }
  @streak = 0
}

// Returns the weakest bottle that has the lead to be shown, as the tallies stand.
fn weakest_to_show(tallies: [Tally]) -> Int? {
  claim if result is some(bottle) {
    0 <= bottle < tallies.size and lead_of(tallies[bottle..]) >= 6
  }

  claim every at in (result else -1) + 1..tallies.size { lead_of(tallies[at..]) < 6 }

  var lead = 0
  for bottle, tally in reverse tallies {
    lead += tally.lead()
    if lead >= lead_to_show { return bottle }
  }

  none
}

// Returns the step that one more answer leads to. There's none past either end of the row.
fn Staircase.next_step(self, is_right: Bool) -> Direction? {
  if not is_right and @bottle > 0 { return :stronger }
  if is_right and @streak + 1 >= right_to_step and @bottle < @tallies.size - 1 { return :weaker }
  none
}
