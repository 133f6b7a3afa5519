// Words what the assistant is told while a test goes on.
import io
import ./blotter { Blotter }
import ./row { Row, percent }
import ./tally { max_rounds }

pub const pick_prompt = "Which did the perfumer pick? "
pub const rest_prompt = "Press Enter when the rest is over. "

const briefing = """
  Keep this screen and the bottles out of the perfumer's sight.
  In each round, dip three fresh blotters to the same depth, and hand them over
  in the order A, B, C. The perfumer has to pick one, even if it's a guess.
  Don't say whether it was right, and leave half a minute between rounds.
  Type q to stop early.
  To correct the last pick, type fix and the letter, as in fix C.

  """

pub fn show_briefing() {
  io.write_stdout("{briefing}It takes about 30 rounds, and never more than {max_rounds}.\n")
}

pub fn show_round(number: Int, row: Row, bottle: Int, scented: Blotter) {
  require 0 <= bottle < row.strengths.size

  // The screen has this bottle's number and strength, and the other two blotters get none of it.
  claim if succeeds {
    (dipped, others) = match scented {
      :a => ("A", "B and C")
      :b => ("B", "A and C")
      :c => ("C", "A and B")
    }

    io.printed()
      == "\nRound {number}: dip {dipped} in bottle {bottle + 1} ".bytes
        + "({percent(row.strengths[bottle])}), and {others} in plain solvent.\n".bytes
  }

  plain = Blotter.all.filter(blotter => blotter != scented).map(blotter => blotter.letter)
  io.write_stdout("\nRound {number}: dip {scented.letter} in {row.label(bottle)}, ")
  io.write_stdout("and {plain.join(" and ")} in plain solvent.\n")
}

pub fn show_pick_hint() { io.write_stdout("Type A, B or C, or q to stop.\n") }

pub fn show_fix(round: Int, pick: Blotter) {
  io.write_stdout("Round {round}'s pick is now {pick.letter}.\n")
}

pub fn show_no_pick_to_fix() { io.write_stdout("There's no pick to fix.\n") }

pub fn show_rest(time: Duration) {
  io.write_stdout("\nTime to rest for {in_words(time)}, in fresh air and away from the bottles.\n")
}

pub fn show_time_left(left: Duration) { io.write_stdout("Not yet: {in_words(left)} to go.\n") }

fn in_words(time: Duration) -> Text {
  seconds = time.round_up(1s).seconds()
  if seconds % 60 == 0 { return (seconds / 60).with_noun("minute", "minutes") }
  seconds.with_noun("second", "seconds")
}
