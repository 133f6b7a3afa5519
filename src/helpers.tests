import ./fit { Estimate }
import ./placing { raise_above_unsmelled }
import ./row { Row, Strength }
import ./staircase { Staircase }
import ./tally { Tally }

// Plays answers such as "++-", where + is right and - is a miss.
pub fn after(answers: Str, row: Row = Row.standard()) -> Staircase {
  var stairs = Staircase.new(row)
  for answer in answers.bytes { stairs.count_answer(row, answer == '+') }
  stairs
}

// Returns the estimate that a result starts from: the fit's, above any bottle that wasn't smelled.
pub fn raised_estimate(row: Row, tallies: [Tally]) -> Estimate {
  raise_above_unsmelled(row, tallies, fit.estimate(row, tallies))
}

// Returns the strength that's read from a text such as "25e-3".
pub fn written(digits: Int, exponent: Int) -> Strength {
  Strength("{digits}e{exponent}".to_float() else panic("not a number"))
}

// Returns the percentage that the perfumer reads.
pub fn printed_threshold(screen: Str) -> F64 {
  (screen.cut_text("Threshold: ").1 else "").cut('%').0.to_float() else panic("no threshold")
}

// Returns a record's lines for a sitting with such answers.
pub fn recorded(date: Str, strengths: [Strength], answers: Str) -> Text {
  row = Row.of(strengths)
  var lines = "sitting {date} {strengths.map(strength => "{strength}").join(" ")}\n"
  for played, answer in answers.bytes {
    letters = if answer == '+' { ["A A", "B B", "C C"] } else { ["A B", "B C", "C A"] }
    lines.add("{strengths[after(answers[..played], row).bottle]} {letters[played % 3]}\n")
  }

  lines
}
