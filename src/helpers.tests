import ./row { Row }
import ./staircase { Staircase }

// Plays answers such as "++-", where + is right and - is a miss.
pub fn after(answers: Str, row: Row = Row.standard()) -> Staircase {
  var stairs = Staircase.new(row)
  for answer in answers.bytes { stairs.record(row, answer == '+') }
  stairs
}

// Returns the percentage that the perfumer reads.
pub fn printed_threshold(screen: Str) -> F64 {
  (screen.cut_text("Threshold: ").1 else "").cut('%').0.to_float() else panic("no threshold")
}
