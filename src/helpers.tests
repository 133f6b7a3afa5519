import ./row { Row }
import ./staircase { Staircase }

// Plays answers such as "++-", where + is right and - is a miss.
pub fn after(answers: Str, row: Row = Row.standard()) -> Staircase {
  var stairs = Staircase.new(row)
  for answer in answers.bytes { stairs.record(row, answer == '+') }
  stairs
}
