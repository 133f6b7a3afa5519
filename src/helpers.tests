import ./row { Row }
import ./staircase { Staircase }

// Plays answers such as "++-" on the standard row, where + is right and - is a miss.
pub fn after(answers: Str) -> Staircase {
  var stairs = Staircase.new(Row.standard())
  for answer in answers.bytes { stairs.record(answer == '+') }
  stairs
}
