import system { FakeStdout }

test "the assistant is told what to do with all three blotters" with Stdout = FakeStdout.new() {
  show_round(7, Row.standard(), 1, :b)
  expect Stdout.out == "\nRound 7: dip B in bottle 2 (3%), and A and C in plain solvent.\n"
}
