import ./helpers { after }

test "the staircase goes weaker after two right answers in a row, and stronger after one miss" {
  expect after("").bottle == 4
  expect after("+").bottle == 4
  expect after("++").bottle == 5
  expect after("+++").bottle == 5
  expect after("-").bottle == 3
  expect after("+-+").bottle == 3
}

test "the staircase never steps past an end of the row" {
  expect after("-------").bottle == 0
  expect after("-------++").bottle == 1
  expect after("+".repeat(15)).bottle == 9
  expect after("+".repeat(15) + "-").bottle == 8
}

test "a turn is a step against the one before" {
  expect after("++++").turns == 0
  expect after("++--").turns == 1
  expect after("++--++-").turns == 3
  expect after("-------").turns == 0
}

test "each answer is counted at its own bottle" {
  expect after("+++-").tallies[3..7]
    == [Tally {}, Tally { right: 2 }, Tally { right: 1, missed: 1 }, Tally {}]
}

// Checks that the test is over after the last of these answers, and no sooner.
fn ends_with_last(answers: Str) -> Bool {
  for count in 0..answers.size {
    if after(answers[..count]).is_over() { return false }
  }

  after(answers).is_over()
}

test "ten turns end the test, once the answers beat luck" {
  expect ends_with_last("++++" + "-++".repeat(5))

  // Here the right answers are only five ahead at the tenth turn.
  expect after("-++".repeat(5) + "-").turns == 10
  expect ends_with_last("-++".repeat(7))
}

test "six right in a row at the weakest bottle end the test" {
  expect ends_with_last("+".repeat(10) + "++++++")
}

test "four more misses than right answers at the strongest bottle end the test" {
  expect ends_with_last("----" + "----")
  expect ends_with_last("----" + "-+----")
}

test "a test that never settles ends after fifty rounds" { expect ends_with_last("+-".repeat(25)) }
