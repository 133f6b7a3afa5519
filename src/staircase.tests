import ./helpers { after }

test "it takes two right answers in a row at a bottle to go weaker, and one miss to go stronger" {
  expect after("").bottle == 4
  expect after("+").bottle == 4
  expect after("++").bottle == 5
  expect after("+++").bottle == 5
  expect after("-").bottle == 3
  expect after("+-+").bottle == 3
}

test "it stays at the ends of the row" {
  expect after("-------").bottle == 0
  expect after("-------++").bottle == 1
  expect after("+".repeat(15)).bottle == 9
  expect after("+".repeat(15) + "-").bottle == 8
}

test "a turn is a step against the one before" {
  expect after("++++").turns == 0
  expect after("++--").turns == 1
  expect after("++--++-").turns == 3
  expect after("-------").turns == 0
}

test "each answer is counted at its own bottle" {
  expect after("+++-").tallies[3..7]
    == [Tally {}, Tally { right: 2 }, Tally { right: 1, missed: 1 }, Tally {}]
}
