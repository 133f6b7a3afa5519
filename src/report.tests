import ./fit { Estimate }

fn finding(row: Row, estimate: Estimate) -> Text { conclusion(:found(Finding.of(row, estimate))) }

test "the score sheet has a line for each bottle" {
  tallies = [Tally {}, Tally { right: 10 }, Tally { right: 2, missed: 5 }]
  expect score_sheet(Row.of([10.0, 0.5, 0.025]), tallies) == """
    Bottle  Strength  Right
         1  10%
         2  0.5%      10 of 10
         3  0.025%    2 of 7

    """
}

test "a threshold comes with its range" {
  expect finding(Row.standard(), Estimate { low: -199, threshold: -152, high: -111 }) == """
    Threshold: 0.03% (smelled half of the time, not counting lucky guesses)
    Plausible range: from 0.01% to 0.078% (about 9 chances in 10)

    """
}

test "a range that runs off the row has no number at that end" {
  row = Row.of([1.0, 0.1])
  expect finding(row, Estimate { low: -100, threshold: -50, high: 0 }).contains("from 0.1% to 1% ")
  expect finding(row, Estimate { low: -101, threshold: -50, high: 1 })
    .contains("from below the weakest bottle to above the strongest bottle ")
}

test "a threshold that wasn't found comes with no number" {
  text = conclusion(:not_found(each(Reason.all)))
  expect text.starts_with("Threshold not found: ") and not text.contains("%")
}

test "a threshold outside the row comes with advice that points toward it" {
  expect conclusion(:not_found(:above_row))
    .ends_with("above the strongest bottle. Try stronger dilutions.\n")
  expect conclusion(:not_found(:below_row))
    .ends_with("below the weakest bottle. Try weaker dilutions.\n")
}
