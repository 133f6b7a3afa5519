test "a lead of seven over all the bottles beats luck" {
  expect looks_like_guessing([])
  expect looks_like_guessing([Tally { right: 8 }, Tally { right: 2, missed: 4 }])
  expect not looks_like_guessing([Tally { right: 8 }, Tally { right: 3, missed: 4 }])
}

test "a lead of fifteen at some bottle and all the stronger ones beats luck" {
  weak = Tally { missed: 20 }
  expect not looks_like_guessing([Tally { right: 6 }, Tally { right: 11, missed: 2 }, weak])
  expect looks_like_guessing([Tally { right: 6 }, Tally { right: 11, missed: 3 }, weak])
  expect looks_like_guessing([Tally { missed: 1 }, Tally { right: 15 }, weak])
}

test "a lead of nine at the strong bottles only beats luck once all 50 rounds are played" {
  (nine, eight) = (Tally { right: 12, missed: 3 }, Tally { right: 12, missed: 4 })
  expect not looks_like_guessing([nine, Tally { missed: 35 }])
  expect looks_like_guessing([nine, Tally { missed: 34 }])
  expect looks_like_guessing([eight, Tally { missed: 34 }])
}

test "failing at the strongest bottle outweighs any lead" {
  expect not looks_like_guessing([Tally { right: 1, missed: 4 }, Tally { right: 20 }])
  expect looks_like_guessing([Tally { right: 1, missed: 5 }, Tally { right: 20 }])
}
