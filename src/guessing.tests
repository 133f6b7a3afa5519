test "right answers have to be seven ahead of the misses, over all the bottles" {
  expect looks_like_guessing([])
  expect looks_like_guessing([Tally { right: 8 }, Tally { right: 2, missed: 4 }])
  expect not looks_like_guessing([Tally { right: 8 }, Tally { right: 3, missed: 4 }])
}

test "or fifteen ahead at some bottle and all the stronger ones" {
  weak = Tally { missed: 20 }
  expect not looks_like_guessing([Tally { right: 6 }, Tally { right: 11, missed: 2 }, weak])
  expect looks_like_guessing([Tally { right: 6 }, Tally { right: 11, missed: 3 }, weak])
  expect looks_like_guessing([Tally { missed: 1 }, Tally { right: 15 }, weak])
}

test "or nine ahead there, but only once all 50 rounds are played" {
  (nine, eight) = (Tally { right: 12, missed: 3 }, Tally { right: 12, missed: 4 })
  expect not looks_like_guessing([nine, Tally { missed: 35 }])
  expect looks_like_guessing([nine, Tally { missed: 34 }])
  expect looks_like_guessing([eight, Tally { missed: 34 }])
}

test "failing at the strongest bottle outweighs any lead" {
  expect not looks_like_guessing([Tally { right: 1, missed: 4 }, Tally { right: 20 }])
  expect looks_like_guessing([Tally { right: 1, missed: 5 }, Tally { right: 20 }])
}
