import ./helpers { raised_estimate }
import ./row { Level, Strength }
import ./two_digits

test "on any step, a jump from five misses or more to all right has the threshold in between" {
  row = Row.of([each(1.3, 1.5, 2.0, 3.0, 10.0, 100.0), 1.0])
  for misses in 5..=16 {
    found = raised_estimate(row, [Tally { right: 2 * misses + 2 }, Tally { missed: misses }])
    expect 1.0 < two_digits.from_level(found.threshold) < row.strengths[0]
    expect found.high >= row.strongest_level()
  }
}

test "a bottle only holds the threshold up if it's five behind, and no weaker one is ahead" {
  (sure, behind) = (Tally { right: 12 }, Tally { right: 1, missed: 6 })
  expect strongest_unsmelled([sure, behind, Tally { right: 2, missed: 2 }, behind]) == 1
  expect strongest_unsmelled([sure, behind, Tally { right: 2, missed: 1 }, behind]) == 3
  expect strongest_unsmelled([sure, behind, Tally {}, Tally { right: 1 }]) is none
  expect strongest_unsmelled([sure, Tally { right: 1, missed: 5 }]) is none
}

fn placed_at(level: Level, strengths: [Strength]) -> Verdict {
  estimate = Estimate { low: level, threshold: level, high: level }
  place(Row.of(strengths), List.filled(strengths.size, Tally {}), estimate)
}

test "a threshold that rounds out of the row is brought back in, and its range holds it" {
  expect placed_at(-210, [1.0, 0.008])
    == :found(Finding { low: 0.0079, threshold: 0.008, high: 0.008 })
  expect placed_at(10, [1.25, 0.5]) == :found(Finding { low: 1.2, threshold: 1.2, high: 1.3 })
}

test "a threshold that rounds out of a row with no number of two digits is past that end" {
  expect placed_at(9, [1.24, 1.21]) == :not_found(:below_row)
  expect placed_at(10, [1.29, 1.26]) == :not_found(:above_row)
}
