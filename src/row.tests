import random
import ./helpers { written }

test "bottles are lined up from the strongest, in whatever order they come" {
  expect Row.of([0.1, 100.0, 2.5]).strengths == [100.0, 2.5, 0.1]
  expect Row.of(Row.standard().strengths).strengths == Row.standard().strengths
}

test "a row of any length is lined up, and its levels fall with its strengths" (seed: u64) {
  var rng = random.new(seed)
  for size in [2, 3, 12, 13, 21, 64, 300] {
    lined_up = List.filled_by(size, at => Strength(100.0 / 1.1.powi(at)))
    var shuffled = copy lined_up
    rng.shuffle(edit shuffled)
    row = Row.of(shuffled)
    expect row.strengths == lined_up
    for bottle in 1..size { expect row.level(bottle) < row.level(bottle - 1) }
    expect row.strongest_level() == 200 and row.weakest_level() == row.level(size - 1)
  }
}

test "the standard row goes from 10% to 0.0003%, and is diluted tenfold every two bottles" {
  row = Row.standard()
  expect row.strengths.size == 10 and row.strengths[..2] == [10.0, 3.0]
  for bottle in 2..10 { expect row.level(bottle) == row.level(bottle - 2) - 100 }
}

test "a row needs two bottles, and no two alike" {
  expect Row.of([]) fails :too_short
  expect Row.of([1.0]) fails :too_short
  expect Row.of([1.0, 0.1, 1.0]) fails :repeated
}

test "exactly ten times as strong counts as tenfold, and one less in the 15th digit doesn't" {
  exponent = each(-300, -24, -18, -17, -16, -15, -14)
  var rng = random.new(1)
  for short in 1000..=9999 {
    for digits in [short * 10.pow(11), short * 10.pow(11) + rng.below(10.pow(11))] {
      (exact, less) = (written(digits, exponent + 1), written(digits - 1, exponent + 1))
      row = Row.of([exact, less, written(digits, exponent)])
      expect row.is_tenfold(0, 2) and not row.is_tenfold(1, 2) and not row.is_tenfold(2, 0)
    }
  }
}

test "a label has the bottle's number and its strength in plain digits" {
  row = Row.of([10.0, 0.000000025])
  expect row.label(0) == "bottle 1 (10%)"
  expect row.label(1) == "bottle 2 (0.000000025%)"
}

test "a strength reads back exactly as it's written" (strength: Strength) {
  expect percent(strength).strip_suffix("%") is some(digits) and digits.to_float() == strength
  expect not percent(strength).contains("e")
}

test "levels are logarithms, down to the smallest strength that can be written" {
  row = Row.of([100.0, 1.0, 0.03, 5e-324])
  expect [0, 1, 2, 3].map(bottle => row.level(bottle)) == [200, 0, -152, -32331]
}
