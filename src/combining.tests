import random
import ./row { Level }
import ./verdict { Reason }

// Returns a sitting whose threshold was printed as this.
fn found(printed: F64, row: Row = Row.standard()) -> Outcome {
  Outcome { row, verdict: :found(Finding { low: printed, threshold: printed, high: printed }) }
}

fn at_level(level: Level, row: Row) -> Outcome { found(two_digits.from_level(level), row) }

fn not_found(reason: Reason) -> Outcome {
  Outcome { row: Row.standard(), verdict: :not_found(reason) }
}

test "the threshold is at the mean of the logarithms, and the range goes by their spread" {
  expect combine([found(0.01), found(0.1), found(1.0)])
    == Combined { found: 3, finding: Finding { low: 0.007, threshold: 0.1, high: 1.4 } }
}

test "sittings that agree still get a range, however many there are" {
  (count, low, high) = each((2, 0.38, 2.7), (4, 0.5, 2.0), (9, 0.63, 1.6), (500, 0.63, 1.6))
  expect combine(List.filled(count, found(1.0)))
    == Combined { found: count, finding: Finding { low, threshold: 1.0, high } }
}

test "combining takes two thresholds" {
  expect combine([]) is none and combine([found(1.0)]) is none
  expect combine([found(1.0), not_found(each(Reason.all))]) is none
}

test "combining takes thresholds from more than half of the sittings" {
  other = not_found(each(Reason.guessing, :never_missed, :above_row, :below_row))
  expect combine([found(1.0), other, found(1.0)]) is not none
  expect combine([found(1.0), other, found(1.0), other]) is none
}

test "sittings that were stopped too soon, or where the nose gave out, have no say" {
  row = Row.of([2.0, 0.5])
  others = List.filled(5, not_found(each(Reason.stopped_too_soon, :gave_out)))
  expect combine(others + [found(1.0, row), found(1.0, row)])
    == Combined { found: 2, finding: Finding { low: none, threshold: 1.0, high: none } }
}

test "an end of the combined range has a number if any row that found a threshold reaches it" {
  narrow = found(1.0, Row.of([2.0, 0.5]))
  expect combine([narrow, found(1.0, Row.of([2.0, 0.3])), not_found(:guessing)])
    == Combined { found: 2, finding: Finding { low: 0.38, threshold: 1.0, high: none } }
  expect combine([found(1.0, Row.of([3.0, 0.5])), narrow])
    == Combined { found: 2, finding: Finding { low: none, threshold: 1.0, high: 2.7 } }
}

test "an end of the combined range that's exactly at a bottle isn't past it" {
  exponent = each(-300, -7, -3, -2, -1, 0)
  [low, lesser, middle, greater, high] = [5, 10, 20, 40, 80].map(
    digits => F64.from_decimal(digits, exponent)
  ) else panic("there are five")
  row = Row.of([high, low])
  expect combine([found(lesser, row), found(greater, row)])
    == Combined { found: 2, finding: Finding { low, threshold: middle, high } }
}

test "an end of the combined range that's exactly halfway between two roundings goes up" {
  expect combine([found(0.25), found(1.0)])
    == Combined { found: 2, finding: Finding { low: 0.13, threshold: 0.5, high: 2.0 } }
}

test "a combined threshold is inside its range, and never outside the sittings' own" (seed: u64) {
  var rng = random.new(seed)
  row = Row.of([100.0, 5e-324])
  width = [1, 10, 300, 32_532][rng.below(4)]
  least = if rng.chance(0.5) { row.weakest_level() } else { 201 - width }
  levels = List.filled_by(2 + rng.below(9), _ => least + rng.below(width))
  finding = combine(levels.map(level => at_level(level, row)))?.finding else panic("all found one")
  expect (finding.low else 0.0) <= finding.threshold <= (finding.high else 100.0)
  expect levels.any(level => two_digits.from_level(level) <= finding.threshold)
  expect levels.any(level => two_digits.from_level(level) >= finding.threshold)
}
