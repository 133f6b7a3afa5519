import ./helpers { written }
import ./row { percent }

test "a strength in two digits stays as it is, and any other goes to its neighbor on that side" {
  exponent = each(-322, -300, -24, -5, -4, -3, -2, -1, 0)
  for digits in 10..100 {
    (lower, upper) = (written(digits, exponent), written(digits + 1, exponent))
    for exact in [lower, upper] { expect at_most(exact) == exact and at_least(exact) == exact }
    expect above(lower) == upper
    for between in [lower.nextafter(upper), (lower + upper) / 2.0, upper.nextafter(lower)] {
      expect at_most(between) == lower and at_least(between) == upper and above(between) == upper
    }
  }
}

test "the smallest strength that can be written is rounded to itself" {
  expect at_most(5e-324) == 5e-324 and at_least(5e-324) == 5e-324
}

fn rounded(level: Level) -> Text { percent(from_level(level)) }

test "levels are written in two digits, within 5% of their value" {
  expect [200, 0, -1, -650].map(level => rounded(level)) == ["100%", "1%", "0.98%", "0.00000032%"]
  for level in -1200..=200 {
    expect rounded(level).trim_suffix("%").to_float() is some(written)
      and (written / 10.0.pow(F64(level) / 100.0)).is_near(1.0, 0.05)
  }
}

test "rounding keeps levels in order, so a printed threshold is in its printed range" {
  var lower = 0.0
  for level in -1200..=200 {
    written = rounded(level).trim_suffix("%").to_float() else panic("not a number")
    expect written >= lower
    lower = written
  }
}
