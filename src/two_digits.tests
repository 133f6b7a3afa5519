import ./helpers { written }

test "a strength in two digits stays as it is, and any other goes to its neighbor on that side" {
  exponent = each(-322, -300, -24, -5, -4, -3, -2, -1, 0)
  for digits in 10..100 {
    (lower, upper) = (written(digits, exponent), written(digits + 1, exponent))
    for exact in [lower, upper] { expect at_most(exact) == exact and at_least(exact) == exact }
    expect above(lower) == upper
    for between in [lower.nextafter(upper), (lower + upper) / 2.0, upper.nextafter(lower)] {
      expect at_most(between) == lower and at_least(between) == upper and above(between) == upper
    }
  }
}

test "the smallest strength that can be written is rounded to itself" {
  expect at_most(5e-324) == 5e-324 and at_least(5e-324) == 5e-324
}
