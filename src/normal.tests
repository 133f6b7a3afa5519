// These tests call the real Go code, unless they set its answer.

test "every rate gets a score from Go, which Stet's own error function turns back into the rate" {
  for rate in 5..=995 {
    expect share_below(score(rate)).is_near(F64(rate) / 1000.0, 1e-12)
  }
}

test "an answer outside its neighbors in the table is refused" {
  // The neighbors of 75% are 0.5244 and 0.8416.
  wrong = each(0.524, 0.842, -0.6745, F64.infinity(), -F64.infinity(), F64.nan())
  GoMath.erfinv.answer_next(wrong / 2.0.sqrt())
  expect score(750) fails BadScore { rate: 750, .. }
}

test "a rate that's in the table has to match its entry" {
  GoMath.erfinv.answer_next(each(0.8414, 0.8418) / 2.0.sqrt())
  expect score(800) fails BadScore { rate: 800, .. }
}

// No two neighbors in the table are as far apart as this.
test "at every rate, an answer that's off by 0.45 is refused" {
  error = each(0.45, -0.45)
  for rate in 5..=995 {
    GoMath.erfinv.answer_next((score(rate) + error) / 2.0.sqrt())
    expect score(rate) fails BadScore { .. }
  }
}
