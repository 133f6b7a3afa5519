import ./helpers { after }

fn verdict(answers: Str) -> Verdict { judge(Row.standard(), after(answers)) }

test "a test that settles between two bottles finds a threshold there" {
  expect verdict("++++" + "-++".repeat(5)) is :found(estimate) and -200 < estimate.threshold < -152
}

test "answers that look like guessing find nothing" {
  expect verdict("--------") == :not_found(:guessing)
  expect verdict("+-".repeat(25)) == :not_found(:guessing)
}

test "a nose that gives out after a good start finds nothing" {
  expect verdict("++-".repeat(4) + "+".repeat(12) + "-".repeat(13)) == :not_found(:guessing)
}

test "never missing the weakest bottle finds nothing" {
  expect verdict("+".repeat(16)) == :not_found(:never_missed)
  expect verdict("-" + "+".repeat(18)) == :not_found(:never_missed)

  // This one is stopped by hand, just after a first try at a new bottle.
  expect verdict("++-".repeat(4) + "+++++") == :not_found(:never_missed)
}

test "one slip at the weakest bottle doesn't put the threshold in the row" {
  expect verdict("+".repeat(15) + "-" + "+".repeat(8)) == :not_found(:below_row)
}

test "beating luck, but smelling even the strongest bottles less than half of the time, finds nothing" {
  row = Row.of([1.0, 0.9])
  var stairs = Staircase.new(row)
  for answer in ("+-".repeat(13) + "++-".repeat(8)).bytes { stairs.record(answer == '+') }
  expect judge(row, stairs) == :not_found(:above_row)
}

test "a test that's stopped by hand needs four turns" {
  expect verdict("") == :not_found(:stopped_too_soon)
  expect verdict("+".repeat(8) + "-++-") == :not_found(:stopped_too_soon)
  expect verdict("+".repeat(8) + "-++-++") is :found(_)
}
