import random
import ./helpers { after }
import ./model

fn verdict(answers: Str, row: Row = Row.standard()) -> Verdict { judge(row, after(answers, row)) }

test "a test that settles between two bottles finds a threshold there" {
  expect verdict("++++" + "-++".repeat(5)) is :found(finding) and 0.01 < finding.threshold < 0.03
}

test "answers that look like guessing find nothing" {
  expect verdict("--------") == :not_found(:guessing)
  expect verdict("+-".repeat(25)) == :not_found(:guessing)
}

test "a nose that gives out after a good start finds nothing" {
  expect verdict("++-".repeat(4) + "+".repeat(12) + "-".repeat(13)) == :not_found(:gave_out)

  // On a row that has no tenfold step, it takes failing at the strongest bottle.
  expect verdict("+++++++-".repeat(3) + "-".repeat(10), Row.of([1.0, 0.5])) == :not_found(:guessing)
}

test "never missing the weakest bottle finds nothing" {
  expect verdict("+".repeat(16)) == :not_found(:never_missed)
  expect verdict("-" + "+".repeat(18)) == :not_found(:never_missed)

  // This one is stopped by hand, just after a first try at a new bottle.
  expect verdict("++-".repeat(4) + "+++++") == :not_found(:never_missed)
}

test "six in a row at the weakest bottle outrank guessing only if it was never missed" {
  expect verdict("---++++++++", Row.of([1.0, 0.1])) == :not_found(:never_missed)
  expect verdict("---++-++++++++", Row.of([1.0, 0.1])) == :not_found(:guessing)
}

test "one slip at the weakest bottle doesn't put the threshold in the row" {
  expect verdict("+".repeat(15) + "-" + "+".repeat(8)) == :not_found(:below_row)
}

test "beating luck, but smelling even the strongest bottles less than half of the time, finds nothing" {
  expect verdict("+-".repeat(15) + "+++-".repeat(5), Row.of([1.0, 0.9])) == :not_found(:above_row)

  // 29 of 42 is just over two in three, so this sheet splits.
  expect verdict("+-".repeat(13) + "++-".repeat(8), Row.of([1.0, 0.9]))
    == :found(Finding { low: none, threshold: 0.99, high: none })
}

test "a test that's stopped by hand needs four turns" {
  expect verdict("") == :not_found(:stopped_too_soon)
  expect verdict("+".repeat(8) + "-++-") == :not_found(:stopped_too_soon)
  expect verdict("+".repeat(8) + "-++-++") is :found(_)
}

test "a threshold that rounds out of the row isn't brought back onto an unsmelled bottle" {
  expect verdict("++-++-++-++-++-++", Row.of([1.25, 1.2])) == :not_found(:above_row)
}

// Plays the model's answers, checks each round against it, and returns the verdict.
fn replay(sitting: model.Sitting) -> Verdict {
  row = sitting.row()
  var stairs = Staircase.new(row)
  for round in sitting.rounds {
    expect not stairs.is_over() and stairs.bottle == round.bottle
    stairs.count_answer(row, round.is_right)
  }

  expect stairs.is_over() == sitting.is_over() and stairs.turns == sitting.turns()
  expect stairs.tallies == sitting.tallies()
  judge(row, stairs)
}

test "the bottles, the ending and the verdict are the plain model's" {
  set_time_limit(120s)
  var rng = random.new(1), reasons = List<Reason>(), found = 0, longest = 0
  for _ in 0..1500 {
    sitting = model.random_sitting(edit rng)
    judged = replay(sitting)
    expect judged == sitting.verdict()
    if judged is :not_found(reason) { reasons.push_unique(reason) } else { found += 1 }
    if sitting.rounds.size == 50 { longest += 1 }
  }

  // The made-up tests have to reach every ending for this to show much.
  expect reasons.size == Reason.all.size and found >= 300 and longest >= 100
}

test "there's no other round, and no threshold, once the nose has given out" {
  set_time_limit(120s)
  var rng = random.new(1), tried = 0
  while tried < 100 {
    sitting = model.random_sitting(edit rng)
    if not sitting.has_given_out() { continue }
    expect replay(sitting) is :not_found(_)
    tried += 1
  }
}

// Returns the chance that a guesser gets at least this many right in this many tries.
fn chance_by_luck(right: Int, tries: Int) -> F64 {
  var exactly = (2.0 / 3.0).powi(tries), chance = 0.0
  for count in 0..=tries {
    if count >= right { chance += exactly }
    exactly *= F64(tries - count) / F64(count + 1) / 2.0
  }

  chance
}

test "answers that luck can't explain aren't called guessing, whatever was missed at weaker bottles" {
  set_time_limit(120s)
  var rng = random.new(1), tried = 0
  while tried < 1500 {
    sitting = model.random_sitting(edit rng)
    cutoff = rng.below(sitting.bottles)
    strong = sitting.rounds.filter(round => round.bottle <= cutoff)
    if chance_by_luck(strong.count(round => round.is_right), strong.size) > 1e-7 { continue }

    // A nose that then gave out altogether has its own test.
    if sitting.failed_at_strongest() { continue }
    expect replay(sitting) != :not_found(:guessing)
    tried += 1
  }
}

test "a test that's stopped or runs out of rounds isn't called guessing against 10,000 to 1" {
  set_time_limit(120s)
  var rng = random.new(1), tried = 0
  while tried < 1500 {
    sitting = model.random_sitting(edit rng)
    if sitting.failed_at_strongest() or (sitting.is_over() and sitting.rounds.size < 50) {
      continue
    }

    cutoff = rng.below(sitting.bottles)
    strong = sitting.rounds.filter(round => round.bottle <= cutoff)
    if chance_by_luck(strong.count(round => round.is_right), strong.size) > 1e-4 { continue }
    expect replay(sitting) != :not_found(:guessing)
    tried += 1
  }
}
