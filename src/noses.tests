// Whole tests of simulated perfumers, whose true thresholds are known.
import random
import ./combining { Outcome, combine }
import ./finding { Finding }
import ./guessing { looks_like_guessing }
import ./helpers { printed_threshold, raised_estimate }
import ./model
import ./report
import ./row { Row, Strength }
import ./staircase { Staircase }
import ./tally { Tally }
import ./verdict { Verdict, judge }

// The threshold and the spread are in tenfold steps from 1%. `slips` is the share of the rounds in
// which the perfumer just guesses, whatever the strength.
data Nose { threshold: F64, spread: F64, slips: F64 = 0.0 }

fn Nose.is_right(self, strength: F64, edit rng: random.Rng) -> Bool {
  smells_it = strength.log10() > @threshold + @spread * rng.normal() and not rng.chance(@slips)
  smells_it or rng.below(3) == 0
}

fn Nose.play(self, row: Row, edit rng: random.Rng) -> Staircase {
  var stairs = Staircase.new(row)
  while not stairs.is_over() {
    stairs.count_answer(row, @is_right(row.strengths[stairs.bottle], edit rng))
  }

  stairs
}

fn Nose.sit(self, row: Row, edit rng: random.Rng) -> Verdict { judge(row, @play(row, edit rng)) }

// Returns a result's low end, threshold and high end, in tenfold steps from 1%. An end that's past
// the row only reaches as far as the fit's does, and not to every threshold out there.
fn found_in_steps(row: Row, stairs: Staircase) -> (F64, F64, F64)? {
  :found(finding) = judge(row, stairs) else return none
  low = finding.low?.log10() else (F64(raised_estimate(row, stairs.tallies).low) / 100.0)
  high = finding.high?.log10() else (F64(raised_estimate(row, stairs.tallies).high) / 100.0)
  (low, finding.threshold.log10(), high)
}

fn count_found(nose: Nose, sittings: Int) -> Int {
  var rng = random.new(1), found = 0
  for _ in 0..sittings {
    if nose.sit(Row.standard(), edit rng) is :found(_) { found += 1 }
  }

  found
}

fn row_of_steps(factor: F64, bottles: Size) -> Row {
  Row.of(List.filled_by(bottles, at => Strength(10.0 / factor.powi(at))))
}

test "the range usually holds the true threshold, and is narrow enough to be of use" {
  set_time_limit(120s)
  row = each(Row.standard(), row_of_steps(2.0, 16), row_of_steps(10.0, 6))
  (spread, slips) = each((0.25, 0.0), (0.5, 0.02), (0.5, 0.08), (0.8, 0.02))
  var rng = random.new(1), found = 0, held = 0, error = 0.0, distance = 0.0, width = 0.0
  for _ in 0..200 {
    nose = Nose { threshold: -2.7 + 3.0 * rng.float(), spread, slips }
    (low, threshold, high) = found_in_steps(row, nose.play(row, edit rng)) else continue
    found += 1
    if low <= nose.threshold <= high { held += 1 }
    error += threshold - nose.threshold
    distance += (threshold - nose.threshold).abs()
    width += high - low
  }

  expect found >= 195
  expect held * 100 >= found * 85

  // On average, it's within a factor of two, and the range covers about one tenfold step.
  expect distance / F64(found) < 0.3 and (error / F64(found)).abs() < 0.15
  expect width / F64(found) < 1.2
}

// Such a nose could be anywhere between two bottles, and the fit's curves are all gentler than it.
test "the range holds the threshold of a nose with no gray area more often than not" {
  var rng = random.new(1), held = 0, distance = 0.0
  for _ in 0..300 {
    nose = Nose { threshold: -2.7 + 3.0 * rng.float(), spread: 0.0 }
    stairs = nose.play(Row.standard(), edit rng)
    (low, threshold, high) = found_in_steps(Row.standard(), stairs) else continue
    if low <= nose.threshold <= high { held += 1 }
    distance += (threshold - nose.threshold).abs()
  }

  expect held >= 180 and distance / 300.0 < 0.3
}

// Makes up a row whose steps are uneven, from a hair to a hundredfold. The strengths have two or
// three digits, so that a threshold in two digits can be rounded onto a bottle, or past it.
fn random_row(edit rng: random.Rng) -> Row {
  var strengths = List<Strength>(), place = 10.0.pow(2.0 - 2.0 * rng.float())
  for _ in 0..2 + rng.below(8) {
    exponent = place.log10().floor().to_int() else panic("that's finite")
    strengths.push_unique(Strength(place.round_to(min(1 + rng.below(2) - exponent, 15))))
    place = max(place / [1.02, 1.1, 1.25, 1.5, 2.0, 3.0, 10.0, 100.0][rng.below(8)], 1e-12)
  }

  Row.of(strengths) catch _ { random_row(edit rng) }
}

test "the threshold that's printed is stronger than any bottle that clearly wasn't smelled" {
  set_time_limit(120s)
  var rng = random.new(1), tried = 0
  while tried < 400 {
    row = random_row(edit rng)
    threshold = row.strengths[rng.below(row.strengths.size)].log10() + 0.001
    nose = Nose { threshold, spread: [0.0, 0.1, 0.5][rng.below(3)], slips: 0.02 }
    stairs = nose.play(row, edit rng)
    for bottle, tally in stairs.tallies {
      if tally.missed < tally.right + 5 { continue }
      if stairs.tallies[bottle + 1..].any(weaker => weaker.right > weaker.missed) { continue }
      :found(finding) = judge(row, stairs) else continue
      expect printed_threshold(report.conclusion(:found(finding))) > row.strengths[bottle]
      tried += 1
    }
  }
}

test "on any row, the threshold and its range are placed as in the plain model" {
  set_time_limit(120s)
  var rng = random.new(1), tried = 0, moved = 0
  while tried < 3000 {
    row = random_row(edit rng)
    threshold = row.strengths[rng.below(row.strengths.size)].log10() + 0.001
    nose = Nose { threshold, spread: [0.0, 0.1, 0.5][rng.below(3)], slips: 0.02 }
    stairs = nose.play(row, edit rng)
    verdict = judge(row, stairs)
    if verdict is not :found(_) | :not_found(:above_row | :below_row) { continue }
    expect verdict == model.fitted_verdict(row, stairs.tallies)
    tried += 1

    :found(finding) = verdict else continue
    if finding != Finding.of(row, raised_estimate(row, stairs.tallies)) { moved += 1 }
  }

  // Some thresholds have to differ from the fit's for this to show much.
  expect moved >= 300
}

test "a sharp nose between any two bottles is seldom said to be outside the row" {
  set_time_limit(120s)
  row = row_of_steps(each(1.2, 2.0, 3.0), 5)
  bottle = each(0..4)
  middle = (row.strengths[bottle] * row.strengths[bottle + 1]).sqrt()
  nose = Nose { threshold: middle.log10(), spread: 0.0 }
  var rng = random.new(1), misled = 0
  for _ in 0..100 {
    if nose.sit(row, edit rng) is :not_found(:above_row | :below_row) { misled += 1 }
  }

  expect misled <= 5
}

test "the estimate is as good after a perfect score, short or long" {
  set_time_limit(120s)
  length = each(2, 4, 6, 8, 10, 12)
  var rng = random.new(1), found = 0, held = 0, distance = 0.0
  while found < 200 {
    nose = Nose { threshold: -2.7 + 3.0 * rng.float(), spread: 0.5, slips: 0.02 }
    stairs = nose.play(Row.standard(), edit rng)
    if not stairs.tallies.has(Tally { right: length }) { continue }
    (low, threshold, high) = found_in_steps(Row.standard(), stairs) else continue
    found += 1
    if low <= nose.threshold <= high { held += 1 }
    distance += (threshold - nose.threshold).abs()
  }

  expect held * 100 >= found * 85 and distance / F64(found) < 0.3
}

test "a nose that gives out partway is seldom told ten times its fresh threshold" {
  set_time_limit(120s)
  row = Row.standard()
  var rng = random.new(1), overdosed = 0
  for _ in 0..2000 {
    nose = Nose { threshold: -2.7 + 2.0 * rng.float(), spread: 0.5, slips: 0.02 }
    fresh_rounds = 12 + rng.below(9)
    var stairs = Staircase.new(row)
    while not stairs.is_over() {
      strength = row.strengths[stairs.bottle]
      is_fresh = stairs.rounds < fresh_rounds
      stairs.count_answer(
        row,
        if is_fresh { nose.is_right(strength, edit rng) } else { rng.below(3) == 0 },
      )
    }

    (_, threshold, _) = found_in_steps(row, stairs) else continue
    if threshold > nose.threshold + 1.0 { overdosed += 1 }
  }

  expect overdosed < 20
}

test "at most 1 in 100 steady noses are told that they've given out" {
  set_time_limit(120s)
  row = each(Row.standard(), row_of_steps(2.0, 16), row_of_steps(10.0, 6))
  (spread, slips) = each((0.0, 0.0), (0.25, 0.0), (0.5, 0.02), (0.5, 0.08), (0.8, 0.02))
  var rng = random.new(1), refused = 0
  for _ in 0..3000 {
    nose = Nose { threshold: -2.7 + 3.0 * rng.float(), spread, slips }
    if nose.play(row, edit rng).has_given_out() { refused += 1 }
  }

  expect refused <= 30
}

test "fewer than 1 in 100 guessers are given a threshold" {
  expect count_found(Nose { threshold: 99.0, spread: 0.5 }, 5000) < 50
}

test "fewer than 1 in 100 guessers ever seem to beat luck, on any row, even for a round" {
  set_time_limit(120s)
  row = row_of_steps(2.0, each(2, 10, 30, 100))
  var rng = random.new(1), lucky = 0
  for _ in 0..30_000 {
    var stairs = Staircase.new(row)
    while not stairs.is_over() and looks_like_guessing(stairs.tallies) {
      stairs.count_answer(row, rng.below(3) == 0)
    }

    if not looks_like_guessing(stairs.tallies) { lucky += 1 }
  }

  expect lucky < 300
}

test "a threshold that's ten times outside the row is seldom found inside it" {
  expect count_found(Nose { threshold: each(2.0, -4.5), spread: 0.5, slips: 0.02 }, 300) <= 6
}

test "fewer than 1 in 100 guessers get a combined threshold, even by asking after every sitting" {
  set_time_limit(120s)
  row = each(Row.standard(), row_of_steps(10.0, 3))

  // This assistant stops a sitting before it can be called guessing, so that it's left out.
  is_spared = each(false, true)
  var rng = random.new(1), lucky = 0
  for _ in 0..1000 {
    var outcomes = List<Outcome>()
    while outcomes.size < 20 and combine(outcomes) is none {
      var stairs = Staircase.new(row)
      while not stairs.is_over() and not (is_spared and is_near_guessing(stairs)) {
        stairs.count_answer(row, rng.below(3) == 0)
      }

      outcomes.push(Outcome { row, verdict: judge(row, stairs) })
    }

    if combine(outcomes) is not none { lucky += 1 }
  }

  expect lucky < 10
}

fn is_near_guessing(stairs: Staircase) -> Bool {
  lead = stairs.tallies.sum(tally => tally.right - tally.missed)
  (stairs.turns >= 3 and lead <= 1)
    or stairs.tallies[0].missed >= stairs.tallies[0].right + 3
    or stairs.rounds == 49
}

// Returns how many of 100 combined ranges hold a nose's usual threshold. Each day's threshold is
// off from that by `drift` tenfold steps, as a standard deviation.
fn count_held(row: Row, spread: F64, drift: F64, sittings: Size) -> Int {
  var rng = random.new(1), held = 0
  for _ in 0..100 {
    usual = -2.3 + 2.0 * rng.float()
    outcomes = List.filled_by(sittings, _ => {
      nose = Nose { threshold: usual + drift * rng.normal(), spread }
      Outcome { row, verdict: nose.sit(row, edit rng) }
    })

    finding = combine(outcomes)?.finding else continue
    if (finding.low else 0.0) <= 10.0.pow(usual) <= (finding.high else 100.0) { held += 1 }
  }

  held
}

test "the combined range holds the usual threshold of a nose that varies twofold between days" {
  set_time_limit(120s)
  expect count_held(Row.standard(), 0.5, 0.3, each(2, 3, 5, 12)) >= 85
}

test "the combined range is too hopeful for a sharp nose on a coarse row, as README.md says" {
  set_time_limit(120s)
  expect count_held(row_of_steps(10.0, 6), 0.0, 0.0, 12) < 70
}
