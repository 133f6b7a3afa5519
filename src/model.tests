// A slow, plain model of a test, written from README.md and NOTES.md. It keeps only the rounds, and
// works everything else out from them. Apart from the fit and its rounding, it mustn't call the
// code that it checks.
import random
import ./finding { Finding }
import ./fit { Estimate }
import ./row { Row, Strength }
import ./tally { Tally }
import ./two_digits
import ./verdict { Verdict }

pub data Round { bottle: Int, is_right: Bool }
pub data Sitting { bottles: Size, rounds: List<Round> = [] }

// The row goes 5%, 2%, 1%, 0.5% and so on.
pub fn strength_text(bottle: Int) -> Text {
  digit = [5, 2, 1][bottle % 3]
  if bottle < 3 { "{digit}" } else { "0.{"0".repeat(bottle / 3 - 1)}{digit}" }
}

pub fn Sitting.row(self) -> Row {
  Row.of(List.filled_by(@bottles, at => Strength(strength_text(at).to_float() else 0.0)))
}

// The new answer takes the last one's place.
pub fn Sitting.fix(edit self, is_right: Bool) { @rounds[@rounds.size - 1].is_right = is_right }

// Returns how many right answers have just been given at this bottle, with nothing between them.
fn Sitting.streak_at(self, bottle: Int) -> Int {
  before = @rounds.find_last_where(round => round != Round { bottle, is_right: true }) else -1
  @rounds.size - 1 - before
}

pub fn Sitting.next_bottle(self) -> Int {
  latest = @rounds.last() else return (@bottles - 1) / 2
  if not latest.is_right { return max(latest.bottle - 1, 0) }
  if @streak_at(latest.bottle) >= 2 { return min(latest.bottle + 1, @bottles - 1) }
  latest.bottle
}

pub fn Sitting.turns(self) -> Int {
  var path = @rounds.map(round => round.bottle) + [@next_bottle()]
  path.dedup()
  var turns = 0
  for at in 2..max(path.size, 2) {
    if path[at] == path[at - 2] { turns += 1 }
  }

  turns
}

pub fn Sitting.tallies(self) -> List<Tally> {
  List.filled_by(@bottles, bottle => Tally {
    right: @rounds.count(round => round == Round { bottle, is_right: true }),
    missed: @rounds.count(round => round == Round { bottle, is_right: false }),
  })
}

fn lead(rounds: [Round]) -> Int {
  rounds.sum(round => if round.is_right { 1 } else { -1 })
}

fn Sitting.leads_at_strong_end(self, least: Int) -> Bool {
  @rounds.any(cutoff => lead(@rounds.filter(round => round.bottle <= cutoff.bottle)) >= least)
}

fn Sitting.beats_luck(self) -> Bool {
  lead(@rounds) >= 7 or @leads_at_strong_end(15) or (@rounds.size == 50 and @leads_at_strong_end(9))
}

pub fn Sitting.failed_at_strongest(self) -> Bool {
  lead(@rounds.filter(round => round.bottle == 0)) <= -4
}

// In this row, a bottle is exactly ten times as strong as the one that's three places on.
pub fn Sitting.has_given_out(self) -> Bool {
  var leads = List.filled(@bottles, 0), shown = Set<Int>(), misses = 0
  for round in @rounds {
    if not round.is_right and shown.any(bottle => bottle >= round.bottle + 3) { misses += 1 }

    // An answer counts toward showing its own bottle, and every stronger one.
    for bottle in 0..=round.bottle {
      leads[bottle] += if round.is_right { 1 } else { -1 }
      if leads[bottle] == 6 { shown.add(bottle) }
    }
  }

  misses >= 3
}

pub fn Sitting.is_over(self) -> Bool {
  (@turns() >= 10 and @beats_luck())
    or @has_given_out()
    or @streak_at(@bottles - 1) == 6
    or @failed_at_strongest()
    or @rounds.size == 50
}

pub fn Sitting.verdict(self) -> Verdict {
  if @has_given_out() { return :not_found(:gave_out) }
  if not @is_over() and @turns() < 4 { return :not_found(:stopped_too_soon) }
  if not @is_over() and (lead(@rounds) > 0 or @leads_at_strong_end(9)) and not @beats_luck() {
    return :not_found(:stopped_too_soon)
  }

  missed_last = @rounds.has(Round { bottle: @bottles - 1, is_right: false })
  if @streak_at(@bottles - 1) == 6 and not missed_last { return :not_found(:never_missed) }
  if not @beats_luck() or @failed_at_strongest() { return :not_found(:guessing) }

  weakest = @rounds.map(round => round.bottle).max() else panic("there were rounds")
  if not @rounds.has(Round { bottle: weakest, is_right: false }) {
    return :not_found(:never_missed)
  }

  fitted_verdict(@row(), @tallies())
}

// Tries every number of two digits from 1e-14 to 990, and returns the nearest one that fits.
fn nearest_two_digits(target: F64, fits: fn(F64) -> Bool) -> F64? {
  List
    .filled_by(17 * 90, at => F64.from_decimal(10 + at % 90, at / 90 - 15))
    .filter(number => fits(number))
    .min_by(number => (number - target).abs())
}

// Returns the verdict on any row's score sheet, if there's no other reason for finding none.
pub fn fitted_verdict(row: Row, tallies: [Tally]) -> Verdict {
  (weakest, strongest) = (row.strengths[tallies.size - 1], row.strengths[0])
  estimate = raised(fit.estimate(row, tallies), row, tallies)
  fitted = Finding.of(row, estimate)

  // The estimate is on a grid, whose nearest point to a bottle may be half a level away from it.
  is_above = F64(estimate.threshold) > 100.0 * strongest.log10() + 0.5
  is_below = F64(estimate.threshold) < 100.0 * weakest.log10() - 0.5

  for at in 1..tallies.size {
    (stronger, weaker) = (row.strengths[at - 1], row.strengths[at])
    if tallies[at - 1].tries() < 5 or tallies[at].tries() < 5 { continue }
    if tallies[..at].any(tally => tally.tries() > 0 and thirds(tally) < 2.0) { continue }
    if tallies[at..].any(tally => tally.tries() > 0 and thirds(tally) >= 2.0) { continue }
    if weaker < fitted.threshold <= stronger and not is_above and not is_below { continue }

    (low, high) = (max(thirds(tallies[at]), 1.0), thirds(tallies[at - 1]))
    crossing = weaker * (stronger / weaker).pow((2.0 - low) / (high - low))

    // A tie is rounded up.
    threshold = nearest_two_digits(crossing * (1.0 + 1e-12), number => weaker < number <= stronger)
      else continue
    return found_at(threshold, fitted, weaker, stronger)
  }

  if is_above { return :not_found(:above_row) }
  if is_below { return :not_found(:below_row) }

  inside = nearest_two_digits(fitted.threshold, number => {
    weakest <= number <= strongest and not is_clearly_unsmelled(number, row, tallies)
  })

  if inside is some(threshold) { return found_at(threshold, fitted, threshold, threshold) }
  :not_found(if fitted.threshold > strongest { :above_row } else { :below_row })
}

// The threshold is above each bottle that clearly wasn't smelled, even once it's rounded, and at
// least halfway to the next stronger one. The range reaches that one too.
fn raised(fitted: Estimate, row: Row, tallies: [Tally]) -> Estimate {
  var threshold = fitted.threshold, high = fitted.high
  for bottle, strength in row.strengths {
    if not is_clearly_unsmelled(strength, row, tallies) { continue }
    (weaker, stronger) = (row.level(bottle), row.level(max(bottle - 1, 0)))
    while threshold < weaker + (stronger - weaker) / 2
        or two_digits.from_level(threshold) <= strength {
      threshold += 1
    }

    high = max(high, stronger)
  }

  Estimate { low: fitted.low, threshold, high: max(high, threshold) }
}

// Returns how many answers in three were right.
fn thirds(tally: Tally) -> F64 { F64(3 * tally.right) / F64(tally.tries()) }

fn is_clearly_unsmelled(strength: F64, row: Row, tallies: [Tally]) -> Bool {
  for bottle, tally in reverse tallies {
    if tally.right > tally.missed { return false }
    if tally.missed >= tally.right + 5 and strength <= row.strengths[bottle] { return true }
  }

  false
}

// The range is the fitted one, stretched if need be to reach both strengths.
fn found_at(threshold: F64, fitted: Finding, weak: F64, strong: F64) -> Verdict {
  :found(Finding {
    low: if fitted.low is some(low) { nearest_two_digits(low, end => end <= weak) } else { none },
    threshold,
    high: if fitted.high is some(high) {
      nearest_two_digits(high, end => end >= strong)
    } else {
      none
    },
  })
}

// Makes up a test, on a short row or a long one. The perfumer does better at the strong bottles or
// doesn't, and one test in four is stopped by hand unless it ends first.
pub fn random_sitting(edit rng: random.Rng) -> Sitting {
  var sitting = Sitting { bottles: [2, 3, 6, 10, 13, 30][rng.below(6)] }
  first_weak = rng.below(sitting.bottles + 1)
  when_strong = [0.55, 0.7, 0.9, 1.0][rng.below(4)]
  when_weak = [0.0, 0.33, 0.6][rng.below(3)]
  most_rounds = if rng.chance(0.25) { rng.below(50) } else { 99 }
  while not sitting.is_over() and sitting.rounds.size < most_rounds {
    bottle = sitting.next_bottle()
    is_right = rng.chance(if bottle < first_weak { when_strong } else { when_weak })
    sitting.rounds.push(Round { bottle, is_right })
  }

  sitting
}
