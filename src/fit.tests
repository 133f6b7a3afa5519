import random
import ./helpers { after, raised_estimate }
import ./model
import ./row { Strength }
import ./tally { Count, max_rounds }

test "lucky guesses are taken out of a rate" {
  expect smelled_rate(Tally { right: 3, missed: 6 }) == 50
  expect smelled_rate(Tally { missed: 9 }) == 50
  expect smelled_rate(Tally { right: 6, missed: 3 }) == 500
  expect smelled_rate(Tally { right: 9 }) == 950
}

// On the standard row, these answers put the threshold at bottle 5, which is 0.03% or level -152.
fn clear_answers() -> List<Tally> {
  var tallies = List.filled(10, Tally {})
  tallies[4] = Tally { right: 9, missed: 1 }
  tallies[5] = Tally { right: 8, missed: 4 }
  tallies[6] = Tally { right: 2, missed: 3 }
  tallies
}

fn fitted(tallies: [Tally]) -> Estimate { raised_estimate(Row.standard(), tallies) }

test "the threshold is where two answers in three are right" {
  found = fitted(clear_answers())
  expect (found.threshold + 152).abs() <= 10
  expect -200 <= found.low <= -170 and -135 <= found.high <= -100
}

test "a row that's a hundred times weaker has a threshold that's a hundred times weaker" {
  weaker = Row.of(Row.standard().strengths.map(strength => strength / 100.0))
  found = fitted(clear_answers())
  expect raised_estimate(weaker, clear_answers())
    == Estimate { low: found.low - 200, threshold: found.threshold - 200, high: found.high - 200 }
}

test "a perfect score at a strong bottle, short or long, hardly moves the estimate" {
  var tallies = clear_answers()
  tallies[each(0..3)] = Tally { right: each(1, 2, 6, 23) }
  (before, found) = (fitted(clear_answers()), fitted(tallies))
  expect (found.threshold - before.threshold).abs() <= 3
  expect (found.low - before.low).abs() <= 5 and (found.high - before.high).abs() <= 10
}

// This close to the threshold, a long perfect score is real evidence against the vaguer curves. The
// exact binomial likelihood also lowers the range's top here, by 15 levels.
test "a perfect score just above the threshold can only lower the top of the range" {
  var tallies = clear_answers()
  tallies[3] = Tally { right: each(1, 2, 6, 23) }
  (before, found) = (fitted(clear_answers()), fitted(tallies))
  expect before.threshold - 5 <= found.threshold <= before.threshold
  expect (found.low - before.low).abs() <= 5 and before.high - 20 <= found.high <= before.high
}

fn perfect_point(level: Level, length: Count) -> Point {
  tally = Tally { right: length }
  Point { level, tally, score: normal.score(smelled_rate(tally)) }
}

test "a perfect score of any length only ever favors a lower threshold" {
  for length in 1..=max_rounds {
    points = [perfect_point(0, length)]

    // Far enough below the bottle, it has no say at all.
    for threshold in -400..=-240 { expect weight(points, threshold) == weight([], threshold) }
    for threshold in -240..=300 {
      expect weight(points, threshold) >= weight(points, threshold + 1)
    }

    // But it isn't ignored, and it never rules a threshold out altogether.
    expect 0.0 < weight(points, 300) < 0.6 * weight([], 300)
  }
}

test "whatever the other answers, a perfect score above the range leaves the threshold in it" {
  set_time_limit(120s)
  var rng = random.new(1), tried = 0
  while tried < 40 {
    sitting = model.random_sitting(edit rng)
    if sitting.verdict() is not :found(_) { continue }
    (row, answers) = (sitting.row(), sitting.tallies())
    before = raised_estimate(row, answers)
    closed = List
      .filled_by(answers.size, bottle => bottle)
      .filter(bottle => answers[bottle].tries() == 0 and row.level(bottle) > before.high)
    if closed.is_empty() { continue }

    tried += 1
    for length in 1..=max_rounds {
      var tallies = copy answers
      tallies[closed[rng.below(closed.size)]] = Tally { right: length }
      found = raised_estimate(row, tallies)

      // More right answers can't make the nose look worse, beyond favoring a steeper curve.
      expect before.low <= found.threshold <= before.threshold + 5 and found.high <= before.high
    }
  }
}

test "two lucky guesses at a weak bottle, or a slip at a strong one, hardly move the threshold" {
  var tallies = clear_answers()
  (bottle, tally) = each((7, Tally { right: 2 }), (9, Tally { right: 2 }), (0, Tally { missed: 1 }))
  tallies[bottle] = tally
  expect (fitted(tallies).threshold - fitted(clear_answers()).threshold).abs() <= 10
}

test "a jump from no right answers to all puts the threshold between the two bottles" {
  found = fitted(after("++-".repeat(6)).tallies)
  expect -152 < found.threshold < -100
}

test "a short test's range stays near the bottles that were given" {
  // The weakest was 0.01%, which is level -200, and it was missed.
  expect fitted(after("+-++-++++++-+").tallies).low >= -300
}

test "a very wide row doesn't drag the threshold below a bottle that was never picked" {
  wide = Row.of(List.filled_by(31, at => Strength(100.0 / 10.0.powi(at))))
  var tallies = List.filled(31, Tally {})
  for bottle in 15..18 { tallies[bottle] = Tally { right: 2 } }
  tallies[18] = Tally { right: 6 }
  tallies[19] = Tally { missed: 2 }
  expect wide.level(19) < raised_estimate(wide, tallies).threshold < wide.level(18)
}

test "the estimate is the same whichever closed bottles stand in the row" {
  set_time_limit(120s)
  var rng = random.new(1), tried = 0
  while tried < 300 {
    sitting = model.random_sitting(edit rng)
    if sitting.rounds.is_empty() { continue }
    (row, answers) = (sitting.row(), sitting.tallies())

    // Take some of the closed bottles away, and add others at either end and in between. A miss
    // calls for the next stronger bottle, so that one stays the same even if the test ended there.
    var bottles: List<(Strength, Tally)> = [(1e-20, Tally {})]
    if answers[0].missed == 0 { bottles.push((100.0, Tally {})) }
    for bottle, tally in answers {
      strength = row.strengths[bottle]
      is_called_for = answers.get(bottle + 1) is some(weaker) and weaker.missed > 0
      if tally.tries() > 0 or is_called_for or rng.chance(0.5) { bottles.push((strength, tally)) }
      if not is_called_for and rng.chance(0.2) {
        bottles.push((Strength(strength * 0.9), Tally {}))
      }
    }

    bottles.sort_by(((strength, _)) => -strength)
    other_row = Row.of(bottles.map(((strength, _)) => strength))
    expect raised_estimate(other_row, bottles.map(((_, tally)) => tally))
      == raised_estimate(row, answers)
    tried += 1
  }
}

test "any answers at all give an estimate" (first: (u8, Bool), others: List<(u8, Bool)>) {
  var tallies = List.filled(10, Tally {}), answers: List<(u8, Bool)> = [first]
  answers.extend(others.first_items(49))
  for (bottle, is_right) in answers {
    edit tally = tallies[Int(bottle) % 10]
    if is_right { tally.right += 1 } else { tally.missed += 1 }
  }

  found = fitted(tallies)
  expect -452 <= found.low and found.high <= 200
}

test "the longest run of one answer at one bottle gives an estimate on that side of it" {
  var tallies = List.filled(10, Tally {})
  tallies[4] = Tally { right: 50 }
  expect fitted(tallies).high < -100
  tallies[4] = Tally { missed: 50 }
  expect fitted(tallies).low > -100
}
