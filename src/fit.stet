// Fits a curve to the tallies, and finds the strength that's smelled half of the time.
//
// The curve is a cumulative normal over the logarithm of the strength, so in normal scores it's a
// straight line that crosses 0 at the threshold. A few dozen answers can't pin down its slope, and
// a single best line can land anywhere. So every line on a grid is weighed by how well it fits the
// bottles' scores, and the threshold and its range are read from those weights.
import math { tau }
import ./normal { Rate }
import ./row { Level, Row, levels_per_decade }
import ./tally { Tally }

// The middle of the weight, and the range that holds 90% of it. Any of them may be outside the row.
pub data Estimate { low: Level, threshold: Level, high: Level }

// The curves' standard deviations, in levels, from a sharp nose to a vague one.
const spreads = [25.0, 35.0, 50.0, 70.0, 100.0]

// Every line levels off at this score, which is 98%, and at its negative. That keeps one slip at a
// strong bottle from outweighing all the other answers.
const score_limit = 2.0

// Returns how often the material was really smelled, and not just guessed.
pub fn smelled_rate(tally: Tally) -> Rate {
  // Even a perfect score has a rate that can be turned into a normal score.
  claim never panics
  claim if tally.missed == 0 and tally.right > 0 { 750 <= result < 1000 }

  // One right answer in three is what luck gives, so it never counts as smelling half of the time.
  claim if tally.missed >= 2 * tally.right and tally.missed > 0 { 0 < result <= 250 }

  // The threshold is at two right answers in three.
  claim (result >= 500) == (tally.right >= 2 * tally.missed)

  // Every two misses come with one lucky guess, on average. Half an answer is then added on each
  // side, which keeps the rate clear of none and all.
  smelled_halves = max(2 * tally.right - tally.missed, 0)
  1000 * (smelled_halves + 1) / (2 * tally.tries() + 2)
}

// What one bottle says about the curve.
type Point { level: Level, tally: Tally, score: F64 }
  // Its score is finite, and on the side of the threshold that its answers are clearly on.
  claim @tally.tries() > 0 and -2.6 < @score < 2.6
  claim if @tally.missed == 0 { @score > 0.5 }
  claim if @tally.missed >= 2 * @tally.right { @score < -0.5 }

// Returns how badly a line with this score at the point's level fits the point, as a chi-square.
fn Point.misfit(self, line_score: F64) -> F64 {
  // A perfect score of any length never counts against a line for running above it, and nor does a
  // score that's no better than luck for running below it.
  claim if @tally.missed == 0 and line_score >= @score { result == 0.0 }
  claim if @tally.missed >= 2 * @tally.right and line_score <= @score { result == 0.0 }

  // A perfect score only says "at least this high", however far above the threshold the bottle is.
  // Taken at face value it would flatten the line. In the same way, a score that's no better than
  // luck only says "at most this high".
  lowest = if @tally.missed >= 2 * @tally.right { @score } else { -score_limit }
  highest = if @tally.missed == 0 { @score } else { score_limit }
  expected = line_score.clamp(lowest, highest)
  if expected == @score { return 0.0 }

  // The precision varies along the way from one score to the other, so it's taken halfway.
  F64(@tally.tries()) * precision((@score + expected) / 2.0) * (@score - expected).powi(2)
}

// Returns how much one answer tells about a normal score, which is 1 over its variance.
fn precision(score: F64) -> F64 {
  right = 1.0 / 3.0 + 2.0 / 3.0 * normal.share_below(score)
  slope = 2.0 / 3.0 * (-score * score / 2.0).exp() / tau.sqrt()
  slope * slope / (right * (1.0 - right))
}

// Returns the weight of all the lines that cross 0 at this threshold.
fn weight(points: [Point], threshold: Level) -> F64 {
  spreads.sum(spread => {
    misfit = points.sum(point => point.misfit(F64(point.level - threshold) / spread))
    (-misfit / 2.0).exp()
  })
}

pub fn estimate(row: Row, tallies: [Tally]) -> Estimate {
  require tallies.size == row.strengths.size and tallies.any(tally => tally.tries() > 0)

  claim if succeeds { result.low <= result.threshold <= result.high }

  // Every line is weighed against each bottle that was given, once, at that bottle's own strength.
  claim before weight(points, _) { are_points_of(points, row, tallies) }

  var points = List<Point>()
  for bottle, tally in tallies {
    if tally.tries() == 0 { continue }
    points.push(Point { level: row.level(bottle), tally, score: normal.score(smelled_rate(tally)) })
  }

  (first, last) = grid_ends(row, tallies)
  var running_totals = List<F64>(), total = 0.0
  for level in first..=last {
    total += weight(points, level)
    running_totals.push(total)
  }

  low = steps_to_reach(running_totals, 0.05 * total)
  middle = low + steps_to_reach(running_totals[low..], 0.5 * total)
  high = middle + steps_to_reach(running_totals[middle..], 0.95 * total)
  Estimate { low: first + low, threshold: first + middle, high: first + high }
}

// Returns the lowest and the highest threshold to weigh. They're a tenfold step past the bottles
// that the answers point to, so that a threshold out there isn't forced in among them. They don't
// run on to the ends of the row: the lines level off, so every far threshold keeps a little weight,
// and a long stretch of them would outweigh the answers.
fn grid_ends(row: Row, tallies: [Tally]) -> (Level, Level) {
  weakest = tallies.find_last_where(tally => tally.tries() > 0) else panic("a bottle was given")

  // This end goes by the misses, since a perfect score mustn't make room for a higher threshold.
  strongest = match tallies.find_where(tally => tally.missed > 0) {
    some(missed) => max(missed - 1, 0)
    none => weakest
  }

  (row.level(weakest) - levels_per_decade, row.level(strongest) + levels_per_decade)
}

spec fn are_points_of(points: [Point], row: Row, tallies: [Tally]) -> Bool {
  points.size == tallies.count(tally => tally.tries() > 0)
    and tallies.size <= row.strengths.size
    and every bottle, tally in tallies {
      at = tallies[..bottle].count(stronger => stronger.tries() > 0)
      tally.tries() == 0
        or (at < points.size
          and points[at].tally == tally
          and points[at].level == row.level(bottle))
    }
}

fn steps_to_reach(running_totals: [F64], share: F64) -> Size {
  running_totals.find_where(total => total >= share)
    else panic("the last total is the whole weight")
}
