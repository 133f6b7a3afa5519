// Combines the thresholds of several sittings.
import ./finding { Finding }
import ./row { Row }
import ./two_digits { log_error }
import ./verdict { Verdict }

pub data Outcome { row: Row, verdict: Verdict, is_repeat: Bool = false }

// `found` is how many sittings found a threshold. An end of the range is none if it's past every
// bottle of those sittings.
pub data Combined { found: Size, finding: Finding }

// These two are in tenfold steps. A nose varies about twofold between days, however well a few
// sittings happen to agree.
const least_deviation = 0.3
const least_reach = 0.2

// A threshold as it was printed, and the ends of its row, as base-10 logarithms.
data Logs { threshold: F64, weakest: F64, strongest: F64 }

pub fn combine(outcomes: [Outcome]) -> Combined? {
  // It takes two thresholds, from more than half of the sittings that aren't left out.
  spec found = outcomes.count(outcome => not outcome.is_repeat and outcome.verdict is :found(_))
  spec left_out = outcomes.count(
    outcome => outcome.is_repeat or outcome.verdict is :not_found(:stopped_too_soon | :gave_out)
  )
  claim (result is not none) == (found >= 2 and 2 * found > outcomes.size - left_out)
  claim if result is some(combined) { combined.found == found }

  // Lucky days never outvote as many days of guessing.
  claim if result is not none {
    found > outcomes.count(
      outcome => not outcome.is_repeat and outcome.verdict is :not_found(:guessing)
    )
  }

  proof counts_add_up(outcomes)

  logs = outcomes.filter_map(outcome => outcome.logs())
  counted = outcomes.count(outcome => not outcome.is_left_out())
  if logs.size < 2 or 2 * logs.size <= counted { return none }

  (mean, reach) = mean_and_reach(logs.map(sitting => sitting.threshold))
  (low, high) = (mean - reach, mean + reach)
  is_open_below = logs.all(sitting => low < sitting.weakest - log_error)
  is_open_above = logs.all(sitting => high > sitting.strongest + log_error)
  finding = Finding {
    low: if is_open_below { none } else { two_digits.from_log(low) },
    threshold: two_digits.from_log(mean),
    high: if is_open_above { none } else { two_digits.from_log(high) },
  }

  Combined { found: logs.size, finding }
}

// No sitting is of two kinds.
proof fn counts_add_up(outcomes: [Outcome]) {
  spec counted = outcomes.count(outcome => not outcome.is_left_out())
  claim counted + outcomes.count(
    outcome => outcome.is_repeat or outcome.verdict is :not_found(:stopped_too_soon | :gave_out)
  ) == outcomes.size
  claim outcomes.count(outcome => not outcome.is_repeat and outcome.verdict is :found(_))
      + outcomes.count(
        outcome => not outcome.is_repeat and outcome.verdict is :not_found(:guessing)
      )
    <= counted

  if outcomes.size > 0 { counts_add_up(outcomes[..outcomes.size - 1]) }
}

fn Outcome.is_left_out(self) -> Bool {
  @is_repeat or @verdict is :not_found(:stopped_too_soon | :gave_out)
}

// Returns none unless the sitting has a threshold that counts.
fn Outcome.logs(self) -> Logs? {
  if @is_repeat { return none }
  :found(finding) = @verdict else return none
  Logs {
    threshold: finding.threshold.log10(),
    weakest: @row.weakest().log10(),
    strongest: @row.strongest().log10(),
  }
}

// Returns the middle of the range, and how far it reaches to each side.
fn mean_and_reach(logs: [F64]) -> (F64, F64) {
  require logs.size >= 2

  count = F64(logs.size)
  mean = logs.sum() / count
  deviation = (logs.sum(log => (log - mean).powi(2)) / (count - 1.0)).sqrt()
  (mean, max(2.0 * max(deviation, least_deviation) / count.sqrt(), least_reach))
}
