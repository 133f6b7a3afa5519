// A threshold and its range, as they're printed for one sitting or for several combined.
import ./fit { Estimate }
import ./row { Row, Strength }
import ./two_digits

// The strengths are in percent, to two digits. No answer says how far the range goes past an end of
// the row, so it has no number there.
pub data Finding { low: F64?, threshold: F64, high: F64? }

pub spec fn Finding.is_in_its_range(self) -> Bool {
  (@low else @threshold) <= @threshold <= (@high else @threshold)
}

pub fn Finding.of(row: Row, estimate: Estimate) -> Finding {
  // Each number is the estimate's own, and an end is left open just if it's past the row.
  claim identical(result.threshold, two_digits.from_level(estimate.threshold))
  claim (result.low is none) == (estimate.low < row.weakest_level())
  claim (result.high is none) == (estimate.high > row.strongest_level())
  claim if result.low is some(low) { identical(low, two_digits.from_level(estimate.low)) }
  claim if result.high is some(high) { identical(high, two_digits.from_level(estimate.high)) }

  is_open_below = estimate.low < row.weakest_level()
  is_open_above = estimate.high > row.strongest_level()
  Finding {
    low: if is_open_below { none } else { two_digits.from_level(estimate.low) },
    threshold: two_digits.from_level(estimate.threshold),
    high: if is_open_above { none } else { two_digits.from_level(estimate.high) },
  }
}

// Gives another threshold, and stretches the range to hold it if need be.
pub fn Finding.moved_to(self, threshold: F64) -> Finding {
  claim threshold.is_nan() or result.is_in_its_range()

  Finding {
    low: @low.map(low => if low <= threshold { low } else { threshold }),
    threshold,
    high: @high.map(high => if high >= threshold { high } else { threshold }),
  }
}

// Stretches the range, if need be, so that it reaches two bottles even as it's printed.
pub fn Finding.reaching(self, weaker: Strength, stronger: Strength) -> Finding {
  Finding {
    low: @low.map(low => min(low, two_digits.at_most(weaker))),
    threshold: @threshold,
    high: @high.map(high => max(high, two_digits.at_least(stronger))),
  }
}
