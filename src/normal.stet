// Turns rates into normal scores. Go works them out, and a small table checks each one.
import ./go_math { GoMath }

// A rate in thousandths. It stays clear of none and all, whose scores are infinite.
pub type Rate = Int where 5 <= it <= 995

pub data BadScore { rate: Rate, score: F64 }

pub BadScore is Shown {
  fn text(self) -> LogLine {
    "Go's normal score for {F64(@rate) / 10.0}% is {@score}, which doesn't fit the table"
  }
}

data Entry { rate: Rate, score: F64 }

const entries = [
  Entry { rate: 5, score: -2.5758 },
  Entry { rate: 10, score: -2.3263 },
  Entry { rate: 25, score: -1.9600 },
  Entry { rate: 50, score: -1.6449 },
  Entry { rate: 100, score: -1.2816 },
  Entry { rate: 200, score: -0.8416 },
  Entry { rate: 300, score: -0.5244 },
  Entry { rate: 400, score: -0.2533 },
  Entry { rate: 500, score: 0.0 },
  Entry { rate: 600, score: 0.2533 },
  Entry { rate: 700, score: 0.5244 },
  Entry { rate: 800, score: 0.8416 },
  Entry { rate: 900, score: 1.2816 },
  Entry { rate: 950, score: 1.6449 },
  Entry { rate: 975, score: 1.9600 },
  Entry { rate: 990, score: 2.3263 },
  Entry { rate: 995, score: 2.5758 },
]

// The table's scores are rounded to four places.
const rounding = 0.0001

// Returns the point that has this share of the standard normal distribution below it.
pub fn score(rate: Rate) -> F64 {
  // Whatever Go answers, a score is in order with every entry of the table.
  claim if succeeds {
    every entry in entries {
      (entry.rate > rate or entry.score - rounding <= result)
        and (entry.rate < rate or result <= entry.score + rounding)
    }
  }

  // So it's never infinite, or not a number.
  claim if succeeds { -2.6 < result < 2.6 }

  answer = 2.0.sqrt() * GoMath.erfinv(F64(2 * rate - 1000) / 1000.0)
  if not is_between_neighbors(rate, answer) { fail BadScore { rate, score: answer } }
  answer
}

// A rate that's in the table is both of its own neighbors.
fn is_between_neighbors(rate: Rate, answer: F64) -> Bool {
  below = entries.last_where(entry => entry.rate <= rate) else panic("the table starts too high")
  above = entries.first_where(entry => entry.rate >= rate) else panic("the table ends too low")
  below.score - rounding <= answer <= above.score + rounding
}

// The inverse of `score`, as a share from 0 to 1.
pub fn share_below(point: F64) -> F64 { 0.5 * (-point / 2.0.sqrt()).erfc() }
