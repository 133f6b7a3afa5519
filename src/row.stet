// The row of dilutions on the bench.

// How much of a dilution is the material, in percent.
pub type Strength = F64 where 0.0 < it <= 100.0, "must be a percentage above 0, and at most 100"

pub type Row { pub readonly strengths: List<Strength> } where strengths.size >= 2
  // The bottles run from the strongest to the weakest, and no two are alike.
  claim every at in 0..@strengths.size {
    every later in at + 1..@strengths.size { @strengths[at] > @strengths[later] }
  }

pub table Problem | message: LogLine {
  too_short       | "a row needs at least two bottles"
  repeated        | "two bottles have the same strength"
}

// Each bottle is about a third of the one before, so two steps make a tenfold dilution.
pub fn Row.standard() -> Row {
  Row { strengths: [10.0, 3.0, 1.0, 0.3, 0.1, 0.03, 0.01, 0.003, 0.001, 0.0003] }
}

// Lines up bottles that were given in any order.
pub fn Row.of(strengths: [Strength]) -> Row {
  claim if succeeds { is_permutation(result.strengths, strengths) }
  claim succeeds == (strengths.size >= 2 and are_all_different(strengths))

  ordered = strengths.sorted_by(strength => -strength)
  if ordered.size < 2 { fail Problem.too_short }
  for at in 1..ordered.size {
    if ordered[at] == ordered[at - 1] { fail Problem.repeated }
  }

  Row { strengths: ordered }
}

spec fn are_all_different(strengths: [Strength]) -> Bool {
  every at in 0..strengths.size {
    every later in at + 1..strengths.size { strengths[at] != strengths[later] }
  }
}

pub fn Row.strongest(self) -> Strength { @strengths[0] }
pub fn Row.weakest(self) -> Strength { @strengths[@strengths.size - 1] }

// Names a bottle for the assistant, who counts from 1.
pub fn Row.label(self, bottle: Int) -> Text {
  require 0 <= bottle < @strengths.size

  "bottle {bottle + 1} ({percent(@strengths[bottle])})"
}

// Returns whether a bottle is at least ten times as strong as another.
pub fn Row.is_tenfold(self, bottle: Int, other: Int) -> Bool {
  require 0 <= bottle < @strengths.size and 0 <= other < @strengths.size

  // 0.07 * 10.0 comes out a little above 0.7. This factor allows for such rounding, and is too
  // close to ten to let in any other strength that's written in 15 digits, which is all that a
  // float keeps.
  @strengths[bottle] >= @strengths[other] * 9.999999999999995
}

pub fn percent(strength: F64) -> Text { "{strength.without_exponent()}%" }

// A strength on the logarithmic scale that a nose goes by, in hundredths of a tenfold step. Level 0
// is 1%, and level -200 is 0.01%.
pub type Level = Int

pub const levels_per_decade = 100

pub fn Row.level(self, bottle: Int) -> Level {
  require 0 <= bottle < @strengths.size

  level = (@strengths[bottle].log10() * F64(levels_per_decade)).round()
  level.to_int() else panic("a strength's logarithm is finite")
}

pub fn Row.strongest_level(self) -> Level { @level(0) }
pub fn Row.weakest_level(self) -> Level { @level(@strengths.size - 1) }
