// Rounds strengths to two significant digits, which is how a result gives them.
import ./row { Level, Strength, levels_per_decade }

const per_decade = 90

// A result can fall exactly on a bottle, or halfway between two roundings: 0.1% and 0.4% combine to
// a range that starts at 0.05%. This keeps the error in the logarithms from deciding such a tie.
pub const log_error = 1e-11

// Rounds a strength that's given by its base-10 logarithm. Don't make that a Level first, since
// rounding twice can change the second digit.
pub fn from_log(log: F64) -> F64 {
  claim not result.is_nan()

  exponent = log.floor().to_int() else panic("a strength's logarithm is finite")
  digits = 10.0.pow(1.0 + log - F64(exponent) + log_error).round().to_int()
    else panic("that's from 10 to 100")
  F64.from_decimal(digits, exponent - 1)
}

pub fn from_level(level: Level) -> F64 { from_log(F64(level) / F64(levels_per_decade)) }

// Counts the strengths of two digits in order, so that -1 is 0.99, 0 is 1 and 1 is 1.1.
fn numbered(place: Int) -> F64 {
  F64.from_decimal(10 + place.floor_mod(per_decade), place.floor_div(per_decade) - 1)
}

fn decade_start(strength: Strength) -> Int {
  per_decade * (strength.log10().floor().to_int() else panic("a strength's logarithm is finite"))
}

// Steps through the numbered strengths, and returns the first that fits. It only stops at one that
// passes the caller's own comparison, so an error in the logarithm that chose `start`, or in the
// last bits of a float, can't put the result on the wrong side.
fn search(start: Int, step: Int, fits: fn(F64) -> Bool) -> F64 {
  var place = start
  loop {
    number = numbered(place)
    if fits(number) { return number }
    place += step
  }
}

pub fn at_most(strength: Strength) -> F64 {
  claim result <= strength

  search(decade_start(strength) + per_decade, step: -1, fits: number => number <= strength)
}

pub fn at_least(strength: Strength) -> F64 {
  claim result >= strength

  search(decade_start(strength), step: 1, fits: number => number >= strength)
}

pub fn above(strength: Strength) -> F64 {
  claim result > strength

  search(decade_start(strength), step: 1, fits: number => number > strength)
}
