// Rounds strengths to two significant digits, which is how a result gives them.
import ./row { Strength }

const per_decade = 90

// Numbers them in order, so that -1 is 0.99, 0 is 1 and 1 is 1.1.
fn numbered(place: Int) -> F64 {
  F64.from_decimal(10 + place.floor_mod(per_decade), place.floor_div(per_decade) - 1)
}

fn decade_start(strength: Strength) -> Int {
  per_decade * (strength.log10().floor().to_int() else panic("a strength's logarithm is finite"))
}

pub fn at_most(strength: Strength) -> F64 {
  claim result <= strength

  var place = decade_start(strength) + per_decade
  while not (numbered(place) <= strength) { place -= 1 }
  numbered(place)
}

pub fn at_least(strength: Strength) -> F64 {
  claim result >= strength

  var place = decade_start(strength)
  while not (numbered(place) >= strength) { place += 1 }
  numbered(place)
}
