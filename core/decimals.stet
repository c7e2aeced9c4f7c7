// Rounds a ratio to some decimal places, and writes it with them.
import ./fraction { Fraction }
import ./scale { Ratio }

pub type Places = Int where 0 <= it <= 9

// Returns the rounded number in lowest terms, or none if those don't fit.
pub fn round_to(ratio: Ratio, places: Places, rounding: Round) -> Ratio? {
  claim if result is some(rounded) {
    (if rounding == :floor { is_in_units(rounded, units_below(ratio, places), places) })
      and if rounding == :half_up { is_in_units(rounded, nearest_units(ratio, places), places) }
  }

  per_one = 10.pow(places)
  units = (i128(ratio.numerator) * per_one).div_round(ratio.denominator, rounding) else never
  Fraction { numerator: units, denominator: per_one }.to_ratio()
}

// A unit is one in the last place.
pub spec fn is_in_units(ratio: Ratio, units: Int, places: Places) -> Bool {
  ratio.numerator * 10.power(places) == units * ratio.denominator
}

pub spec fn units_below(ratio: Ratio, places: Places) -> Int {
  ratio.numerator * 10.power(places) / ratio.denominator
}

// A half goes up.
pub spec fn nearest_units(ratio: Ratio, places: Places) -> Int {
  (2 * ratio.numerator * 10.power(places) + ratio.denominator) / (2 * ratio.denominator)
}

// Writes exactly that many places, and no point if there are none. The ratio can't need more.
pub fn decimal_text(ratio: Ratio, places: Places) -> Text {
  whole = ratio.numerator / ratio.denominator
  if places == 0 { return "{whole}" }
  rest = 10.pow(places).mul_div(ratio.numerator % ratio.denominator, ratio.denominator, :floor)
    else never
  "{whole}.{rest.zero_pad(places)}"
}
