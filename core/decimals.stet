// Rounds a ratio to some decimal places, and writes it with them.
import ./fraction { Fraction }
import ./scale { Ratio }

pub type Places = Int where 0 <= it <= 9

// Returns the rounded number in lowest terms, or none if those don't fit.
pub fn round_to(ratio: Ratio, places: Places, rounding: Round) -> Ratio? {
  per_one = 10.pow(places)
  units = (i128(ratio.numerator) * per_one).div_round(ratio.denominator, rounding) else never
  Fraction { numerator: units, denominator: per_one }.to_ratio()
}

// Writes exactly that many places, and no point if there are none. The ratio can't need more.
pub fn decimal_text(ratio: Ratio, places: Places) -> Text {
  whole = ratio.numerator / ratio.denominator
  if places == 0 { return "{whole}" }
  rest = 10.pow(places).mul_div(ratio.numerator % ratio.denominator, ratio.denominator, :floor)
    else never
  "{whole}.{rest.zero_pad(places)}"
}
