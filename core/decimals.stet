// Rounds a ratio to some decimal places, and writes it with them.
import ./fraction { Fraction }
import ./ratio { Ratio }

pub type Places = Int where 0 <= it <= 9

// Returns the rounded number in lowest terms, or none if those don't fit.
pub fn round_to(ratio: Ratio, places: Places, rounding: Round) -> Ratio? {
  claim if result is some(rounded) {
    (if rounding == :floor { is_in_units(rounded, units_below(ratio, places), places) })
      and if rounding == :half_up { is_in_units(rounded, nearest_units(ratio, places), places) }
  }

  per_one = 10.pow(places)
  units = (i128(ratio.numerator) * per_one).div_round(ratio.denominator, rounding) else never
  Fraction { numerator: units, denominator: per_one }.to_ratio()
}

// A unit is one in the last place.
pub spec fn is_in_units(ratio: Ratio, units: Int, places: Places) -> Bool {
  ratio.numerator * 10.power(places) == units * ratio.denominator
}

pub spec fn units_below(ratio: Ratio, places: Places) -> Int {
  ratio.numerator * 10.power(places) / ratio.denominator
}

// A half goes up.
pub spec fn nearest_units(ratio: Ratio, places: Places) -> Int {
  (2 * ratio.numerator * 10.power(places) + ratio.denominator) / (2 * ratio.denominator)
}

// Writes exactly that many places, and no point if there are none. The ratio can't need more.
pub fn decimal_text(ratio: Ratio, places: Places) -> Text {
  claim if has_places(ratio, places) { spells(result, ratio, places) }

  whole = ratio.numerator / ratio.denominator
  proof number_reads_back(whole, 0)
  if places == 0 { return "{whole}" }
  rest = 10.pow(places).mul_div(ratio.numerator % ratio.denominator, ratio.denominator, :floor)
    else never
  proof number_reads_back(rest, places)
  "{whole}.{rest.zero_pad(places)}"
}

pub spec fn has_places(ratio: Ratio, places: Places) -> Bool {
  is_in_units(ratio, units_below(ratio, places), places)
}

// Whether the text is a decimal with exactly that many places, whose value is exactly the ratio.
pub spec fn spells(text: [u8], ratio: Ratio, places: Places) -> Bool {
  opaque

  if places == 0 {
    return text.parse_digits(10) is some(whole) and is_in_units(ratio, whole, 0)
  }

  point = text.size - places - 1
  point >= 0
    and text[point] == '.'
    and text[..point].parse_digits(10) is some(whole)
    and text[point + 1..].parse_digits(10) is some(rest)
    and is_in_units(ratio, whole * 10.power(places) + rest, places)
}
