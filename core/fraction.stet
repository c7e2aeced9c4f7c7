// Fractions that may not fit in a Ratio, such as a large cost times a large tolerance.
import ./ratio { Ratio }

pub data Fraction { numerator: i128, denominator: i128 } where numerator >= 0, denominator >= 1

pub fn Fraction.from_ratio(ratio: Ratio) -> Fraction {
  Fraction { numerator: ratio.numerator, denominator: ratio.denominator }
}

// Whether the ratio is no higher than this.
pub spec fn Fraction.admits(self, ratio: Ratio) -> Bool {
  ratio.numerator * @denominator <= @numerator * ratio.denominator
}

pub fn Fraction.is_below(self, other: Fraction) -> Bool {
  claim result == (@numerator * other.denominator < other.numerator * @denominator)

  // The cross products may not fit even in an i128, so the whole parts are compared first.
  (whole, other_whole) = (@numerator / @denominator, other.numerator / other.denominator)
  proof parts_decide(self, other)
  proof parts_decide(other, self)
  if whole != other_whole { return whole < other_whole }
  rest = other.denominator.mul_div(@numerator % @denominator, @denominator, :floor) else never
  rest < other.numerator % other.denominator
}

proof fn parts_decide(a: Fraction, b: Fraction) {
  spec a_whole = a.numerator / a.denominator
  spec b_whole = b.numerator / b.denominator
  spec a_rest = a.numerator % a.denominator
  spec b_rest = b.numerator % b.denominator
  spec gap = b.numerator * a.denominator - a.numerator * b.denominator
  claim if a_whole < b_whole { gap > 0 }
  claim if a_whole == b_whole { gap == b_rest * a.denominator - a_rest * b.denominator }

  prove b.numerator * a.denominator
    == b_whole * a.denominator * b.denominator + b_rest * a.denominator
}

// The same number in lowest terms, or none if those don't fit.
pub fn Fraction.to_ratio(self) -> Ratio? {
  claim if result is some(ratio) {
    ratio.numerator * @denominator == @numerator * ratio.denominator
  }

  divisor = gcd(@numerator, @denominator)
  Ratio {
    numerator: try Int.of(@numerator / divisor),
    denominator: try Int.of(@denominator / divisor),
  }
}

// std has this only for narrower integers.
// allow(deep-input): Euclid's algorithm takes under 200 steps on numbers of this width.
fn gcd(a: i128, b: i128) -> i128 {
  require a >= 0, b >= 1
  claim result >= 1 and a % result == 0 and b % result == 0
  claim terminates
  decreases a

  if a == 0 { b } else { gcd(b % a, a) }
}
