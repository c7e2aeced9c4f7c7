// Fractions that may not fit in a Ratio, such as a large cost times a large tolerance.
import ./scale { Ratio }

pub data Fraction { numerator: i128, denominator: i128 } where numerator >= 0, denominator >= 1

pub fn Fraction.from_ratio(ratio: Ratio) -> Fraction {
  Fraction { numerator: ratio.numerator, denominator: ratio.denominator }
}

// Whether the ratio is no higher than this.
pub spec fn Fraction.admits(self, ratio: Ratio) -> Bool {
  ratio.numerator * @denominator <= @numerator * ratio.denominator
}

pub fn Fraction.is_below(self, other: Fraction) -> Bool {
  // The product may not fit even in an i128. If the quotient doesn't, it's above any numerator.
  scaled = @numerator.mul_div(other.denominator, @denominator, :floor) else return false
  scaled < other.numerator
}

// The same number in lowest terms, or none if those don't fit.
pub fn Fraction.to_ratio(self) -> Ratio? {
  divisor = gcd(@numerator, @denominator)
  Ratio {
    numerator: try Int.of(@numerator / divisor),
    denominator: try Int.of(@denominator / divisor),
  }
}

// std has this only for narrower integers.
// allow(deep-input): Euclid's algorithm takes under 200 steps on numbers of this width.
fn gcd(a: i128, b: i128) -> i128 {
  require a >= 0, b >= 1
  claim terminates
  decreases a

  if a == 0 { b } else { gcd(b % a, a) }
}
