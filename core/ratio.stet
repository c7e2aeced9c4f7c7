// The exact numbers that scales, promises and weights are given in.
import ./graph { Cost }

// An exact fraction. A float could round up, and then it wouldn't be safe.
pub data Ratio { numerator: Cost, denominator: Int } where denominator >= 1

pub Ratio is Shown {
  fn text(self) -> Text {
    if @denominator == 1 { "{@numerator}" } else { "{@numerator}/{@denominator}" }
  }
}

// Scales a guess, rounding down. A product that's too large for an Int gives the largest Int, which
// errs on the safe side, so that a guess which stands for infinity can be scaled too.
pub fn Ratio.times(self, guess: Cost) -> Cost {
  claim result == min(guess * @numerator / @denominator, Int.max_value())

  Int.of(i128(guess) * @numerator / @denominator) else Int.max_value()
}

// What `times` returns, for claims about numbers that have no limit.
internal spec fn Ratio.scales(self, guess: Int) -> Int {
  min(guess * @numerator / @denominator, Int.max_value())
}

pub fn Ratio.is_below(self, other: Ratio) -> Bool {
  claim result == (@numerator * other.denominator < other.numerator * @denominator)

  i128(@numerator) * other.denominator < i128(other.numerator) * @denominator
}

internal fn Ratio.in_lowest_terms(self) -> Ratio {
  claim result.numerator * @denominator == @numerator * result.denominator

  divisor = @numerator.gcd(@denominator)
  Ratio { numerator: @numerator / divisor, denominator: @denominator / divisor }
}
