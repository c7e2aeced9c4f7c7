fn fraction(numerator: i128, denominator: i128) -> Fraction { Fraction { numerator, denominator } }

const huge: i128 = 1 << 120

test "fractions are compared exactly, though their cross products don't fit" {
  (lower, higher) = each(
    (fraction(huge + 2, huge + 1), fraction(huge + 1, huge)),
    (fraction(1, huge), fraction(huge, 1)),
    (fraction(0, 7), fraction(1, huge)),
  )

  expect lower.is_below(higher) and not higher.is_below(lower) and not lower.is_below(lower)
}

test "a fraction is a ratio just if its lowest terms fit" {
  most = Int.max_value()
  expect fraction(3 * huge, 2 * huge).to_ratio() == Ratio { numerator: 3, denominator: 2 }
  expect fraction(0, huge).to_ratio() == Ratio { numerator: 0, denominator: 1 }
  expect fraction(2 * i128(most), 2).to_ratio() == Ratio { numerator: most, denominator: 1 }
  expect fraction(i128(most) + 1, 1).to_ratio() is none
  expect fraction(1, i128(most) + 1).to_ratio() is none
}
