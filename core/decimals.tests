import /tests/helpers/reports { ratio }

test "a rounded ratio is in lowest terms" {
  expect round_to(ratio(4, 3), 2, :half_up) == ratio(133, 100)
  expect round_to(ratio(5, 4), 9, :half_up) == ratio(5, 4)
  expect round_to(ratio(1, 3), 0, :half_up) == ratio(0)
}

test "a half goes up, unless the rounding is down" {
  expect round_to(ratio(5, 4), 1, :half_up) == ratio(13, 10)
  expect round_to(ratio(5, 4), 1, :floor) == ratio(6, 5)
}

test "a rounded ratio is none just if its lowest terms don't fit" {
  most = Int.max_value()
  expect round_to(ratio(most), 9, :half_up) == ratio(most)
  expect round_to(ratio(most, 2), 9, :half_up) == ratio(most, 2)
  expect round_to(ratio(most - 1, most), 9, :floor) == ratio(999_999_999, 1_000_000_000)
  expect round_to(ratio(1 << 62, 3), 1, :half_up) is none
}

test "a decimal has exactly the places that were asked for" {
  expect decimal_text(ratio(6, 5), 2) == "1.20" and decimal_text(ratio(3, 10), 1) == "0.3"
  expect decimal_text(ratio(107, 100), 2) == "1.07" and decimal_text(ratio(0), 2) == "0.00"
  expect decimal_text(ratio(3), 0) == "3"
  expect decimal_text(ratio(Int.max_value(), 2), 9) == "4611686018427387903.500000000"
}
