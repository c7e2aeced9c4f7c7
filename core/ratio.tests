test "scaling rounds down, and keeps an infinite guess" {
  expect Ratio { numerator: 2, denominator: 3 }.times(7) == 4
  expect Ratio { numerator: 3, denominator: 2 }.times(Int.max_value()) == Int.max_value()
}
