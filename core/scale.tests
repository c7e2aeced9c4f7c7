// Each pair is a node's true cost, or none for a dead end, and its guess.
fn tightest(nodes: [(Cost?, Cost)]) -> Text {
  ways = nodes.map(node => node.0.map(cost => Way { cost, steps: 1, exit: 0 }))
  "{Scale.of(tightest_ratio(ways, nodes.map(node => node.1)), true)}"
}

test "the worst ratio decides, in lowest terms" {
  expect tightest([(10, 12), (4, 6), (90, 100)]) == "2/3"
  expect tightest([(10, 2), (9, 3)]) == "3"
  expect tightest([(5, 5), (0, 1)]) == "0"
}

test "dead ends and guesses of 0 set no limit" {
  expect tightest([(none, 99), (4, 0), (0, 0)]) == "any"
  expect tightest([(none, 99), (4, 8)]) == "1/2"
}

test "ratios that a float couldn't tell apart are compared exactly" {
  most = Int.max_value()
  expect tightest([(most - 1, most), (most - 2, most - 1)]) == "{most - 2}/{most - 1}"
}

test "an instance that wasn't explored completely has no safe factor" {
  expect "{Scale.of(Ratio { numerator: 1, denominator: 2 }, false)}" == "at most 1/2"
  expect "{Scale.of(none, false)}" == "unknown"
}
