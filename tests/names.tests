// The names of the combination and the weighted versions. The start is 0 and the goal is 9.
import auditor { Estimate, Options, Places, Report, audit, from_edges }
import ./helpers/maps { listed }
import ./helpers/reports { last_line, weighted_names }

// The route through town 1 costs 20, and the one through towns 2 and 3 costs 102.
fn dear_branch(estimates: [Estimate<Int>], weight_places: Places? = none) -> Report<Int> {
  roads = from_edges([0], [9], [(0, 1, 10), (1, 9, 10), (0, 2, 1), (2, 3, 1), (3, 9, 100)])
  audit(roads, estimates, Options { tolerance: 0, weight_places })
}

// Its weight is 5/7.
fn steep(name: Str) -> Estimate<Int> { listed(name, [0, 14, 100, 100]) }

// These two have a weight of 2.
fn a() -> Estimate<Int> { listed("a", [0, 5, 10, 10]) }
fn b() -> Estimate<Int> { listed("b", [0, 5]) }

// It overestimates, and its weight is 1/2.
fn doubled(name: Str) -> Estimate<Int> { listed(name, [0, 20]) }

test "a version has its original's name in brackets" {
  expect weighted_names(dear_branch([steep("dx + dy")], 1)) == ["(dx + dy) * 0.7"]
  expect weighted_names(dear_branch([steep("dx + dy")])) == ["(dx + dy) * 5/7"]
}

test "the advice gives a version's name as it is, and says to round unless the factor is whole" {
  expect last_line(dear_branch([steep("dx + dy")], 1))
    == "For routes at most 0% longer, use (dx + dy) * 0.7, and round each guess down."
  expect last_line(dear_branch([a()], 1)) == "For routes at most 0% longer, use a * 2.0."
}

test "only one word of ASCII letters, digits and underscores goes without brackets" {
  word = each("Crow_2", "7", "_")
  expect weighted_names(dear_branch([steep(word)], 1)) == ["{word} * 0.7"]
  for name in ["", "dx-dy", "a ", "1.5", "été", "(a)", "max(a, b)"] {
    expect weighted_names(dear_branch([steep(name)], 1)) == ["({name}) * 0.7"]
  }
}

test "a version doesn't take the name of a supplied estimate" {
  report = dear_branch([a(), doubled("a * 2")])
  expect report.findings.map(found => found.name) == ["a", "a * 2"] and report.combination is none
  expect weighted_names(report) == ["(a) * 2", "(a * 2) * 1/2"]
  expect last_line(report) == "For routes at most 0% longer, use (a) * 2."
  expect report.findings_for("(a) * 2") is none
  expect report.findings_for("a * 2")?.verdict == :overestimates
}

test "a version gets as many brackets as it takes" {
  expect weighted_names(dear_branch([a(), doubled("a * 2"), doubled("(a) * 2")]))
    == ["((a)) * 2", "(a * 2) * 1/2", "((a) * 2) * 1/2"]
}

test "a version doesn't take the name of an earlier version" {
  report = dear_branch([doubled("a"), doubled("(a)"), listed("a * 1/2", []), doubled("(a) * 1/2")])
  expect weighted_names(report) == ["((a)) * 1/2", "(((a))) * 1/2", "((a) * 1/2) * 1/2"]
}

test "the combination's version has no brackets of its own" {
  report = dear_branch([a(), b()])
  expect report.combination?.findings.name == "max(a, b)"
  expect weighted_names(report) == ["a * 2", "b * 2", "max(a, b) * 2"]
  expect report.recommended()?.name == "a * 2"
}

test "the combination doesn't take the name of a supplied estimate" {
  report = dear_branch([a(), b(), doubled("max(a, b)")])
  expect report.combination?.findings.name == "(max(a, b))"
  expect weighted_names(report) == ["a * 2", "b * 2", "(max(a, b)) * 1/2", "(max(a, b)) * 2"]
  expect report.recommended()?.name == "a * 2" and report.findings_for("(max(a, b))") is none
}
