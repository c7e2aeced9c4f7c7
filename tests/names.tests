// The names of the combination and the weighted versions. The start is 0 and the goal is 9.
import ./helpers/examples { dear_branch, doubled, halved_a, halved_b, steep }
import ./helpers/maps { listed }
import ./helpers/reports { weighted_names }

test "a version has its original's name in brackets" {
  expect weighted_names(dear_branch([steep("dx + dy")], 1)) == ["(dx + dy) * 0.7"]
  expect weighted_names(dear_branch([steep("dx + dy")])) == ["(dx + dy) * 5/7"]
}

test "only one word of ASCII letters, digits and underscores goes without brackets" {
  word = each("Crow_2", "7", "_")
  expect weighted_names(dear_branch([steep(word)], 1)) == ["{word} * 0.7"]
  for name in ["", "dx-dy", "a ", "1.5", "été", "(a)", "max(a, b)"] {
    expect weighted_names(dear_branch([steep(name)], 1)) == ["({name}) * 0.7"]
  }
}

test "a version doesn't take the name of a supplied estimate" {
  report = dear_branch([halved_a(), doubled("a * 2")])
  expect report.findings.map(found => found.name) == ["a", "a * 2"] and report.combination is none
  expect weighted_names(report) == ["(a) * 2", "(a * 2) * 1/2"]
  expect report.findings_for("(a) * 2") is none
  expect report.findings_for("a * 2")?.verdict == :overestimates
}

test "a version gets as many brackets as it takes" {
  expect weighted_names(dear_branch([halved_a(), doubled("a * 2"), doubled("(a) * 2")]))
    == ["((a)) * 2", "(a * 2) * 1/2", "((a) * 2) * 1/2"]
}

test "a version doesn't take the name of an earlier version" {
  report = dear_branch([doubled("a"), doubled("(a)"), listed("a * 1/2", []), doubled("(a) * 1/2")])
  expect weighted_names(report) == ["((a)) * 1/2", "(((a))) * 1/2", "((a) * 1/2) * 1/2"]
}

test "the combination's version has no brackets of its own" {
  report = dear_branch([halved_a(), halved_b()])
  expect report.combination?.findings.name == "max(a, b)"
  expect weighted_names(report) == ["a * 2", "b * 2", "max(a, b) * 2"]
}

test "the combination doesn't take the name of a supplied estimate" {
  report = dear_branch([halved_a(), halved_b(), doubled("max(a, b)")])
  expect report.combination?.findings.name == "(max(a, b))"
  expect weighted_names(report) == ["a * 2", "b * 2", "(max(a, b)) * 1/2", "(max(a, b)) * 2"]
  expect report.findings_for("(max(a, b))") is none
}
