// Instances that were explored completely, and have no goal among their states.
import auditor { Options, Ratio, Report, Summary, audit, describe }
import ./roads { listed, road_map }

// Roads lead from 0 to 1 to 2. The estimate "a" is far too high at 0, if a goal lies ahead.
fn line(starts: [Int], goal: Int, options: Options = Options {}) -> Report<Int> {
  instance = road_map(starts, [goal], [(0, 1, 1), (1, 2, 1)])
  audit(instance, [listed("a", [100]), listed("b", [])], options)
}

const one_fiftieth = Ratio { numerator: 1, denominator: 50 }

fn first_line(report: Report<Int>) -> Text { describe(report, town => "{town}").lines()[0] }

test "a mistyped goal certifies nothing, and calls no factor safe" {
  report = line([0], 9)
  combination = report.combination else panic("neither estimate was caught")
  for found in report.findings + [combination.findings] {
    expect found.verdict == :no_goal and not found.verdict.is_certified and found.scale == :unknown
  }

  var summary = Summary()
  summary.add(report)
  expect summary.by_name["a"].certified_on == 0 and summary.by_name["a"].scale == :unknown
}

test "with no goal, steps are still checked and searches are still made" {
  report = line([0], 9)
  combination = report.combination else panic("neither estimate was caught")
  expect report.is_complete() and combination.findings.name == "max(a, b)"
  expect report.findings[0].inconsistencies.map(step => (step.from, step.move.to)) == [(0, 1)]
  for found in report.findings + [combination.findings] {
    expect found.overestimates.is_empty()
    expect found.searches.map(search => (search.outcome, search.expanded)) == [(:no_route, 3)]
  }
}

test "the text says that no goal was reached, and that nothing is certified" {
  expect first_line(line([0], 9))
    == "Explored completely: 3 states and 2 moves. No goal was reached, so nothing is certified."
}

test "with the right goal, the bad estimate is caught" {
  report = line([0], 2)
  expect report.findings.map(found => found.verdict) == [:overestimates, :consistent]
  expect report.findings.map(found => found.scale) == [:safe(one_fiftieth), :unlimited]
  expect report.combination is none
}

test "an instance that was cut short before any goal is still undecided" {
  report = line([0], 9, Options { max_states: 2 })
  expect report.findings.map(found => found.verdict) == [:undecided, :undecided]
}

test "one goal is enough, even if another start can't reach it" {
  report = line([0, 9], 9, Options { max_states: 1 << 56 })
  expect report.findings.map(found => found.verdict) == [:admissible, :consistent]
  expect report.findings.all(found => found.scale == :unlimited)
  expect first_line(report) == "Explored completely: 4 states and 2 moves, with 3 dead ends."
}
