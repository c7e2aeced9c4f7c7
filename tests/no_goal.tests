// Instances that were explored completely, and have no goal among their states.
import auditor { Effort, Options, Ratio, Report, Totals, audit, from_edges }
import ./helpers/maps { listed }
import ./helpers/reports { first_line, summary_of }

// Roads lead from 0 to 1 to 2. The estimate "a" is far too high at 0, if a goal lies ahead.
fn line(starts: [Int], goal: Int, options: Options = Options {}) -> Report<Int> {
  instance = from_edges(starts, [goal], [(0, 1, 1), (1, 2, 1)])
  audit(instance, [listed("a", [100]), listed("b", [])], options)
}

const one_fiftieth = Ratio { numerator: 1, denominator: 50 }

test "a mistyped goal certifies nothing, and calls no factor safe" {
  report = line([0], 9)
  combination = report.combination else panic("neither estimate was caught")
  for found in report.findings + [combination.findings] {
    expect found.verdict == :no_goal and not found.verdict.is_certified and found.scale == :unknown
  }

  effort = Effort { expanded: 3, rival_expanded: 3, starts_compared: 1 }
  expect summary_of([report]).by_name[each("a", "b")]
    == Totals { instances: 1, certified_on: 0, no_goal_on: 1, scale: :unknown, effort }
}

test "with no goal, steps are still checked and searches are still made" {
  report = line([0], 9)
  combination = report.combination else panic("neither estimate was caught")
  expect report.is_complete() and combination.findings.name == "max(a, b)"
  expect report.findings[0].inconsistencies.map(step => (step.from, step.move.to)) == [(0, 1)]
  for found in report.findings + [combination.findings] {
    expect found.overestimates.is_empty()
    expect found.searches.map(search => (search.outcome, search.expanded)) == [(:no_route, 3)]
  }
}

test "the text says that no goal was reached, and that nothing is certified" {
  expect first_line(line([0], 9))
    == "Explored completely: 3 states and 2 moves. No goal was reached, so nothing is certified."
}

test "with the right goal, the bad estimate is caught" {
  report = line([0], 2)
  expect report.findings.map(found => found.verdict) == [:overestimates, :consistent]
  expect report.findings.map(found => found.scale) == [:safe(one_fiftieth), :unlimited]
  expect report.combination is none
}

test "an instance that was cut short before any goal is still undecided" {
  report = line([0], 9, Options { max_states: 2 })
  expect report.findings.map(found => found.verdict) == [:undecided, :undecided]
}

test "one goal is enough, even if another start can't reach it" {
  report = line([0, 9], 9, Options { max_states: 1 << 56 })
  expect report.findings.map(found => found.verdict) == [:admissible, :consistent]
  expect report.findings.all(found => found.scale == :unlimited)
  expect first_line(report) == "Explored completely: 4 states and 2 moves, with 3 dead ends."
}

test "an instance with no goal has no say in a summary's scale, wherever it comes" {
  goals: List<Int> = each([9, 2], [2, 9], [9, 9, 2], [9, 2, 9])
  summary = summary_of(goals.map(goal => line([0], goal)))
  (a, b) = (summary.by_name["a"], summary.by_name["b"])
  for totals in [a, b] {
    expect (totals.instances, totals.no_goal_on) == (goals.size, goals.size - 1)
  }

  expect (a.overestimated_on, a.certified_on) == (1, 0) and a.scale == :safe(one_fiftieth)
  expect b.certified_on == 1 and b.scale == :unlimited
}

test "an instance that was cut short before any goal still leaves no factor safe" {
  (cut, whole) = (line([0], 9, Options { max_states: 2 }), line([0], 2))
  summary = summary_of(each([cut, whole], [whole, cut]))
  (a, b) = (summary.by_name["a"], summary.by_name["b"])
  expect a.no_goal_on == 0 and b.no_goal_on == 0
  expect "{a.scale}" == "at most 1/50" and b.scale == :unknown
}

test "an instance with no goal doesn't hide one that was cut short" {
  reports = [line([0], 9), line([0], 9, Options { max_states: 2 }), line([0], 2)]
  order = each([0, 1, 2], [0, 2, 1], [1, 0, 2], [1, 2, 0], [2, 0, 1], [2, 1, 0])
  expect summary_of(order.map(i => reports[i])).by_name["a"].scale == :at_most(one_fiftieth)
}
