// Trading route length for search effort.
import auditor { Lengths, Options, Report, audit, from_edges }
import ./helpers/examples {
  cut_short, dear_road, one_route, patchy_shortcut, three_routes, two_detours, without_goal,
}
import ./helpers/maps { Road, listed, shortcut }
import ./helpers/reports { ratio, summary_of, text_of, weighted_names, weights }

test "route lengths are totaled, and the percent is rounded up" {
  lengths = two_detours().findings[0].lengths
  expect lengths == Lengths { returned: 125, cheapest: 110 } and lengths.percent_longer() == 14
}

test "an instance that was cut short or has no goal gives no length, promise or weight" {
  report = each(cut_short(), without_goal())
  combination = report.combination else panic("neither estimate was caught")
  for found in report.findings + [combination.findings] {
    expect found.lengths == Lengths {} and found.lengths.percent_longer() is none
    expect found.promise is none and found.weight == :unknown
  }

  expect report.weighted.is_empty()
}

test "totals are exact beyond the largest Int" {
  lengths = dear_road(Options {}).findings[0].lengths
  expect lengths.returned == 13_835_058_055_282_163_712 and lengths.cheapest == lengths.returned
  expect lengths.percent_longer() == 0
}

test "a percent is exact beyond the largest Int, and there's none of a free route" {
  cheap = each(0, 1)
  roads = from_edges([0], [9], [(0, 9, 1 << 62), (0, 1, cheap), (1, 9, 0)])
  lengths = audit(roads, [listed("a", [0, Int.max_value()])]).findings[0].lengths
  expect lengths == Lengths { returned: 1 << 62, cheapest: cheap }
  expect lengths.percent_longer()
    == if cheap == 0 { none } else { some(461_168_601_842_738_790_300) }
}

test "a summary totals the route lengths" {
  lengths = summary_of([two_detours(), three_routes(Options {})]).by_name["a"].lengths
  expect lengths == Lengths { returned: 149, cheapest: 134 } and lengths.percent_longer() == 12
}

test "the text shows the worst detour, and not the first" {
  report = two_detours()
  expect report.findings[0].worst_detour()?.start == 2
  expect text_of(report).count("A search returned") == 1
  expect text_of(report).contains("which costs 15 and not 10:\n    2 > 9\n    2 > 3 > 9")
}

// Each pair makes a start of its own, from which a search returns the first cost and not the
// second. Returns the position of the worst.
fn worst_of(costs: [(Int, Int)]) -> Int? {
  var roads = List<Road>()
  for start, (returned, cheapest) in costs {
    roads.extend([(start, 9, returned), (start, 8, cheapest)])
  }

  instance = from_edges(List.filled_by(costs.size, start => start), [9], roads + [(8, 9, 0)])
  scary = listed("a", List.filled(8, 0) + [Int.max_value()])
  audit(instance, [scary]).findings[0].worst_detour()?.start
}

test "a detour from a free route is worst of all, and a tie goes to the first" {
  expect worst_of([(900, 1), (1, 0), (7, 0), (999, 1)]) == 1
  expect worst_of([(5, 4), (3, 2), (30, 20)]) == 1
  expect worst_of([(5, 5), (0, 0)]) is none
}

test "detours that a float couldn't tell apart are compared exactly" {
  huge = 1 << 61
  expect worst_of([(huge + 2, huge + 1), (huge + 1, huge), (huge + 3, huge + 2)]) == 1
}

test "a promise covers the worst state, and ignores dead ends" {
  expect two_detours(Options { reopens: each(true, false) }).findings[0].promise == ratio(12, 5)
}

test "an admissible estimate promises less if the search doesn't reopen" {
  expect patchy_shortcut(Options {}).findings[0].promise == ratio(1)
  found = patchy_shortcut(Options { reopens: false }).findings[0]
  expect found.verdict == :admissible and found.promise == ratio(4)
  expect found.lengths == Lengths { returned: 6, cheapest: 5 }
}

test "a guess above 0 at a goal leaves no promise" {
  report = one_route(Options { reopens: each(true, false) })
  expect report.findings.map(found => found.promise) == [ratio(1), none, ratio(1)]
}

test "a fall across a free move leaves no promise, unless the search reopens" {
  roads = from_edges([0], [9], [(0, 1, 0), (1, 9, 5)])
  expect audit(roads, [listed("a", [1])]).findings[0].promise == ratio(1)
  expect audit(roads, [listed("a", [1])], Options { reopens: false }).findings[0].promise is none
}

test "a weight needs a tolerance, and is the safe scale times the limit" {
  expect weights(two_detours()) == ["unknown"]
  expect weights(two_detours(Options { tolerance: 0 })) == ["5/12"]
  expect weights(patchy_shortcut(Options { tolerance: 0 })) == ["1"]
  expect weights(one_route(Options { tolerance: 10 })) == ["11/10", "0", "any"]

  report = three_routes(Options { tolerance: 20 })
  expect weights(report) == ["6/5", "6/5"]
  expect report.combination?.findings.weight == :factor(ratio(6, 5))
}

test "without reopening, a weight keeps each fall within its allowance, rounded down" {
  expect weights(patchy_shortcut(Options { tolerance: 0, reopens: false })) == ["1/4"]
  expect weights(one_route(Options { tolerance: 10, reopens: false })) == ["15/14", "0", "any"]
}

test "a weight that doesn't fit is unknown" {
  found = dear_road(Options { tolerance: 10 }).findings[0]
  expect found.weight == :unknown and found.promise == ratio(1)
}

test "a weight is known if its lowest terms fit, however large the steps to it" {
  options = Options { tolerance: Int.max_value() - 7, reopens: each(true, false) }
  report = audit(
    from_edges([0], [9], [(0, 1, 1 << 61), (1, 9, 1 << 62)]),
    [listed("a", [3 << 61, 1 << 62])],
    options,
  )
  expect weights(report) == ["92233720368547759"]
}

test "only a weight that's a ratio other than 1 has a weighted version" {
  expect two_detours().weighted.is_empty()
    and patchy_shortcut(Options { tolerance: 0 }).weighted.is_empty()
  expect dear_road(Options { tolerance: 10 }).weighted.is_empty()
  expect weighted_names(one_route(Options { tolerance: 10 }))
    == ["a * 11/10", "b * 0", "max(a, z) * 11/10"]
}

test "a weighted version is audited like any other, and joins no combination or summary" {
  report = two_detours(Options { tolerance: 0 })
  expect weighted_names(report) == ["a * 5/12"]
  found = report.weighted[0]
  expect found.verdict == :admissible and found.promise == ratio(1)
  expect found.effort.expanded == 4 and found.lengths.percent_longer() == 0
  expect report.combination is none and summary_of([report]).by_name.keys() == ["a"]
}

test "without reopening, a weighted version's falls are within the limit" {
  mended = patchy_shortcut(Options { tolerance: 0, reopens: false }).weighted[0]
  expect mended.name == "a * 1/4" and mended.verdict == :consistent and mended.promise == ratio(1)

  report = one_route(Options { tolerance: 10, reopens: false })
  expect weighted_names(report) == ["a * 15/14", "b * 0", "max(a, z) * 15/14"]
  expect report.weighted.map(found => found.promise) == [ratio(15, 14), ratio(1), ratio(15, 14)]
}

test "a weight of 0 mends a guess at a goal" {
  found = one_route(Options { tolerance: 10, reopens: each(true, false) }).weighted[1]
  expect found.name == "b * 0" and found.promise == ratio(1)
}

test "a guess that stands for infinity can be weighted" {
  roads = from_edges([0], [9], [(0, 1, 1), (0, 9, 5)])
  found = audit(roads, [listed("a", [5, Int.max_value()])], Options { tolerance: 100 }).weighted[0]
  expect found.name == "a * 2" and found.promise == ratio(2) and found.effort.expanded == 1
}

test "an estimate keeps a name that a weighted version would have had" {
  estimates = [listed("a", [1]), listed("a * 2", [])]
  report = audit(from_edges([0], [9], [(0, 9, 2)]), estimates, Options { tolerance: 0 })
  expect report.weighted[0].name == "(a) * 2" and report.findings_for("a * 2")?.weight == :unlimited
}

fn exacting() -> Report<Int> { two_detours(Options { tolerance: 0 }) }
fn lenient() -> Report<Int> { three_routes(Options { tolerance: 20 }) }

test "a summary has the highest promise and the lowest weight of the instances with a goal" {
  reports: List<Report<Int>> = each(
    [exacting(), lenient()],
    [lenient(), exacting()],
    [without_goal(), exacting(), lenient()],
    [exacting(), lenient(), without_goal()],
  )

  summary = summary_of(reports)
  expect summary.by_name.keys() == ["a", "b"]
  totals = summary.by_name["a"]
  expect totals.lengths == Lengths { returned: 149, cheapest: 134 }
  expect totals.promise == ratio(12, 5) and totals.weight == :factor(ratio(5, 12))
}

test "an instance that was cut short leaves a summary no promise or weight, wherever it comes" {
  var reports: List<Report<Int>> = [exacting(), lenient()]
  reports.insert(each(0, 1, 2), cut_short())
  totals = summary_of(reports).by_name["a"]
  expect totals.lengths == Lengths { returned: 149, cheapest: 134 }
  expect totals.promise is none and totals.weight == :unknown
}

test "an instance with no tolerance leaves a summary its promise, but no weight" {
  totals = summary_of([exacting(), three_routes(Options {})]).by_name["a"]
  expect totals.promise == ratio(12, 5) and totals.weight == :unknown
}

test "a summary of only instances with no goal has no promise or weight" {
  totals = summary_of([without_goal(), without_goal()]).by_name["a"]
  expect totals.promise is none and totals.weight == :unknown
}

test "weighted versions come last in the table, with no examples, and the advice ends the text" {
  expect text_of(lenient()) == """
    Explored completely: 5 states and 6 moves, with 0 dead ends.

    estimate         verdict        too high  inconsistent  detours  longer  promise  safe scale  expanded  saved
    a                consistent            0             0        0      0%        1           1         3    25%
    b                consistent            0             0        0      0%        1           1         3    25%
    max(a, b)        consistent            0             0        0      0%        1           1         2    50%
    a * 6/5          overestimates         2             2        1      5%      6/5         5/6         3    25%
    b * 6/5          overestimates         1             1        0      0%    33/28       28/33         3    25%
    max(a, b) * 6/5  overestimates         3             3        1      5%      6/5         5/6         2    50%

    Combined, they take 2 expansions. The best alone, a, takes 3.

    For routes at most 20% longer, use max(a, b).
    """

  report = lenient()
  expect (report.findings + report.weighted).map(found => found.lengths.returned)
    == [24, 24, 25, 24, 25]
  expect report.combination?.findings.lengths.returned == 24
}

test "the text still warns that a weighted version's search gave up" {
  report = audit(shortcut(), [listed("a", [0, 1])], Options { tolerance: 0, max_reopenings: 0 })
  expect text_of(report).lines().last_items(5) == [
    "a * 4:",
    "  1 search gave up at max_reopenings.",
    "  The effort leaves out 1 start, where a search didn't finish.",
    "",
    "For routes at most 0% longer, use a.",
  ]
}
