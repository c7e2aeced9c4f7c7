// Giving weights as decimals. The start is 0 and the goal is 9 throughout.
import auditor { Options, Report, audit, from_edges }
import ./helpers/examples { close_call, four_thirds, in_tenths, one_move, one_route, with_places }
import ./helpers/maps { listed }
import ./helpers/reports { ratio, summary_of, text_of, weighted_names, weights }

// The routes cost 25 and 24.
fn two_routes() -> Report<Int> {
  roads = from_edges([0], [9], [(0, 1, 15), (1, 9, 10), (0, 2, 4), (2, 9, 20)])
  audit(roads, [listed("a", [0, 10, 20])], Options { tolerance: 20, weight_places: 3 })
}

test "a weighted version is named for the rounded weight, and audited with it" {
  report = four_thirds(with_places(2))
  (found, version) = (report.findings[0], report.weighted[0])
  expect found.effort.expanded == 4 and found.scale == :safe(ratio(4, 3))
  expect found.weight == :factor(ratio(133, 100)) and weighted_names(report) == ["a * 1.33"]
  expect version.verdict == :consistent and version.promise == ratio(1)
  expect version.scale == :safe(ratio(400, 399)) and version.effort.expanded == 2
}

test "without places, the weight is exact" {
  report = four_thirds(with_places(none))
  expect weights(report) == ["4/3"]
}

test "fewer places can cost effort" {
  report = four_thirds(with_places(1))
  expect weights(report) == ["13/10"]
  expect report.weighted[0].scale == :safe(ratio(40, 39))
  expect report.weighted[0].effort.expanded == 3
}

test "a weight that's rounded to 1 has no weighted version" {
  report = four_thirds(with_places(0))
  expect weights(report) == ["1"] and report.weighted.is_empty()
}

test "a name keeps its trailing zeros, and the text's promises and safe scales stay exact" {
  report = two_routes()
  expect weights(report) == ["6/5"]
  expect report.weighted[0].lengths.returned == 25 and report.weighted[0].lengths.cheapest == 24
  expect text_of(report) == """
    Explored completely: 4 states and 4 moves, with 0 dead ends.

    estimate   verdict        too high  inconsistent  detours  longer  promise  safe scale  expanded  saved
    a          consistent            0             0        0      0%        1           1         2    33%
    a * 1.200  overestimates         2             2        1      5%      6/5         5/6         2    33%

    For routes at most 20% longer, use a.
    """
}

test "without reopening, each estimate's weight is rounded, and so is the combination's" {
  report = one_route(Options { tolerance: 10, reopens: false, weight_places: 2 })
  expect weights(report) == ["107/100", "0", "any"]
  expect report.combination?.findings.weight == :factor(ratio(107, 100))
  expect weighted_names(report) == ["a * 1.07", "b * 0.00", "max(a, z) * 1.07"]
  expect report.weighted.map(found => found.promise) == [ratio(15, 14), ratio(1), ratio(15, 14)]
}

test "a name has a 0 before its point, and no point if there are no places" {
  places = each(0, 1)
  estimates = [listed("a", [30]), listed("b", [3])]
  report = audit(from_edges([0], [9], [(0, 9, 10)]), estimates, with_places(places))
  if places == 1 {
    expect weights(report) == ["3/10", "33/10"] and weighted_names(report) == ["a * 0.3", "b * 3.3"]
  } else {
    expect weights(report) == ["0", "3"] and weighted_names(report) == ["a * 0", "b * 3"]
  }

  expect report.findings.map(found => found.scale) == [:safe(ratio(1, 3)), :safe(ratio(10, 3))]
}

test "places change nothing without a tolerance, or on an instance that was cut short" {
  options = each(Options {}, Options { tolerance: 0, max_states: 1 })
  report = four_thirds(Options { ..options, weight_places: 2 })
  expect weights(report) == ["unknown"]
  expect report.weighted.is_empty()
  expect text_of(report) == text_of(four_thirds(options))
}

fn lowest_weight(reports: [Report<Int>]) -> Text { "{summary_of(reports).by_name["a"].weight}" }

test "a summary has the lowest weight, whatever places each instance was given" {
  expect lowest_weight([four_thirds(with_places(2)), four_thirds(with_places(1))]) == "13/10"
  expect lowest_weight([four_thirds(with_places(none)), four_thirds(with_places(2))]) == "133/100"
  expect lowest_weight([four_thirds(with_places(2)), two_routes()]) == "6/5"
}

test "a weight that doesn't fit once it's rounded is unknown" {
  whole = one_move(1 << 62, 3, with_places(0))
  expect whole.findings[0].weight == :factor(ratio(1_537_228_672_809_129_301))
  expect weighted_names(whole) == ["a * 1537228672809129301"]

  tenths = one_move(1 << 62, 3, with_places(1))
  expect weights(tenths) == ["unknown"] and tenths.weighted.is_empty()
}

test "a weight that's unknown for its size stays so, though it would fit once rounded" {
  options = Options { tolerance: 10, weight_places: each(none, some(0)) }
  expect weights(one_move(1 << 62, 3, options)) == ["unknown"]
}

test "a weighted version's own weight is rounded too" {
  expect four_thirds(with_places(2)).weighted[0].weight == :factor(ratio(1))
}

test "a weight is rounded up where the scaled guesses still keep within the limit" {
  report = one_move(2, 3, in_tenths(each(true, false)))
  expect weights(report) == ["7/10"] and weighted_names(report) == ["a * 0.7"]
  expect report.weighted[0].promise == ratio(1)
}

test "a half goes up" {
  expect weighted_names(one_move(5, 4, in_tenths(each(true, false)))) == ["a * 1.3"]
}

test "a dead end doesn't stop a weight from being rounded up" {
  roads = from_edges([0], [9], [(0, 9, 2), (0, 1, 0), (1, 2, 0)])
  report = audit(roads, [listed("a", [3, 1_000])], in_tenths(each(true, false)))
  expect weights(report) == ["7/10"]
}

test "a weight is rounded down where the nearest would break the limit" {
  report = close_call(in_tenths(each(true, false)))
  expect weighted_names(report) == ["a * 0.6"]
  expect report.weighted[0].promise == ratio(1) and report.weighted[0].detours().is_empty()
  expect lowest_weight([report]) == "3/5"
}

test "an estimate that's too high isn't given a weight of 1" {
  expect weighted_names(close_call(with_places(0))) == ["a * 0"]
}

test "without reopening, a weight isn't rounded up past a factor that breaks the limit" {
  // Scaled by 1.1, the guesses fall from 26 to 11, which is allowed. By 1.09, they fall to 10.
  options = Options { tolerance: 10, reopens: false, weight_places: 1 }
  other = one_move(109, 100, with_places(2))
  expect weights(other) == ["109/100"] and lowest_weight([one_route(options), other]) == "1"
}

test "a weight that's rounded up is unknown just if that number doesn't fit" {
  // These end in .7 and .8, and only fifths fit.
  expect weights(one_move(3_000_000_000_000_000_002, 3, with_places(1))) == ["unknown"]
  expect weights(one_move(4_000_000_000_000_000_003, 4, with_places(1)))
    == ["5000000000000000004/5"]
}

test "a weight is unknown if the nearest breaks the limit, and the number below doesn't fit" {
  roads =
    from_edges([0], [9], [(0, 1, 4_000_000_000_000_000_003), (1, 9, 2_000_000_000_000_000_000)])
  (estimates, options) = ([listed("a", [5, 1])], in_tenths(false))
  expect weights(audit(roads, estimates, Options { ..options, weight_places: none }))
    == ["4000000000000000003/4"]
  expect weights(audit(roads, estimates, options)) == ["unknown"]
}
