// Which row is recommended, and the last line of the text, for a user who does just what it says.
import auditor { Estimate, Options, Places, Report, audit, from_edges }
import ./helpers/examples {
  close_call, cut_short, dear_branch, dear_road, doubled, four_thirds, halved_a, halved_b,
  in_tenths, one_move, one_route, patchy_shortcut, steep, three_routes, two_detours, with_places,
  without_goal,
}
import ./helpers/maps { listed, long_shortcut_roads, shortcut_and_dead_end }
import ./helpers/reports { last_line, ratio, text_of }

// Which rows qualify.

test "nothing is recommended without a tolerance" {
  expect each(two_detours(), patchy_shortcut(Options {})).recommended() is none
  expect four_thirds(Options { weight_places: 2 }).recommended() is none
}

test "an estimate that searches less isn't recommended if it promises too little" {
  report = two_detours(Options { tolerance: 0 })
  expect report.findings[0].effort.expanded == 2 and report.recommended()?.name == "a * 5/12"
  expect patchy_shortcut(Options { tolerance: 0, reopens: false }).recommended()?.name == "a * 1/4"
}

test "a promise that's exactly the limit is within it" {
  expect two_detours(Options { tolerance: each(140, Int.max_value()) }).recommended()?.name == "a"
  expect two_detours(Options { tolerance: 139 }).recommended()?.name == "a * 239/240"
}

test "an estimate whose weight is unknown can still be recommended" {
  expect dear_road(Options { tolerance: 10 }).recommended()?.name == "a"
  expect one_move(1 << 62, 3, with_places(each(0, 1))).recommended()?.name == "a"
}

test "an estimate whose search gave up isn't recommended" {
  report = patchy_shortcut(Options { tolerance: 0, max_reopenings: 0 })
  expect report.findings[0].promise == ratio(1) and report.recommended() is none
}

test "nothing is recommended on an instance that was cut short or has no goal" {
  expect each(cut_short(), without_goal()).recommended() is none
  expect four_thirds(Options { tolerance: 0, max_states: 1, weight_places: 2 }).recommended()
    is none
}

// Which of them wins.

test "a tie on expansions goes to the lower cost, and then to the earlier row" {
  expect three_routes(Options { tolerance: 20 }).recommended()?.name == "max(a, b)"

  report = one_route(Options { tolerance: 10, reopens: each(true, false) })
  expect (report.findings + report.weighted).all(found => found.effort.expanded == 2)
  expect report.combination?.findings.effort.expanded == 2 and report.recommended()?.name == "a"
}

test "a later row wins a tie on expansions if its route costs less" {
  roads = from_edges([0], [9], [(0, 1, 1), (1, 9, 10), (0, 2, 1), (2, 9, 9)])
  estimates = [listed("dear", [0, 0, 10]), listed("cheap", [0, 10])]
  report = audit(roads, estimates, Options { tolerance: 20 })
  expect report.findings.map(found => (found.effort.expanded, found.lengths.returned))
    == [(2, 11), (2, 10)]
  expect report.recommended()?.name == "cheap"
}

test "a version is ranked by its rounded weight" {
  expect four_thirds(with_places(none)).recommended()?.name == "a * 4/3"
  expect four_thirds(with_places(1)).recommended()?.name == "a * 1.3"
  expect four_thirds(with_places(0)).recommended()?.name == "a"
  expect close_call(in_tenths(each(true, false))).recommended()?.name == "a * 0.6"
}

test "a version loses a full tie to a supplied estimate, and to an earlier version" {
  options = Options { tolerance: 10, reopens: false, weight_places: 2 }
  expect one_route(options).recommended()?.name == "a"

  estimates = [listed("a", [30]), listed("b", [3])]
  report = audit(from_edges([0], [9], [(0, 9, 10)]), estimates, with_places(each(0, 1)))
  expect report.recommended()?.name == "b"

  expect dear_branch([halved_a(), halved_b()]).recommended()?.name == "a * 2"
  expect dear_branch([halved_a(), halved_b(), doubled("max(a, b)")]).recommended()?.name == "a * 2"
}

// When searching with no estimate wins.

// With no estimate, a search expands 4 states.
fn long_shortcut(estimates: [Estimate<Int>], options: Options) -> Report<Int> {
  roads = from_edges([0], [9], long_shortcut_roads)
  audit(roads, estimates, Options { ..options, tolerance: 0 })
}

// It's admissible, but has a search expand towns 2 and 3 twice.
fn patchy() -> Estimate<Int> { listed("a", [0, 12]) }

test "an estimate that expands more than none isn't recommended" {
  report = long_shortcut([patchy()], Options {})
  expect report.findings[0].effort.expanded == 6 and report.findings[0].effort.rival_expanded == 4
  expect report.recommended() is none
  expect text_of(report) == """
    Explored completely: 5 states and 5 moves, with 0 dead ends.

    estimate  verdict     too high  inconsistent  detours  longer  promise  safe scale  expanded  saved
    a         admissible         0             1        0      0%        1           1         6   -50%

    a:
      It falls from 12 at 1 to 0 at 2, on a move that costs 1.

    For routes at most 0% longer, search with no estimate.
    """
}

test "an estimate that has a search reopen a town is recommended only if it makes up for that" {
  expect patchy_shortcut(Options { tolerance: 0 }).recommended() is none

  // Here it also avoids the dead end.
  report = audit(shortcut_and_dead_end(), [listed("a", [0, 4, 0, 0, 99])], Options { tolerance: 0 })
  expect report.recommended()?.name == "a"
}

test "no estimate is advised where no row qualifies" {
  report =
    each(long_shortcut([patchy()], Options { max_reopenings: 0 }), long_shortcut([], Options {}))
  expect report.recommended() is none
  expect last_line(report) == "For routes at most 0% longer, search with no estimate."
}

test "no estimate loses a full tie" {
  report = long_shortcut([patchy(), listed("z", [])], Options {})
  expect report.recommended()?.name == "z"
  expect last_line(report) == "For routes at most 0% longer, use z."
}

test "no estimate wins a tie on expansions if its route costs less" {
  roads = from_edges([0], [9], [(0, 1, 1), (1, 9, 9), (0, 2, 11), (2, 9, 1)])
  report = audit(roads, [listed("a", [0, 18])], Options { tolerance: 100 })
  found = report.findings[0]
  expect found.promise == ratio(2) and found.weight == :factor(ratio(1))
  expect (found.effort.expanded, found.effort.rival_expanded) == (2, 2)
  expect found.lengths.returned == 12 and report.recommended() is none
  expect last_line(report) == "For routes at most 100% longer, search with no estimate."
}

test "no estimate isn't advised on an instance that was cut short or has no goal" {
  // In the second, a search with no estimate finishes before it would need town 1's moves.
  report = each(
    long_shortcut([patchy()], Options { max_states: 1 }),
    audit(from_edges([0], [9], [(0, 9, 1), (0, 1, 5)]), [], Options {
      tolerance: 0,
      max_states: 1,
    }),
    audit(from_edges([0], [9], [(0, 1, 5)]), [], Options { tolerance: 0 }),
  )

  expect last_line(report) == "Nothing can be recommended for routes at most 0% longer."
}

// How the advice is worded.

test "the text gives advice only with a tolerance, and says when there's none to give" {
  expect last_line(two_detours(Options { tolerance: 0 }))
    == "For routes at most 0% longer, use a * 5/12, and round each guess down."
  expect last_line(each(cut_short(), without_goal()))
    == "Nothing can be recommended for routes at most 20% longer."
  expect not text_of(two_detours()).contains("routes at most")
}

// A guess of 10 at town 1 would send a search down the road that costs 11, and not 10.
fn near_tie(estimate: Estimate<Int>, weight_places: Places?) -> Report<Int> {
  roads = from_edges([0], [9], [(0, 1, 1), (1, 9, 9), (0, 9, 11)])
  audit(roads, [estimate], Options { tolerance: 0, weight_places })
}

test "a factor that isn't whole comes with how to round" {
  expect last_line(near_tie(listed("a", [0, 16]), 1))
    == "For routes at most 0% longer, use a * 0.6, and round each guess down."
  expect last_line(near_tie(listed("a", [0, 16]), none))
    == "For routes at most 0% longer, use a * 9/16, and round each guess down."
  expect last_line(four_thirds(with_places(2)))
    == "For routes at most 0% longer, use a * 1.33, and round each guess down."
}

test "a supplied estimate isn't rounded, whatever it's named" {
  expect last_line(near_tie(listed("a * 0.6", [0, 9]), 1))
    == "For routes at most 0% longer, use a * 0.6."
}

test "the advice gives a version's name as it is, and says to round unless the factor is whole" {
  expect last_line(dear_branch([steep("dx + dy")], 1))
    == "For routes at most 0% longer, use (dx + dy) * 0.7, and round each guess down."
  expect last_line(dear_branch([halved_a()], 1)) == "For routes at most 0% longer, use a * 2.0."
  expect last_line(dear_branch([halved_a(), doubled("a * 2")]))
    == "For routes at most 0% longer, use (a) * 2."
}
