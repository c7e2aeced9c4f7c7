// The last line of the text, for a user who does just what it says. The start is 0 and the goal is
// 9 in the examples.
import auditor { Estimate, Options, Places, Report, audit, from_edges }
import ./helpers/maps { listed, long_shortcut_roads }
import ./helpers/reports { last_line, ratio, text_of }

// A guess of 10 at town 1 would send a search down the road that costs 11, and not 10.
fn near_tie(estimate: Estimate<Int>, weight_places: Places?) -> Report<Int> {
  roads = from_edges([0], [9], [(0, 1, 1), (1, 9, 9), (0, 9, 11)])
  audit(roads, [estimate], Options { tolerance: 0, weight_places })
}

test "a factor that isn't whole comes with how to round" {
  expect last_line(near_tie(listed("a", [0, 16]), 1))
    == "For routes at most 0% longer, use a * 0.6, and round each guess down."
  expect last_line(near_tie(listed("a", [0, 16]), none))
    == "For routes at most 0% longer, use a * 9/16, and round each guess down."
}

test "a supplied estimate isn't rounded, whatever it's named" {
  expect last_line(near_tie(listed("a * 0.6", [0, 9]), 1))
    == "For routes at most 0% longer, use a * 0.6."
}

// With no estimate, a search expands 4 states.
fn long_shortcut(estimates: [Estimate<Int>], options: Options) -> Report<Int> {
  roads = from_edges([0], [9], long_shortcut_roads)
  audit(roads, estimates, Options { ..options, tolerance: 0 })
}

// It's admissible, but has a search expand towns 2 and 3 twice.
fn patchy() -> Estimate<Int> { listed("a", [0, 12]) }

test "an estimate that expands more than none isn't recommended" {
  report = long_shortcut([patchy()], Options {})
  expect report.findings[0].effort.expanded == 6 and report.findings[0].effort.rival_expanded == 4
  expect report.recommended() is none
  expect text_of(report) == """
    Explored completely: 5 states and 5 moves, with 0 dead ends.

    estimate  verdict     too high  inconsistent  detours  longer  promise  safe scale  expanded  saved
    a         admissible         0             1        0      0%        1           1         6   -50%

    a:
      It falls from 12 at 1 to 0 at 2, on a move that costs 1.

    For routes at most 0% longer, search with no estimate.
    """
}

test "no estimate is advised where no row qualifies" {
  report =
    each(long_shortcut([patchy()], Options { max_reopenings: 0 }), long_shortcut([], Options {}))
  expect report.recommended() is none
  expect last_line(report) == "For routes at most 0% longer, search with no estimate."
}

test "no estimate loses a full tie" {
  report = long_shortcut([patchy(), listed("z", [])], Options {})
  expect report.recommended()?.name == "z"
  expect last_line(report) == "For routes at most 0% longer, use z."
}

test "no estimate wins a tie on expansions if its route costs less" {
  roads = from_edges([0], [9], [(0, 1, 1), (1, 9, 9), (0, 2, 11), (2, 9, 1)])
  report = audit(roads, [listed("a", [0, 18])], Options { tolerance: 100 })
  found = report.findings[0]
  expect found.promise == ratio(2) and found.weight == :factor(ratio(1))
  expect (found.effort.expanded, found.effort.rival_expanded) == (2, 2)
  expect found.lengths.returned == 12 and report.recommended() is none
  expect last_line(report) == "For routes at most 100% longer, search with no estimate."
}

test "no estimate isn't advised on an instance that was cut short or has no goal" {
  // In the second, a search with no estimate finishes before it would need town 1's moves.
  report = each(
    long_shortcut([patchy()], Options { max_states: 1 }),
    audit(from_edges([0], [9], [(0, 9, 1), (0, 1, 5)]), [], Options {
      tolerance: 0,
      max_states: 1,
    }),
    audit(from_edges([0], [9], [(0, 1, 5)]), [], Options { tolerance: 0 }),
  )

  expect last_line(report) == "Nothing can be recommended for routes at most 0% longer."
}
