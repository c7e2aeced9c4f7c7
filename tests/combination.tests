import auditor { Effort, Estimate, Instance, Options, Outcome, Report, audit, from_edges }
import ./helpers/maps {
  Road, listed, long_shortcut_roads, shortcut, shortcut_and_dead_end, shortcut_roads, to_dead_end,
}
import ./helpers/reports { last_line }

// The goal is 1. Towns 2 to 4 are lures, which are cheap to reach and dear to go on from.
fn lures() -> Instance<Int> {
  from_edges(
    [0],
    [1],
    [(0, 1, 5), (0, 2, 1), (0, 3, 1), (0, 4, 1), (2, 1, 9), (3, 1, 9), (4, 1, 9)],
  )
}

test "estimates that know different things save more together" {
  report = audit(lures(), [
    listed("near", [0, 0, 9, 0, 0]),
    listed("wild", [0, 7, 0, 0, 0]),
    listed("far", [0, 0, 0, 9, 9]),
  ])

  combination = report.combination else panic("two estimates are sound")
  expect combination.members == ["near", "far"] and combination.findings.name == "max(near, far)"
  expect combination.findings.verdict == :consistent and combination.findings.effort.saved() == 3
  expect combination.best_member == "far"
  expect combination.gain == Effort { expanded: 1, rival_expanded: 2, starts_compared: 1 }
}

test "an estimate that another always matches adds nothing" {
  report = audit(lures(), [listed("weak", [0, 0, 9]), listed("strong", [0, 0, 9, 9])])
  expect report.combination?.best_member == "strong" and report.combination?.gain.saved() == 0
}

test "it takes two sound estimates to make a combination" {
  expect audit(lures(), [listed("near", [0, 0, 9]), listed("wild", [0, 7])]).combination is none
}

test "a combination isn't certified on an instance that was cut short" {
  report = audit(lures(), [listed("a", []), listed("b", [])], Options { max_states: 4 })
  expect report.combination?.findings.verdict == :undecided
}

test "a member whose search gave up isn't taken for the best" {
  estimates = [listed("patchy", [0, 4, 0, 0, 9]), listed("steady", [0, 0, 3])]
  report = audit(shortcut_and_dead_end(), estimates, Options { max_reopenings: 0 })
  expect report.findings[0].searches[0].outcome == :gave_up
  expect report.combination?.best_member == "steady" and report.combination?.gain.saved() == 1
}

test "every member counts, however many there are" {
  estimates = [listed("a", [0, 0, 9]), listed("b", [0, 0, 0, 9]), listed("c", [0, 0, 0, 0, 9])]
  combination = audit(lures(), estimates).combination else panic("all three are sound")
  expect combination.gain == Effort { expanded: 1, rival_expanded: 3, starts_compared: 1 }
  expect combination.best_member == "a"
}

fn combined_outcome(options: Options) -> Outcome<Int>? {
  report = audit(shortcut(), [listed("patchy", [0, 4]), listed("zero", [])], options)
  report.combination?.findings.searches[0].outcome
}

test "a combination is searched with the user's options" {
  expect combined_outcome(Options {}) == :found(5)
  expect combined_outcome(Options { reopens: false }) is some(:detour(_, _))
  expect combined_outcome(Options { max_reopenings: 0 }) == :gave_up
}

test "members that finish from different starts are ranked by what's saved over them" {
  // Each gives up on one copy of the shortcut. The second copy is longer, and "a" is perfect there.
  roads = shortcut_roads() + [to_dead_end]
  copied = roads.map(((from, to, cost)) => (from + 5, to + 5, cost))
  twins = from_edges([0, 10], [3, 8], [(10, 11, 1), (11, 5, 1)] + roads + copied)
  a = listed("a", [0, 4, 0, 0, 9, 0, 4, 3, 0, 9])
  b = listed("b", [0, 0, 3, 0, 0, 0, 4, 0, 0, 9])
  combination = audit(twins, [b, a], Options { max_reopenings: 0 }).combination
  expect combination?.best_member == "a"
  expect combination?.gain
    == Effort { expanded: 5, rival_expanded: 5, starts_compared: 1, starts_left_out: 1 }
}

test "a member that gave up isn't the best, even where the combination gave up too" {
  estimates = [listed("patchy", [0, 4]), listed("zero", [])]
  report = audit(shortcut([0, 2]), estimates, Options { max_reopenings: 0 })
  expect report.findings.map(found => found.effort.starts_left_out) == [1, 0]
  expect report.combination?.findings.searches[0].outcome == :gave_up
  expect report.combination?.best_member == "zero"
}

test "the cheaper member is the best, even where only the combination gave up" {
  // Each member reopens a town in one of two shortcuts, and their combination does so in both.
  roads = shortcut_roads()
  copied = roads.map(((from, to, cost)) => (from + 3, to + 3, cost))
  estimates = [listed("a", [0, 4]), listed("b", [0, 0, 0, 0, 4, 0, 0, 99])]
  report = audit(from_edges([0], [6], roads + copied + [(0, 7, 1)]), estimates, Options {
    max_reopenings: 1,
  })

  expect report.findings.map(found => found.effort.expanded) == [8, 7]
  expect report.combination?.findings.searches[0].outcome == :gave_up
  expect report.combination?.best_member == "b"
}

// There's a shortcut from town 0, and a dead end from town 4.
fn two_start_roads() -> List<Road> { long_shortcut_roads + [(4, 9, 5), (4, 5, 1), (5, 6, 1)] }

fn two_starts() -> Instance<Int> { from_edges([0, 4], [9], two_start_roads()) }

// A guess of 12 at the shortcut has a search reopen two towns.
fn avoiding_dead_end(name: Str, at_shortcut: Int) -> Estimate<Int> {
  listed(name, [0, at_shortcut, 0, 0, 0, 100])
}

fn a_and_z(options: Options) -> Report<Int> {
  audit(two_starts(), [avoiding_dead_end("a", 12), listed("z", [])], options)
}

test "combining isn't credited with what a member saves alone" {
  report = a_and_z(Options { max_reopenings: 0 })
  expect report.combination?.best_member == "z" and report.combination?.rival == "a"
  expect report.combination?.gain
    == Effort { expanded: 1, rival_expanded: 1, starts_compared: 1, starts_left_out: 1 }
  expect last_line(report)
    == "Combined, they take 1 expansion. The best alone, a, takes 1. That leaves out 1 start, where a search didn't finish."
}

test "where every search finishes, the gain is against the best member" {
  combination = a_and_z(Options {}).combination
  expect combination?.best_member == "a" and combination?.rival == "a"
  expect combination?.gain == Effort { expanded: 7, rival_expanded: 7, starts_compared: 2 }
}

test "a tie for the rival goes to the best member, and then to the first" {
  // Only "z" and "b" finish from town 0, and only "a", "b" and "c" avoid the dead end.
  (a, c) = (avoiding_dead_end("a", 12), avoiding_dead_end("c", 12))
  options = Options { max_reopenings: 0 }
  expect audit(two_starts(), [a, avoiding_dead_end("b", 0)], options).combination?.rival == "b"
  expect audit(two_starts(), [listed("z", []), c, a], options).combination?.rival == "c"
}

test "a start doesn't count if the best member didn't finish from it, even if the rival did" {
  // From town 7, "z" is lured to town 10, which isn't explored.
  lure: List<Road> = [(7, 9, 5), (7, 8, 1), (8, 10, 1)]
  estimates = [listed("a", [0, 12, 0, 0, 0, 100, 0, 0, 100]), listed("z", [])]
  options = Options { max_states: 10, max_reopenings: 0 }
  report = audit(from_edges([0, 0, 4, 7], [9], two_start_roads() + lure), estimates, options)
  expect report.findings.map(found => found.searches[3].is_finished()) == [true, false]
  expect report.combination?.best_member == "z" and report.combination?.rival == "a"
  expect report.combination?.gain
    == Effort { expanded: 1, rival_expanded: 1, starts_compared: 1, starts_left_out: 3 }
}
