import auditor {
  Cost, Estimate, Instance, Move, Options, Percent, Places, Ratio, Refusal, audit, from_edges,
}
import ./helpers/maps { endless_road, listed, shortcut_and_dead_end }
import ./helpers/reports { first_line, is_within_limit }

test "each estimate gets its own verdict, scale and effort" {
  report = audit(shortcut_and_dead_end(), [
    listed("exact", [5, 4, 3, 0, 99]),
    listed("patchy", [0, 4, 0, 0, 0]),
    listed("wild", [6, 8, 0, 0, 0]),
  ])

  expect report.is_complete() and report.state_count() == 5 and report.move_count() == 5
  expect report.stranded_count() == 1
  expect report.findings.map(found => found.verdict) == [:consistent, :admissible, :overestimates]
  expect report.findings.map(found => "{found.scale}") == ["1", "1", "1/2"]
  expect report.findings.map(found => found.effort.saved()) == [1, -1, 1]
  expect report.findings.map(found => found.detours().size) == [0, 0, 1]
  expect report.findings_for("wild")?.worst_overestimate()?.state == 1
  expect report.findings_for("tame") is none
}

test "an admissible estimate can mislead a search that doesn't reopen" {
  found = audit(shortcut_and_dead_end(), [listed("patchy", [0, 4])], Options {
    reopens: false,
  }).findings[0]

  expect found.verdict == :admissible
  expect found.searches[0].outcome is :detour(returned, cheaper)
    and returned.cost == 6
    and cheaper.cost == 5
}

test "even a perfect estimate isn't certified on an instance that was cut short" {
  report = audit(endless_road(2), [listed("exact", [2, 1])], Options { max_states: each(0, 1, 50) })
  expect not report.is_complete() and report.findings[0].verdict == :undecided
  expect report.findings[0].scale is :at_most(_) | :unknown
}

test "an overestimate is still caught on an instance that was cut short" {
  found = audit(endless_road(2), [listed("high", [3, 1])], Options { max_states: 50 }).findings[0]
  expect found.verdict == :overestimates
    and found.overestimates.map(over => over.route().cost) == [2]
  expect found.scale == :at_most(Ratio { numerator: 2, denominator: 3 })
}

test "where no goal can be reached, nothing is overestimated" {
  found = audit(from_edges([0], [], [(0, 1, 1)]), [listed("high", [9, 9])]).findings[0]
  expect found.overestimates.is_empty() and found.verdict == :no_goal and found.scale == :unknown
  expect found.searches[0].outcome == :no_route
}

test "the report gives the cheapest route from any state that it found" {
  report = audit(shortcut_and_dead_end(), [])
  expect report.cheapest_route(1)?.cost == 4
  expect report.cheapest_route(each(4, 77)) is none
}

test "a goal just beyond max_states has a route, and so does the way to it" {
  report = audit(endless_road(3), [], Options { max_states: 3 })
  expect [0, 3, 4].map(town => report.cheapest_route(town)?.cost) == [3, 0, none]
}

// These are a few edges among four towns, whose costs may be anything up to the largest Int.
type Town = Int where 0 <= it <= 3
type Edges = List<(Town, Town, Cost)> where it.size <= 8

test "huge costs and guesses never overflow, and only costs that might are refused" (
  edges: Edges,
  guesses: [Cost; 4],
  reopens: Bool,
) {
  instance = from_edges([0, 1, 2, 3], [3], edges.map(edge => (edge.0, edge.1, edge.2)))
  estimates = [listed("h", guesses.map(guess => guess)), listed("zero", [])]
  dearest = edges.group_by(edge => edge.0).map((_, exits) => exits.map(edge => edge.2).max())
  if dearest.sum(cost => i128(cost else 0)) > Int.max_value() {
    expect audit(instance, estimates) fails :costs_too_large
  } else {
    expect audit(instance, estimates, Options { reopens }).is_complete()
  }
}

test "with huge costs, guesses and tolerances, a weighted version keeps within the limit" (
  edges: Edges,
  guesses: [Cost; 3],
  reopens: Bool,
  tolerance: Percent,
  weight_places: Places?,
) {
  // A quarter of each cost is small enough for any four of them to fit.
  instance = from_edges([0, 1, 2, 3], [3], edges.map(edge => (edge.0, edge.1, edge.2 / 4)))
  options = Options { reopens, tolerance, weight_places }
  report = audit(instance, [listed("h", guesses.map(guess => guess)), listed("zero", [])], options)
  for found in report.weighted {
    expect is_within_limit(found.promise, options)
    expect found.lengths.percent_longer().map(percent => percent <= tolerance) else true
  }
}

test "a name can't be used twice, however far apart" {
  expect audit(
    shortcut_and_dead_end(),
    ["a", "b", "c", "a"].map(name => listed(name, [])),
  ) fails :duplicate_name("a")
}

test "names are checked first, then starts, then costs, and guesses last" {
  (negative, zero) = (listed("a", [-1]), listed("a", []))
  no_starts = from_edges([], [9], [(0, 9, -1)])
  expect audit(no_starts, [negative, zero]) fails :duplicate_name("a")
  expect audit(no_starts, [negative]) fails :no_starts
  expect audit(from_edges([0], [9], [(0, 9, -1)]), [negative]) fails :negative_cost(_, _)
  expect audit(from_edges([0], [9], [(0, 9, 1)]), [negative]) fails :negative_guess("a", 0, -1)
}

test "a state that was only found has its guess checked, but not its moves" {
  roads = from_edges([0], [9], [(0, 1, 1), (1, 9, -1)])
  (zero, negative) = (listed("a", []), listed("a", [0, -1]))
  report = audit(roads, [zero], Options { max_states: 1 })
  expect report.findings[0].verdict == :undecided
  expect first_line(report)
    == "Stopped at max_states, with 2 states and 1 move found, so nothing is certified."
  expect audit(roads, [negative], Options { max_states: 1 }) fails :negative_guess("a", 1, -1)
  expect audit(roads, [zero], Options { max_states: 2 }) fails :negative_cost(1, _)
}

test "each kind of refusal has its own message" {
  refusals: List<Refusal<Int>> = [
    :no_starts,
    :negative_cost(0, Move { to: 1, cost: -3 }),
    :costs_too_large,
    :duplicate_name("h"),
  ]

  expect refusals.map(refusal => "{refusal}") == [
    "the instance has no starts, so there is nothing to audit",
    "a move costs -3, and a cost can't be negative",
    "the moves cost so much that a route's total might not fit in an Int",
    "two estimates are named \"h\"",
  ]
}

test "a refusal says what's wrong" {
  expect audit(shortcut_and_dead_end(), [listed("h", []), listed("h", [1])]) fails :duplicate_name(
    "h"
  )
  message = {
    _ = audit(shortcut_and_dead_end(), [listed("h", [-2])])
    ""
  } catch e {
    "{e}"
  }

  expect message == "\"h\" guesses -2, and a guess can't be negative"
}

test "an instance can be made from a list of one-way edges" {
  instance = from_edges([7], [-1], [(7, 9, 2), (9, -1, 4), (7, -1, 8)])
  expect instance.moves(7) == [Move { to: 9, cost: 2 }, Move { to: -1, cost: 8 }]
  expect instance.moves(-1).is_empty() and instance.is_goal(-1) and not instance.is_goal(9)
  expect audit(instance, []).cheapest_route(7)?.cost == 6
}

fn drop_a_letter(word: Text) -> List<Move<Text>> {
  List.filled_by(word.size, at => Move { to: word[..at] + word[at + 1..], cost: 1 })
}

fn is_cat(word: Text) -> Bool { word == "cat" }
fn length(word: Text) -> Int { word.size }

test "a state can be a type that owns memory" {
  words = Instance<Text> { starts: ["coat"], moves: drop_a_letter, is_goal: is_cat }
  found = audit(words, [Estimate { name: "length", guess: length }]).findings[0]
  expect found.overestimates.map(over => over.state) == ["coat", "cat"]
}
