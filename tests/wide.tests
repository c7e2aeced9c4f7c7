// Instances whose states have so many moves that far more are found than explored.
import auditor { Estimate, Instance, Move, Options, audit, from_edges }
import ./helpers/reports { first_line }

fn children(state: Int, width: Int) -> List<Move<Int>> {
  List.filled_by(width, i => Move { to: state * width + 1 + i, cost: 1 })
}

fn is_one(state: Int) -> Bool { state == 1 }

fn two_away(state: Int) -> Int {
  if is_one(state) { 0 } else { 2 }
}

test "an endless tree is cut short once it has found over four times max_states" {
  (width, states, moves) = each((4, 401, 400), (5, 406, 405))
  tree = Instance { starts: [0], moves: children(_, width), is_goal: is_one }
  report = audit(tree, [Estimate { name: "two", guess: two_away }], Options { max_states: 100 })
  expect (report.state_count(), report.move_count()) == (states, moves) and not report.is_complete()
  expect report.findings[0].overestimates.map(over => (over.state, over.route().cost)) == [(0, 1)]
  expect first_line(report)
    == "Stopped at max_states, with {states} states and {moves} moves found, so nothing is certified."
}

test "the starts don't count among the states that were found" {
  starts = List.filled_by(10, town => town)
  funnel = from_edges(starts, [10], starts.map(town => (town, 10, 1)))
  report = audit(funnel, [], Options { max_states: 2 })
  expect (report.state_count(), report.move_count()) == (11, 2)
}
