import auditor { from_edges }
import /tests/helpers/maps { endless_road }

test "it finds what the starts lead to, even beyond a goal, and nothing else" {
  space =
    Space.explore(from_edges([7, 5, 7], [6], [(5, 6, 2), (6, 8, 0), (9, 5, 1), (7, 7, 3)]), 99)
  expect space.states.keys() == [7, 5, 6, 8]
  expect space.graph.starts == [0, 1, 0] and space.graph.is_goal == [false, false, true, false]
  expect space.graph.exits[1] == [Edge { to: 2, cost: 2 }] and space.graph.is_complete()
}

test "an instance is complete if it has exactly as many states as the limit" {
  line = from_edges([0], [2], [(0, 1, 1), (1, 2, 1)])
  expect Space.explore(line, 3).graph.is_complete()
  expect not Space.explore(line, each(0, 1, 2)).graph.is_complete()
}

test "an endless instance stops at the limit" {
  space = Space.explore(endless_road(3), 10)
  expect space.graph.exits.size == 10 and space.states.size == 11
}

test "an instance with no starts, or a negative cost, is refused" {
  expect Space.explore(from_edges([], [0], []), 9) fails :no_starts
  expect Space.explore(from_edges([0], [2], [(0, 1, 1), (1, 2, -1)]), 9) fails :negative_cost(
    1,
    Move { to: 2, cost: -1 },
  )
}

test "costs are refused only once their total doesn't fit" {
  most = Int.max_value()
  expect Space.explore(
    from_edges([0], [2], [(0, 1, most - 1), (0, 2, 5), (1, 2, 1)]),
    9,
  ).states.size == 3
  expect Space.explore(from_edges([0], [2], [(0, 1, most), (1, 2, 1)]), 9) fails :costs_too_large
}

test "it's a state's dearest move that counts, wherever it's listed" {
  roads = [(0, 2, 0), (0, 1, Int.max_value()), (0, 2, 0), (1, 2, 1)]
  expect Space.explore(from_edges([0], [2], roads), 9) fails :costs_too_large
}
