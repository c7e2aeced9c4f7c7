import /tests/helpers/maps { graph_of }

fn costs(graph: Graph) -> List<Int?> { cheapest_ways(graph).map(way => way?.cost) }

test "each node gets the cost of its cheapest way to any goal, and a dead end gets none" {
  roads = [(0, 3, 9), (0, 1, 2), (1, 3, 4), (1, 2, 1), (1, 4, 3), (3, 0, 1), (2, 2, 0)]
  expect costs(graph_of(5, [3, 4], roads)) == [5, 3, none, 0, 0]
}

test "free moves in a circle don't trap a way" {
  ways = cheapest_ways(graph_of(3, [2], [(0, 1, 0), (1, 0, 0), (1, 2, 0)]))
  expect ways.map(way => way?.steps) == [2, 1, 0]
}

test "only explored edges count, but an unexplored goal is still a goal" {
  expect costs(graph_of(4, [3], [(0, 3, 9), (0, 1, 1), (1, 3, 1)], 1)) == [9, none, none, 0]
}

test "the largest costs don't overflow, even on a way back from a goal" {
  most = Int.max_value()
  expect costs(graph_of(3, [2], [(0, 1, 0), (1, 0, 0), (1, 2, most)])) == [most, most, 0]
}

test "the check rejects a way that's missing, dearer than need be, made up or circular" {
  graph = graph_of(3, [2], [(0, 1, 0), (0, 2, 7), (1, 0, 0), (1, 2, 5)])
  goal = Way { cost: 0, steps: 0, exit: 0 }
  last = Way { cost: 5, steps: 1, exit: 1 }
  expect check_ways(graph, [Way { cost: 5, steps: 2, exit: 0 }, last, goal])
  expect not check_ways(graph, [none, last, goal])
  expect not check_ways(graph, [Way { cost: 7, steps: 1, exit: 1 }, last, goal])
  expect not check_ways(graph, [Way { cost: 5, steps: 1, exit: 1 }, last, goal])
  circling = Way { cost: 1, steps: 1, exit: 0 }
  expect not check_ways(graph, [circling, circling, goal])
}
