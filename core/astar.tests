import /tests/helpers/maps { Road, graph_of, shortcut_roads }

test "with no estimate it finds the cheapest route" {
  graph = graph_of(4, [3], shortcut_roads())
  expect run(graph, [0, 0, 0, 0], 0, Options {})
    == Run { ending: :found([0, 0, 0]), expanded: 3, reopened: 0 }
}

test "an inconsistent estimate costs a reopening, or else the cheapest route" {
  graph = graph_of(4, [3], shortcut_roads())
  expect run(graph, [0, 4, 0, 0], 0, Options {})
    == Run { ending: :found([0, 0, 0]), expanded: 4, reopened: 1 }
  expect run(graph, [0, 4, 0, 0], 0, Options { reopens: false })
    == Run { ending: :found([1, 0]), expanded: 3, reopened: 0 }
}

test "an overestimate hides the cheapest route, however large it is" {
  graph = graph_of(4, [3], shortcut_roads())
  expect run(graph, [0, each(6, Int.max_value()), 0, 0], 0, Options {}).ending == :found([1, 0])
}

test "a tie goes to the node that has come further, and then to the earlier move" {
  expect run(graph_of(3, [2], [(0, 1, 1), (0, 2, 2), (1, 2, 1)]), [2, 1, 0], 0, Options {}).expanded
    == 1
  expect run(graph_of(3, [1, 2], [(0, 2, 1), (0, 1, 1)]), [0, 0, 0], 0, Options {}).ending
    == :found([0])
}

test "a start at a goal takes no effort, and a dead end has no route" {
  graph = graph_of(3, [0], [(1, 2, 0), (2, 1, 0)])
  expect run(graph, [0, 0, 0], 0, Options {})
    == Run { ending: :found([]), expanded: 0, reopened: 0 }
  expect run(graph, [0, 0, 0], 1, Options {}) == Run { ending: :no_route, expanded: 2, reopened: 0 }
}

test "it stops where it would need moves that weren't explored" {
  graph = graph_of(3, [2], [(0, 1, 1), (0, 2, 5), (1, 2, 1)], 1)
  expect run(graph, [0, 0, 0], 0, Options {}).ending == :left_explored_states
  expect run(graph, [0, 9, 0], 0, Options {}).ending == :found([1])
}

test "it gives up on a graph that would take 2^40 expansions" {
  // Each of 40 links has a bypass that saves half as much as the one before, and is tried later
  // than every bypass after it.
  var roads = List<Road>(), guesses = List<Cost>()
  for link in 0..40 {
    saving = 1 << (40 - link)
    roads.extend([
      (2 * link, 2 * link + 2, saving),
      (2 * link, 2 * link + 1, 0),
      (2 * link + 1, 2 * link + 2, 0),
    ])
    guesses.extend([0, 4 * saving])
  }

  roads.push((80, 81, 1 << 50))
  guesses.extend([0, 0])
  result = run(graph_of(82, [81], roads), guesses, 0, Options { max_reopenings: 500 })
  expect result.ending == :gave_up and result.reopened == 500
}
