import /tests/helpers/maps { endless_road, shortcut }
import ./effort { Effort }

// The towns are found in the order of their numbers, so guesses can be listed by town.
fn survey() -> Survey<Int> { Survey.of(shortcut([0, 1]), 9) }

test "a detour comes with the route that was returned and a cheaper one" {
  searches = search_all(survey(), [0, 9, 0, 0], Options {})
  last = Move { to: 3, cost: 3 }
  returned = Route { start: 0, moves: [Move { to: 2, cost: 3 }, last], cost: 6 }
  cheaper = Route {
    start: 0,
    moves: [Move { to: 1, cost: 1 }, Move { to: 2, cost: 1 }, last],
    cost: 5,
  }

  expect searches.map(search => search.outcome) == [:detour(returned, cheaper), :found(4)]
}

test "an overestimate that does no harm makes no detour" {
  expect search_all(survey(), [50, 40, 30, 0], Options {})[1].outcome == :found(4)
  expect search_all(survey(), [99, 0, 0, 0], Options {})[0].outcome == :found(5)
}

test "effort is totaled over the starts, and may be worse than with no estimate" {
  blind = search_all(survey(), [0, 0, 0, 0], Options {})
  effort = Effort.between(search_all(survey(), [0, 4, 0, 0], Options {}), blind)
  expect effort == Effort { expanded: 6, rival_expanded: 5, starts_compared: 2 }
  expect effort.saved() == -1 and effort.percent_saved() == -20
}

test "a search that was cut short isn't counted as a saving" {
  blind = search_all(survey(), [0, 0, 0, 0], Options {})
  searches = search_all(survey(), [0, 4, 0, 0], Options { max_reopenings: 0 })
  expect searches[0].outcome == :gave_up
  expect Effort.between(searches, blind)
    == Effort { expanded: 2, rival_expanded: 2, starts_compared: 1, starts_left_out: 1 }

  lost = search_all(Survey.of(endless_road(9), 2), [0, 0, 0], Options {})
  expect lost[0].outcome == :left_explored_states
  expect Effort.between(lost, lost).percent_saved() is none
}
