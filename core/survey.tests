import auditor { from_edges }
import /tests/helpers/maps { endless_road }

test "a route takes the cheaper of two roads between the same towns" {
  survey = Survey.of(from_edges([4], [6], [(4, 5, 8), (4, 5, 3), (5, 6, 1), (4, 6, 5)]), 9)
  moves = [Move { to: 5, cost: 3 }, Move { to: 6, cost: 1 }]
  expect survey.route_from(0) == Route { start: 4, moves, cost: 4 }
}

test "a goal has an empty route, and a dead end has none" {
  survey = Survey.of(from_edges([0], [0], [(0, 1, 2)]), 9)
  expect survey.route_from(0) == Route { start: 0, moves: [], cost: 0 }
  expect survey.route_from(1) is none
}

test "a route is found in an instance that can't be explored completely" {
  expect Survey.of(endless_road(3), 5).route_from(0)?.cost == 3
  expect Survey.of(endless_road(9), 5).route_from(0) is none
}
