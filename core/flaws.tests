import auditor { from_edges }
import /tests/helpers/maps { listed }

// The true costs from towns 0 to 2 are 5, 3 and 0. Towns 3 and 4 are dead ends.
fn side_road() -> Frozen<Survey<Int>> {
  Frozen.of(Survey.of(from_edges([0], [2], [(0, 1, 2), (1, 2, 3), (1, 3, 1), (3, 4, 1)]), 9))
}

fn overestimates(guesses: [Int]) -> List<Overestimate<Int>> {
  find_overestimates(side_road(), guesses_of(side_road().space, listed("h", guesses)))
}

fn inconsistencies(guesses: [Int]) -> List<Inconsistency<Int>> {
  find_inconsistencies(side_road().space, guesses_of(side_road().space, listed("h", guesses)))
}

test "an exact guess isn't an overestimate, and one more is" {
  expect overestimates([5, 3, 0]).is_empty()
  found = overestimates([6, 3, 0])
  expect found.map(over => (over.state, over.guess, over.cost)) == [(0, 6, 5)]
  moves = [Move { to: 1, cost: 2 }, Move { to: 2, cost: 3 }]
  expect found[0].route() == Route { start: 0, moves, cost: 5 }
}

test "any guess above 0 overestimates a goal, and its route is empty" {
  expect overestimates([0, 0, 1]).map(over => over.route())
    == [Route { start: 2, moves: [], cost: 0 }]
}

test "a dead end is never overestimated" {
  expect overestimates([0, 0, 0, Int.max_value(), 7]).is_empty()
}

test "a step is inconsistent if the guess falls by more than it costs, even among dead ends" {
  expect inconsistencies([5, 3, 0, 2, 1]).is_empty()
  expect inconsistencies([3, 0, 0, Int.max_value(), 7]) == [
    Inconsistency { from: 0, move: Move { to: 1, cost: 2 }, guess_before: 3, guess_after: 0 },
    Inconsistency {
      from: 3,
      move: Move { to: 4, cost: 1 },
      guess_before: Int.max_value(),
      guess_after: 7,
    },
  ]
}

test "a negative guess is refused" {
  expect guesses_of(side_road().space, listed("h", [0, 0, -4])) fails :negative_guess("h", 2, -4)
}
