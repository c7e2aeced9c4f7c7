// Routes, and what it means for one to be real. The claims elsewhere are written in these terms.
import ./instance { Instance, Move }

pub data Route<State> { start: State, moves: List<Move<State>>, cost: Int }

// Where some moves have led, once `count` of them are made.
pub spec fn state_after<State: Copy>(start: State, moves: [Move<State>], count: Int) -> State {
  if count == 0 { start } else { moves[count - 1].to }
}

// Whether the instance offers each move, at that cost, in the state where it's made.
pub spec fn can_follow<State: Key + Copy>(
  instance: Instance<State>,
  start: State,
  moves: [Move<State>],
) -> Bool {
  every i, move in moves { instance.moves(state_after(start, moves, i)).has(move) }
}

// The moves that are made by taking, from each state in turn, the one at that position in its list.
pub spec fn moves_along<State: Copy>(
  instance: Instance<State>,
  start: State,
  exits: [Size],
) -> [Move<State>] {
  exit = exits.last() else return []
  before = moves_along(instance, start, exits[..exits.size - 1])
  move = instance.moves(state_after(start, before, before.size)).get(exit) else return before
  before + [move]
}

pub spec fn total_cost<State>(moves: [Move<State>]) -> Int { moves.sum(move => move.cost) }

// Whether the route can be followed, ends at a goal and costs what it says.
pub spec fn reaches_goal<State: Key + Copy>(
  instance: Instance<State>,
  route: Route<State>,
) -> Bool {
  can_follow(instance, route.start, route.moves)
    and instance.is_goal(state_after(route.start, route.moves, route.moves.size))
    and route.cost == total_cost(route.moves)
}
