// An explored instance together with its true distances, which every estimate is compared with.
import ./distances { Way, are_cheapest, cheapest_ways }
import ./instance { Instance, Move, Refusal }
import ./route { Route, can_follow, reaches_goal, state_after, total_cost }
import ./space { Space }

pub type Survey<State: Key + Copy + Owned> {
  pub readonly space: Space<State>,
  pub readonly ways: List<Way?>,
}
  claim are_cheapest(@space.graph, @ways)

pub fn Survey.of(instance: Instance<State>, max_states: Size) -> Survey<State>
    fails Refusal<State> {
  claim if succeeds { identical(result.space.instance, instance) }

  space = Space.explore(instance, max_states)
  ways = cheapest_ways(space.graph)
  Survey { space, ways }
}

// Returns a cheapest route along explored moves from a node to a goal, if there is one.
pub fn Survey.route_from(self, node: Size) -> Route<State>? {
  require node < @ways.size
  claim (result is none) == (@ways[node] is none)
  claim if result is some(route) {
    reaches_goal(@space.instance, route)
      and route.start == @space.states.key_at(node)
      and route.cost == @ways[node]?.cost
  }

  whole = try @ways[node]
  start = @space.states.key_at(node)
  var moves = List<Move<State>>(), at = node, rest = whole
  while rest.steps > 0 {
    invariant at < @ways.size and @ways[at] == rest
    invariant state_after(start, moves, moves.size) == @space.states.key_at(at)
    invariant can_follow(@space.instance, start, moves)
    invariant total_cost(moves) + rest.cost == whole.cost
    decreases rest.steps

    edge = @space.graph.exits[at][rest.exit]
    moves.push(Move { to: @space.states.key_at(edge.to), cost: edge.cost })
    at = edge.to
    rest = @ways[at] else panic("a way goes on to a node that has one")
  }

  Route { start, moves, cost: whole.cost }
}
