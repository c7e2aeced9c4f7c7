// An explored instance together with its true distances, which every estimate is compared with.
import ./distances { Way, are_cheapest, cheapest_ways }
import ./graph { Coverage }
import ./instance { Instance, Move, Refusal }
import ./route { Route, can_follow, reaches_goal, state_after, total_cost }
import ./space { Space }

pub type Survey<State: Key + Copy + Owned> {
  pub readonly space: Space<State>,
  pub readonly ways: List<Way?>,
  pub readonly coverage: Coverage,
}
  claim are_cheapest(@space.graph, @ways)
  claim @coverage == @space.graph.coverage()

pub fn Survey.of(instance: Instance<State>, max_states: Size) -> Survey<State>
    fails Refusal<State> {
  claim if succeeds { identical(result.space.instance, instance) }
  claim if succeeds { result.space.stops_at(max_states) }

  space = Space.explore(instance, max_states)
  ways = cheapest_ways(space.graph)
  coverage = space.graph.coverage()
  Survey { space, ways, coverage }
}

// Returns a cheapest route along explored moves from a node to a goal, if there is one.
pub fn Survey.route_from(self, node: Size) -> Route<State>? {
  require node < @ways.size
  claim (result is none) == (@ways[node] is none)
  claim if result is some(route) {
    reaches_goal(@space.instance, route)
      and @space.covers(route)
      and route.start == @space.states.key_at(node)
      and route.cost == @ways[node]?.cost
  }

  whole = try @ways[node]
  start = @space.states.key_at(node)
  var moves = List<Move<State>>(), at = node, rest = whole
  while rest.steps > 0 {
    invariant at < @ways.size and @ways[at] == rest
    invariant state_after(start, moves, moves.size) == @space.states.key_at(at)
    invariant can_follow(@space.instance, start, moves)
    invariant every i in 0..moves.size { @space.has_explored(state_after(start, moves, i)) }
    invariant total_cost(moves) + rest.cost == whole.cost
    decreases rest.steps

    edge = @space.graph.exits[at][rest.exit]
    moves.push(Move { to: @space.states.key_at(edge.to), cost: edge.cost })
    at = edge.to
    rest = @ways[at] else panic("a way goes on to a node that has one")
  }

  Route { start, moves, cost: whole.cost }
}

// The distances are the true ones, as far as the explored moves go.
pub proof fn no_route_is_cheaper<State: Key + Copy + Owned>(
  survey: Survey<State>,
  route: Route<State>,
) {
  require survey.space.covers(route), reaches_goal(survey.space.instance, route)
  claim survey.space.states.position(route.start) is some(node)
    and survey.ways[node] is some(way)
    and way.cost <= route.cost

  if survey.space.states.position(route.start) is some(node) {
    rest_is_no_cheaper(survey, node, route, 0)
  }
}

proof fn rest_is_no_cheaper<State: Key + Copy + Owned>(
  survey: Survey<State>,
  node: Size,
  route: Route<State>,
  done: Int,
) {
  require survey.space.covers(route), node < survey.ways.size
  require reaches_goal(survey.space.instance, route), 0 <= done <= route.moves.size
  require state_after(route.start, route.moves, done) == survey.space.states.key_at(node)
  claim survey.ways[node] is some(way) and way.cost <= total_cost(route.moves[done..])
  decreases route.moves.size - done

  if done < route.moves.size {
    offered = survey.space.instance.moves(survey.space.states.key_at(node))
    if offered.find(route.moves[done]) is some(exit) {
      rest_is_no_cheaper(survey, survey.space.graph.exits[node][exit].to, route, done + 1)
    }
  }
}
