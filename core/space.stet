// Explores an instance breadth first, and keeps what it found.
import ./graph { Edge, Graph }
import ./instance { Instance, Move, Refusal }
import ./route { Route, state_after }

// Exploring stops once it has found more than this many times max_states, apart from the starts.
const found_factor = 4

// A state's position in `states` is its node in the graph.
pub type Space<State: Key + Copy + Owned> {
  pub readonly instance: Instance<State>,
  pub readonly states: Set<State>,
  pub readonly graph: Graph,
}
  claim @graph.is_well_formed() and @graph.is_goal.size == @states.size

  // The graph has the instance's starts, goals and moves, and no others.
  claim @graph.starts.size == @instance.starts.size
  claim stand_for(@graph.starts, @instance.starts, @states)
  claim every node, is_goal in @graph.is_goal { is_goal == @instance.is_goal(@states.key_at(node)) }
  claim every node, edges in @graph.exits {
    mirrors(edges, @instance.moves(@states.key_at(node)), @states)
  }

  // It has no state that the starts don't lead to.
  claim every node in 0..@states.size { was_led_to(node, @graph.starts, @graph.exits) }

// Whether the node is a start, or an edge leads to it from an earlier node.
pub spec fn was_led_to(node: Int, starts: [Size], exits: [List<Edge>]) -> Bool {
  (any start in starts { start == node }) or any from, edges in exits {
    from < node and any edge in edges { edge.to == node }
  }
}

// Whether the state's moves were listed. Where exploring stopped short, some are only found.
pub spec fn Space.has_explored(self, state: State) -> Bool {
  @states.position(state) is some(node) and node < @graph.exits.size
}

// Whether the route starts at a state that was found, and makes every move from an explored one.
pub spec fn Space.covers(self, route: Route<State>) -> Bool {
  @states.has(route.start)
    and every i in 0..route.moves.size { @has_explored(state_after(route.start, route.moves, i)) }
}

// Whether each node stands for the state at the same position.
pub spec fn stand_for<State: Key>(nodes: [Size], wanted: [State], states: Set<State>) -> Bool {
  nodes.size <= wanted.size
    and every i, node in nodes { node < states.size and states.key_at(node) == wanted[i] }
}

// Whether the edges are exactly these moves, in the same order.
pub spec fn mirrors<State: Key>(edges: [Edge], moves: [Move<State>], states: Set<State>) -> Bool {
  edges.size == moves.size and every i, edge in edges {
    edge.to < states.size and states.key_at(edge.to) == moves[i].to and edge.cost == moves[i].cost
  }
}

// Whether exploring went as far as max_states allows. It may stop short of that many states only if
// it found too many, and it hadn't before the last state's moves.
pub spec fn Space.stops_at(self, max_states: Size) -> Bool {
  explored = @graph.exits.size
  found = @states.size - Set.of(@instance.starts).size
  explored <= max_states
    and (explored == min(@states.size, max_states) or found > 4 * max_states)
    and found <= 4 * max_states + (@graph.exits.last()?.size else 0)
}

// Lists the moves of at most max_states states, nearest to the starts first. It stops sooner if
// they lead to too many others, since those are all kept.
pub fn Space.explore(instance: Instance<State>, max_states: Size) -> Space<State>
    fails Refusal<State> {
  claim if succeeds { identical(result.instance, instance) }
  claim if succeeds { result.stops_at(max_states) }

  // With no starts, any estimate at all would be certified.
  if instance.starts.is_empty() { fail :no_starts }

  var states = Set.of(instance.starts), exits = List<List<Edge>>()
  starts: List<Size> =
    instance.starts.map(start => states.position(start) else panic("a start was added"))

  most_states = states.size + found_factor * max_states
  while exits.size < min(states.size, max_states) and states.size <= most_states {
    invariant states.size <= most_states + (exits.last()?.size else 0)
    invariant stand_for(starts, instance.starts, states)
    invariant every node, edges in exits {
      mirrors(edges, instance.moves(states.key_at(node)), states)
    }

    exits.push(edges_from(instance, exits.size, edit states))
  }

  is_goal = List.filled_by(states.size, node => instance.is_goal(states.key_at(node)))
  graph = Graph { starts, exits, is_goal }
  if not graph.costs_fit() { fail :costs_too_large }
  Space { instance, states, graph }
}

// Turns a node's moves into edges, and adds the states that they discover.
fn edges_from<State: Key + Copy + Owned>(
  instance: Instance<State>,
  node: Size,
  edit states: Set<State>,
) -> List<Edge> fails Refusal<State> {
  require node < states.size
  claim extends(states, old states)
  claim if succeeds { states.size <= (old states).size + result.size }
  claim if succeeds { mirrors(result, instance.moves(states.key_at(node)), states) }
  claim if succeeds {
    every added in (old states).size..states.size {
      any edge in result { edge.to == added }
    }
  }

  moves = instance.moves(states.key_at(node))
  var edges = List<Edge>()
  edges.reserve(moves.size)
  for move in moves {
    if move.cost < 0 { fail :negative_cost(states.key_at(node), move) }
    edges.push(Edge { to: node_for(edit states, move.to), cost: move.cost })
  }

  edges
}

fn node_for<State: Key + Copy + Owned>(edit states: Set<State>, state: State) -> Size {
  claim extends(states, old states)
  claim result < states.size and states.key_at(result) == state
  claim states.size == max((old states).size, result + 1) and result <= (old states).size

  if states.position(state) is some(node) { return node }
  states.add(state)
  states.size - 1
}

// Whether every earlier state has kept its node.
spec fn extends<State: Key>(later: Set<State>, earlier: Set<State>) -> Bool {
  later.size >= earlier.size
    and every node in 0..earlier.size { later.key_at(node) == earlier.key_at(node) }
}
