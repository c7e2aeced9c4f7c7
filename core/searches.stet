// Searches from each sample start, and says how good the routes were and what they took to find.
import ./astar
import ./graph { Cost }
import ./instance { Move, Options }
import ./route { Route, can_follow, moves_along, reaches_goal, state_after, total_cost }
import ./space { Space }
import ./survey { Survey, no_route_is_cheaper }

pub type Outcome<State> =
  // It returned a route with this cost, and no explored route is cheaper.
  | found(cost: Int)
  // It returned a longer route than it could have.
  | detour(returned: Route<State>, cheaper: Route<State>)
  // No goal can be reached from the start.
  | no_route
  // It needed the moves of a state that was found, but that max_states left unexplored.
  | left_explored_states
  // It reached max_reopenings.
  | gave_up

// `expanded` counts each time that a state's moves were tried, including the `reopened` repeats.
pub data Search<State> { start: State, outcome: Outcome<State>, expanded: Size, reopened: Size }

pub fn Search.is_finished(self) -> Bool {
  match @outcome {
    :found(_) | :detour(_, _) | :no_route => true
    :left_explored_states | :gave_up => false
  }
}

// Whether the search tells what A* did from its start with these guesses and options, and judges
// the route that it returned by the survey's distances.
pub spec fn is_fairly_judged<State: Key + Copy + Owned>(
  search: Search<State>,
  survey: Survey<State>,
  guesses: [Cost],
  options: Options,
) -> Bool {
  opaque

  space = survey.space
  node = space.states.position(search.start) else return false
  run = astar.run(space.graph, guesses, node, options)
  search.expanded == run.expanded and search.reopened == run.reopened and match run.ending {
    :found(exits) => judges(search, moves_along(space.instance, search.start, exits), survey, node)
    :no_route => search.outcome is :no_route and survey.ways[node] is none
    :left_explored_states => search.outcome is :left_explored_states
    :gave_up => search.outcome is :gave_up
  }
}

// The moves that were returned are either as cheap as the node's way, or reported as a detour.
spec fn judges<State: Key + Copy + Owned>(
  search: Search<State>,
  moves: [Move<State>],
  survey: Survey<State>,
  node: Size,
) -> Bool {
  way = survey.ways[node] else return false
  match search.outcome {
    :found(cost) => cost == total_cost(moves) and cost == way.cost
    :detour(returned, cheaper) => returned.moves == moves
      and reaches_goal(survey.space.instance, returned)
      and returned.start == search.start
      and reaches_goal(survey.space.instance, cheaper)
      and cheaper.start == search.start
      and cheaper.cost == way.cost
      and cheaper.cost < returned.cost
    :no_route | :left_explored_states | :gave_up => false
  }
}

// Returns a search for each of the instance's starts, in order.
pub fn search_all<State: Key + Copy + Owned>(
  survey: Survey<State>,
  guesses: [Cost],
  options: Options,
) -> List<Search<State>> {
  claim result.size == survey.space.instance.starts.size
  claim every i, search in result {
    search.start == survey.space.instance.starts[i]
      and is_fairly_judged(search, survey, guesses, options)
  }

  var searches = List<Search<State>>()
  for node in survey.space.graph.starts {
    searches.push(search_from(survey, guesses, node, options))
  }

  searches
}

fn search_from<State: Key + Copy + Owned>(
  survey: Survey<State>,
  guesses: [Cost],
  node: Size,
  options: Options,
) -> Search<State> {
  require node < survey.ways.size
  claim result.start == survey.space.states.key_at(node)
  claim is_fairly_judged(result, survey, guesses, options)

  run = astar.run(survey.space.graph, guesses, node, options)
  outcome: Outcome<State> = match run.ending {
    :found(exits) => {
      returned = route_along(survey.space, node, exits)
      proof no_route_is_cheaper(survey, returned)
      cheapest =
        survey.route_from(node) else panic("a search found a goal, so there's a way to one")
      if cheapest.cost < returned.cost {
        :detour(returned, cheapest)
      } else {
        :found(returned.cost)
      }
    }
    :no_route => {
      if survey.ways[node] is not none { panic("a search finds a goal if there's a way to one") }
      :no_route
    }
    :left_explored_states => :left_explored_states
    :gave_up => :gave_up
  }

  Search {
    start: survey.space.states.key_at(node),
    outcome,
    expanded: run.expanded,
    reopened: run.reopened,
  }
}

// Retraces a search's exits as the instance's own moves.
fn route_along<State: Key + Copy + Owned>(
  space: Space<State>,
  node: Size,
  exits: [Size],
) -> Route<State> {
  require node < space.states.size
  claim reaches_goal(space.instance, result) and result.start == space.states.key_at(node)
  claim space.covers(result) and result.moves == moves_along(space.instance, result.start, exits)

  start = space.states.key_at(node)
  var moves = List<Move<State>>(), at = node, cost = 0
  for exit in exits {
    invariant at < space.states.size
      and state_after(start, moves, moves.size) == space.states.key_at(at)
    invariant can_follow(space.instance, start, moves) and cost == total_cost(moves)

    edge = space.graph.exits[at][exit]
    moves.push(Move { to: space.states.key_at(edge.to), cost: edge.cost })
    cost += edge.cost
    at = edge.to
  }

  if not space.graph.is_goal[at] { panic("a search's route ends at a goal") }
  Route { start, moves, cost }
}
