// A* over an explored graph. It takes the same steps as it would on the instance itself, and stops
// if the next one would need moves that weren't explored.
part astar_proof

import ./distances { Way, are_cheapest }
import ./graph { Cost, Graph }
import ./instance { Options }
import ./promise { Bound }

// A route is given as the number of the exit to take from each node in turn.
pub type Ending = found(exits: List<Size>) | no_route | left_explored_states | gave_up

// `expanded` counts each time that a node's exits were tried, including the `reopened` repeats.
pub data Run { ending: Ending, expanded: Size, reopened: Size }

// The cheapest way to a node so far. The start has no last step.
data Visit { cost: Cost, last_step: Step?, was_expanded: Bool = false }
data Step { from: Size, exit: Size }

// A cost and a guess may both be near the largest Int, and their sum fits in a u64.
data Queued { priority: u64, cost: Cost, arrival: Size, node: Size }

// With a Map, a short search takes a short time however large the graph is.
data Frontier { visits: Map<Size, Visit> = Map(), queue: Heap<Queued> = Heap(), arrivals: Size = 0 }

pub fn run(graph: Graph, guesses: [Cost], start: Size, options: Options) -> Run {
  require guesses.size == graph.node_count(), start < guesses.size

  // If the guesses meet the conditions for a promise, the route keeps it.
  claim every bound: Bound {
    if bound.applies(graph, guesses, options.reopens)
        and bound.ways[start] is some(way)
        and result.ending is :found(exits) {
      graph.cost_along(start, exits) is some(cost)
        and cost * bound.ratio.denominator <= way.cost * bound.ratio.numerator
    }
  }

  var frontier = Frontier {}, expanded = 0, reopened = 0
  frontier.visits[start] = Visit { cost: 0, last_step: none }
  frontier.enqueue(start, 0, guesses)

  while frontier.queue.pop(goes_first) is some(Queued { cost, node, .. }) {
    invariant are_linked(frontier.visits, graph, start)
    invariant frontier.is_ordered(guesses)
    invariant frontier.tracks_all_but(none, graph, options.reopens)
    invariant every bound: Bound {
      if not options.reopens and bound.applies(graph, guesses, false) {
        expanded_on_budget(bound, frontier.visits, graph, start)
      }
    }

    spec visits = frontier.visits
    edit visit = frontier.visits[node]
    if cost > visit.cost { continue }  // A cheaper way was queued since.
    prove is_next(node, visits, graph, guesses, options.reopens)
    prove every bound: Bound {
      if bound.applies(graph, guesses, options.reopens)
          and bound.ways[start] is not none
          and (graph.is_goal[node]
            or (not options.reopens and is_on_way(node, start, graph, bound.ways))) {
        is_on_budget(bound, node, cost, start)
      }
    } by {
      next_is_on_budget(bound, node, start, start, visits, graph, guesses, options.reopens)
    }

    if graph.is_goal[node] {
      exits = exits_to(node, frontier.visits, proof_only(graph), proof_only(start))
      return Run { ending: :found(exits), expanded, reopened }
    }

    if node >= graph.exits.size {
      return Run { ending: :left_explored_states, expanded, reopened }
    }

    if visit.was_expanded {
      if reopened == options.max_reopenings { return Run { ending: :gave_up, expanded, reopened } }
      reopened += 1
    }

    visit.was_expanded = true
    expanded += 1
    frontier.expand(node, cost, graph, guesses, options.reopens)
  }

  Run { ending: :no_route, expanded, reopened }
}

// Offers a way to each node that this one leads to. `cost` is that of the way to this one.
fn Frontier.expand(
  edit self,
  node: Size,
  cost: Cost,
  graph: Graph,
  guesses: [Cost],
  reopens: Bool,
) {
  proved require node < graph.exits.size, node < graph.is_goal.size, not graph.is_goal[node]
  proved require @visits.get(node)?.cost == cost
  proved require @is_ordered(guesses), @tracks_all_but(node, graph, reopens)
  claim @is_ordered(guesses) and @tracks_all_but(none, graph, reopens)
  claim improves(@visits, old @visits, reopens)
  claim every start: Size {
    if are_linked(old @visits, graph, start) { are_linked(@visits, graph, start) }
  }

  for exit, edge in graph.exits[node] {
    invariant @visits.get(node)?.cost == cost
    invariant @is_ordered(guesses)
    invariant @tracks_all_but(node, graph, reopens)
    invariant improves(@visits, old @visits, reopens)
    invariant every start: Size {
      if are_linked(old @visits, graph, start) { are_linked(@visits, graph, start) }
    }

    invariant every tried in graph.exits[node][..exit] {
      was_offered(tried.to, cost + tried.cost, @visits, reopens)
    }

    offer = Visit { cost: cost + edge.cost, last_step: Step { from: node, exit } }
    if accept(edit @visits, edge.to, offer, reopens) { @enqueue(edge.to, offer.cost, guesses) }
  }
}

fn Frontier.enqueue(edit self, node: Size, cost: Cost, guesses: [Cost]) {
  proved require @is_ordered(guesses), @visits.get(node)?.cost == cost
  claim @is_ordered(guesses) and @is_waiting(node) and identical(@visits, old @visits)
  claim every other: Size {
    if (old self).is_waiting(other) { @is_waiting(other) }
  }

  priority = u64(cost) + u64(guesses[node])
  @queue.push(Queued { priority, cost, arrival: @arrivals, node }, goes_first)
  @arrivals += 1
}

// A tie goes to the node that has come further, and then to the one that was queued first.
fn goes_first(a: Queued, b: Queued) -> Bool {
  (a.priority, b.cost, a.arrival) < (b.priority, a.cost, b.arrival)
}

// Records a new way to a node if the search should take it, and returns whether it did.
fn accept(edit visits: Map<Size, Visit>, node: Size, offer: Visit, reopens: Bool) -> Bool {
  if edit visits.get(node) is some(known) {
    if known.cost <= offer.cost or (known.was_expanded and not reopens) { return false }
    known = Visit { ..offer, was_expanded: known.was_expanded }
  } else {
    visits[node] = offer
  }

  true
}

fn exits_to(
  goal: Size,
  visits: Map<Size, Visit>,
  graph: ProofOnly<Graph>,
  start: ProofOnly<Size>,
) -> List<Size> {
  proved require are_linked(visits, graph, start), visits.has(goal)
  claim graph.cost_along(start, result) is some(cost) and cost <= visits[goal].cost

  var exits = List<Size>(), node = goal
  while visits[node].last_step is some(step) {
    invariant visits.has(node)
    invariant graph.cost_along(node, exits.reversed()) is some(rest)
      and visits[node].cost + rest <= visits[goal].cost

    exits.push(step.exit)
    node = step.from
  }

  exits.reverse()
  exits
}
