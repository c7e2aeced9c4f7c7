// A* over an explored graph. It takes the same steps as it would on the instance itself, and stops
// if the next one would need moves that weren't explored.
import ./graph { Cost, Graph }
import ./instance { Options }

// A route is given as the number of the exit to take from each node in turn.
pub type Ending = found(exits: List<Size>) | no_route | left_explored_states | gave_up

// `expanded` counts each time that a node's exits were tried, including the `reopened` repeats.
pub data Run { ending: Ending, expanded: Size, reopened: Size }

// The cheapest way to a node so far. The start has no last step.
data Visit { cost: Cost, last_step: Step?, was_expanded: Bool = false }
data Step { from: Size, exit: Size }

// A cost and a guess may both be near the largest Int, and their sum fits in a u64.
data Queued { priority: u64, cost: Cost, arrival: Size, node: Size }

// With a Map, a short search takes a short time however large the graph is.
data Frontier { visits: Map<Size, Visit> = Map(), queue: Heap<Queued> = Heap(), arrivals: Size = 0 }

pub fn run(graph: Graph, guesses: [Cost], start: Size, options: Options) -> Run {
  require guesses.size == graph.node_count(), start < guesses.size

  var frontier = Frontier {}, expanded = 0, reopened = 0
  frontier.visits[start] = Visit { cost: 0, last_step: none }
  frontier.enqueue(start, 0, guesses)

  while frontier.queue.pop(goes_first) is some(Queued { cost, node, .. }) {
    edit visit = frontier.visits[node]
    if cost > visit.cost { continue }  // A cheaper way was queued since.
    if graph.is_goal[node] {
      return Run { ending: :found(exits_to(node, frontier.visits)), expanded, reopened }
    }

    if node >= graph.exits.size {
      return Run { ending: :left_explored_states, expanded, reopened }
    }

    if visit.was_expanded {
      if reopened == options.max_reopenings { return Run { ending: :gave_up, expanded, reopened } }
      reopened += 1
    }

    visit.was_expanded = true
    expanded += 1
    frontier.expand(node, cost, graph, guesses, options.reopens)
  }

  Run { ending: :no_route, expanded, reopened }
}

// Offers a way to each node that this one leads to. `cost` is that of the way to this one.
fn Frontier.expand(
  edit self,
  node: Size,
  cost: Cost,
  graph: Graph,
  guesses: [Cost],
  reopens: Bool,
) {
  for exit, edge in graph.exits[node] {
    offer = Visit { cost: cost + edge.cost, last_step: Step { from: node, exit } }
    if accept(edit @visits, edge.to, offer, reopens) { @enqueue(edge.to, offer.cost, guesses) }
  }
}

fn Frontier.enqueue(edit self, node: Size, cost: Cost, guesses: [Cost]) {
  priority = u64(cost) + u64(guesses[node])
  @queue.push(Queued { priority, cost, arrival: @arrivals, node }, goes_first)
  @arrivals += 1
}

// A tie goes to the node that has come further, and then to the one that was queued first.
fn goes_first(a: Queued, b: Queued) -> Bool {
  (a.priority, b.cost, a.arrival) < (b.priority, a.cost, b.arrival)
}

// Records a new way to a node if the search should take it, and returns whether it did.
fn accept(edit visits: Map<Size, Visit>, node: Size, offer: Visit, reopens: Bool) -> Bool {
  if edit visits.get(node) is some(known) {
    if known.cost <= offer.cost or (known.was_expanded and not reopens) { return false }
    known = Visit { ..offer, was_expanded: known.was_expanded }
  } else {
    visits[node] = offer
  }

  true
}

fn exits_to(goal: Size, visits: Map<Size, Visit>) -> List<Size> {
  var exits = List<Size>(), node = goal
  while visits[node].last_step is some(step) {
    exits.push(step.exit)
    node = step.from
  }

  exits.reverse()
  exits
}
