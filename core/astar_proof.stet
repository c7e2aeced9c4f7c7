// Why a search keeps its promise. This file is only here for its proofs.
//
// Follow a cheapest way from the start. Each node on it that was reached, up to the first that's
// still queued, was reached on budget. Whatever leaves the queue has no higher priority than that
// node, and the conditions for a promise turn that into a bound on its cost.
part of astar

// The start costs nothing, and every other visit costs no less than its last step accounts for.
spec fn are_linked(visits: Map<Size, Visit>, graph: Graph, start: Size) -> Bool {
  visits.get(start)?.cost == 0 and every node: Size {
    if visits.get(node) is some(visit) {
      if visit.last_step is some(step) {
        graph.edge(step.from, step.exit) is some(edge)
          and edge.to == node
          and visits.get(step.from) is some(before)
          and before.cost + edge.cost <= visit.cost
      } else {
        node == start
      }
    }
  }
}

// The queue is in order, and each entry has the right priority for a way that was offered.
spec fn Frontier.is_ordered(self, guesses: [Cost]) -> Bool {
  is_heap(@queue.items(), goes_first) and every item in @queue.items() {
    item.node < guesses.size
      and item.priority == item.cost + guesses[item.node]
      and @visits.get(item.node) is some(visit)
      and visit.cost <= item.cost
  }
}

// Whether the node is queued at its latest cost.
spec fn Frontier.is_waiting(self, node: Size) -> Bool {
  @visits.get(node) is some(visit)
    and any item in @queue.items() { item.node == node and item.cost == visit.cost }
}

// Whether the node's exits have been tried at its latest cost.
spec fn is_closed(node: Size, visits: Map<Size, Visit>, graph: Graph, reopens: Bool) -> Bool {
  node < graph.exits.size
    and node < graph.is_goal.size
    and not graph.is_goal[node]
    and visits.get(node) is some(visit)
    and every edge in graph.exits[node] {
      was_offered(edge.to, visit.cost + edge.cost, visits, reopens)
    }
}

// Whether a way of this cost would be turned down.
spec fn was_offered(node: Size, cost: Int, visits: Map<Size, Visit>, reopens: Bool) -> Bool {
  visits.get(node) is some(known) and (known.cost <= cost or (known.was_expanded and not reopens))
}

// No visit is forgotten, apart from the one that's in hand.
spec fn Frontier.tracks_all_but(self, in_hand: Size?, graph: Graph, reopens: Bool) -> Bool {
  every node: Size {
    if @visits.has(node) and in_hand != node {
      @is_waiting(node) or is_closed(node, @visits, graph, reopens)
    }
  }
}

// Visits are only added or made cheaper, and none is expanded. Without reopening, those that were
// are left alone.
spec fn improves(later: Map<Size, Visit>, earlier: Map<Size, Visit>, reopens: Bool) -> Bool {
  every node: Size {
    if earlier.get(node) is some(was) {
      later.get(node) is some(now)
        and now.cost <= was.cost
        and now.was_expanded == was.was_expanded
        and if was.was_expanded and not reopens { now.cost == was.cost }
    } else {
      later.get(node)?.was_expanded != true
    }
  }
}

// Whether the cheapest way from one node passes through the other.
spec fn is_on_way(node: Size, from: Size, graph: Graph, ways: [Way?]) -> Bool {
  require are_cheapest(graph, ways), from < ways.size
  decreases ways[from]?.steps else 0

  way = ways[from] else return false
  node == from or (way.steps > 0 and is_on_way(node, graph.exits[from][way.exit].to, graph, ways))
}

// Whether reaching the node at this cost leaves enough to finish within the bound, even if the rest
// of the way costs as much as the bound allows for it.
spec fn is_on_budget(bound: Bound, node: Size, cost: Int, start: Size) -> Bool {
  bound.ways.get(start) is some(some(whole))
    and bound.ways.get(node) is some(some(rest))
    and cost * bound.ratio.denominator + rest.cost * bound.ratio.numerator
      <= whole.cost * bound.ratio.numerator
}

// Without reopening, a node's cost is final once it's expanded, so it has to be on budget by then.
spec fn expanded_on_budget(
  bound: Bound,
  visits: Map<Size, Visit>,
  graph: Graph,
  start: Size,
) -> Bool {
  require are_cheapest(graph, bound.ways), start < bound.ways.size

  every node: Size {
    if visits.get(node) is some(visit)
        and visit.was_expanded
        and is_on_way(node, start, graph, bound.ways) {
      is_on_budget(bound, node, visit.cost, start)
    }
  }
}

// Whether no visit that's still open has a lower priority than this node's.
spec fn is_next(
  node: Size,
  visits: Map<Size, Visit>,
  graph: Graph,
  guesses: [Cost],
  reopens: Bool,
) -> Bool {
  node < guesses.size and visits.get(node) is some(next) and every other in 0..guesses.size {
    if visits.get(other) is some(visit) and not is_closed(other, visits, graph, reopens) {
      next.cost + guesses[node] <= visit.cost + guesses[other]
    }
  }
}

// The next node is on budget if it's a goal or, without reopening, if it's on the cheapest way.
// This goes along that way from `from`, until it meets a node that's open.
proof fn next_is_on_budget(
  bound: Bound,
  node: Size,
  from: Size,
  start: Size,
  visits: Map<Size, Visit>,
  graph: Graph,
  guesses: [Cost],
  reopens: Bool,
) {
  require bound.applies(graph, guesses, reopens), start < guesses.size, from < guesses.size
  require is_next(node, visits, graph, guesses, reopens)
  require reopens or expanded_on_budget(bound, visits, graph, start)
  require is_on_way(from, start, graph, bound.ways)
  require visits.get(from) is some(visit) and is_on_budget(bound, from, visit.cost, start)
  require graph.is_goal[node] or (not reopens and is_on_way(node, from, graph, bound.ways))
  claim is_on_budget(bound, node, visits[node].cost, start)
  decreases bound.ways[from]?.steps else 0

  if node != from and bound.ways[from] is some(way) {
    if is_closed(from, visits, graph, reopens) {
      spec edge = graph.exits[from][way.exit]
      way_goes_on(from, start, graph, bound.ways)

      // The next node on the way either took this offer, or was on budget when it was expanded.
      prove is_on_budget(bound, edge.to, visits[edge.to].cost, start)
      next_is_on_budget(bound, node, edge.to, start, visits, graph, guesses, reopens)
    } else if graph.is_goal[node] {
      guess_is_bounded(bound, from, graph, guesses, reopens)
    } else {
      fall_is_bounded(bound, node, from, graph, guesses)
    }
  }
}

proof fn way_goes_on(node: Size, from: Size, graph: Graph, ways: [Way?]) {
  require are_cheapest(graph, ways),
    from < ways.size,
    node < ways.size,
    is_on_way(node, from, graph, ways)
  claim if ways[node] is some(way) and way.steps > 0 {
    is_on_way(graph.exits[node][way.exit].to, from, graph, ways)
  }

  decreases ways[from]?.steps else 0

  if node != from and ways[from] is some(way) {
    way_goes_on(node, graph.exits[from][way.exit].to, graph, ways)
  }
}

proof fn guess_is_bounded(bound: Bound, node: Size, graph: Graph, guesses: [Cost], reopens: Bool) {
  require bound.applies(graph, guesses, reopens), node < guesses.size
  claim if bound.ways[node] is some(way) {
    guesses[node] * bound.ratio.denominator <= way.cost * bound.ratio.numerator
  }

  decreases bound.ways[node]?.steps else 0

  if not reopens and bound.ways[node] is some(way) and way.steps > 0 {
    guess_is_bounded(bound, graph.exits[node][way.exit].to, graph, guesses, reopens)
  }
}

proof fn fall_is_bounded(bound: Bound, node: Size, from: Size, graph: Graph, guesses: [Cost]) {
  require bound.applies(graph, guesses, false), from < guesses.size, node < guesses.size
  require is_on_way(node, from, graph, bound.ways)
  claim bound.ways[from] is some(whole)
    and bound.ways[node] is some(rest)
    and (guesses[from] - guesses[node]) * bound.ratio.denominator
      <= (whole.cost - rest.cost) * bound.ratio.numerator
  decreases bound.ways[from]?.steps else 0

  if node != from and bound.ways[from] is some(way) {
    fall_is_bounded(bound, node, graph.exits[from][way.exit].to, graph, guesses)
  }
}
