// Why a search keeps its promise. This file is only here for its proofs.
//
// Follow a cheapest way from the start. Each node on it that was reached, up to the first that's
// still queued, was reached on budget. Whatever leaves the queue has no higher priority than that
// node, and the conditions for a promise turn that into a bound on its cost.
part of astar

// The start costs nothing, and every other visit costs no less than its last step accounts for.
spec fn are_linked(visits: Map<Size, Visit>, graph: Graph, start: Size) -> Bool {
  visits.get(start)?.cost == 0 and every node: Size {
    if visits.get(node) is some(visit) {
      if visit.last_step is some(step) {
        graph.edge(step.from, step.exit) is some(edge)
          and edge.to == node
          and visits.get(step.from) is some(before)
          and before.cost + edge.cost <= visit.cost
      } else {
        node == start
      }
    }
  }
}

// The queue is in order, and each entry has the right priority for a way that was offered.
spec fn Frontier.is_ordered(self, guesses: [Cost]) -> Bool {
  is_heap(@queue.items(), goes_first) and every item in @queue.items() {
    item.node < guesses.size
      and item.priority == item.cost + guesses[item.node]
      and @visits.get(item.node) is some(visit)
      and visit.cost <= item.cost
  }
}

// Whether the node is queued at its latest cost.
spec fn Frontier.is_waiting(self, node: Size) -> Bool {
  @visits.get(node) is some(visit)
    and any item in @queue.items() { item.node == node and item.cost == visit.cost }
}

// Whether the node's exits have been tried at its latest cost.
spec fn is_closed(node: Size, visits: Map<Size, Visit>, graph: Graph, reopens: Bool) -> Bool {
  node < graph.exits.size
    and node < graph.is_goal.size
    and not graph.is_goal[node]
    and visits.get(node) is some(visit)
    and every edge in graph.exits[node] {
      was_offered(edge.to, visit.cost + edge.cost, visits, reopens)
    }
}

// Whether a way of this cost would be turned down.
spec fn was_offered(node: Size, cost: Int, visits: Map<Size, Visit>, reopens: Bool) -> Bool {
  visits.get(node) is some(known) and (known.cost <= cost or (known.was_expanded and not reopens))
}

// No visit is forgotten, apart from the one that's in hand.
spec fn Frontier.tracks_all_but(self, in_hand: Size?, graph: Graph, reopens: Bool) -> Bool {
  every node: Size {
    if @visits.has(node) and in_hand != node {
      @is_waiting(node) or is_closed(node, @visits, graph, reopens)
    }
  }
}

// Visits are only added or made cheaper, and none is expanded. Without reopening, those that were
// are left alone.
spec fn improves(later: Map<Size, Visit>, earlier: Map<Size, Visit>, reopens: Bool) -> Bool {
  every node: Size {
    if earlier.get(node) is some(was) {
      later.get(node) is some(now)
        and now.cost <= was.cost
        and now.was_expanded == was.was_expanded
        and if was.was_expanded and not reopens { now.cost == was.cost }
    } else {
      later.get(node)?.was_expanded != true
    }
  }
}
