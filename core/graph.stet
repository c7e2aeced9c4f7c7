// An explored instance with its states replaced by numbers, which are called nodes.

pub type Cost = Int where it >= 0

pub data Edge { to: Size, cost: Cost }

// Nodes are numbered in the order that they were found, and explored in that order too. So only the
// first `exits.size` of them have been explored, and nothing is known about where the rest lead.
pub data Graph { starts: List<Size>, exits: List<List<Edge>>, is_goal: List<Bool> }

pub fn Graph.node_count(self) -> Size { @is_goal.size }

pub fn Graph.is_complete(self) -> Bool { @exits.size == @is_goal.size }

pub fn Graph.has_goal(self) -> Bool { @is_goal.has(true) }

// Only a `settled` instance, which was explored completely and has a goal, has true costs to hold a
// guess against. On any other, nothing is certified, called safe, promised or recommended.
pub type Coverage = cut_short | no_goal | settled

pub fn Graph.coverage(self) -> Coverage {
  if not @is_complete() { :cut_short } else if @has_goal() { :settled } else { :no_goal }
}

// Whether every route that repeats no node is sure to have a cost that fits in an Int. Such a route
// leaves each node at most once, so it can't cost more than all the dearest exits together.
pub fn Graph.costs_fit(self) -> Bool {
  var total = 0
  for edges in @exits {
    dearest = edges.max_by(edge => edge.cost) else continue
    total = total.checked_add(dearest.cost) else return false
  }

  true
}

pub spec fn Graph.is_well_formed(self) -> Bool {
  @exits.size <= @is_goal.size
    and (every start in @starts { start < @is_goal.size })
    and every edges in @exits {
      every edge in edges { edge.to < @is_goal.size }
    }
}

pub spec fn Graph.edge(self, node: Size, exit: Size) -> Edge? { @exits.get(node)?.get(exit) }

// What it costs to take these exits in turn from a node, or none if one of them isn't there.
pub spec fn Graph.cost_along(self, node: Size, exits: [Size]) -> Int? {
  decreases exits.size

  exit = exits.first() else return 0
  edge = try @edge(node, exit)
  edge.cost + try @cost_along(edge.to, exits[1..])
}
