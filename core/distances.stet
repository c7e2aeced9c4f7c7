// True remaining costs, found by Dijkstra's algorithm running backward from the goals.
import ./graph { Cost, Graph }

// The cheapest way from a node to a goal. It takes `steps` edges, and the first is the node's exit
// number `exit`. A goal has no steps. Counting them shows that a way can't circle on free edges.
pub data Way { cost: Cost, steps: Size, exit: Size }

// An edge, as seen from the node that it leads to.
data Entrance { from: Size, exit: Size, cost: Cost }

data Queued { cost: Cost, node: Size }

// Returns each node's cheapest way along explored edges, or none if those lead to no goal.
pub fn cheapest_ways(graph: Graph) -> List<Way?> {
  proved require graph.is_well_formed()
  claim are_cheapest(graph, result)

  ways = search_backward(graph)
  if not check_ways(graph, ways) { panic("the backward search left a wrong distance") }
  ways
}

fn search_backward(graph: Graph) -> List<Way?> {
  var ways = List<Way?>.filled(graph.node_count(), none), queue = Heap<Queued>()
  for node, is_goal in graph.is_goal {
    if not is_goal { continue }
    ways[node] = Way { cost: 0, steps: 0, exit: 0 }
    queue.push(Queued { cost: 0, node }, is_cheaper)
  }

  entrances = entrances_of(graph)
  var is_final = List.filled(graph.node_count(), false)
  while queue.pop(is_cheaper) is some(Queued { node, .. }) {
    if is_final[node] { continue }
    is_final[node] = true
    onward = ways[node] else panic("a queued node has a way")
    for Entrance { from, exit, cost } in entrances[node] {
      // Skipping these keeps the sum to routes that repeat no node, whose costs are known to fit.
      if is_final[from] { continue }
      total = cost + onward.cost
      if ways[from] is some(known) and known.cost <= total { continue }
      ways[from] = Way { cost: total, steps: onward.steps + 1, exit }
      queue.push(Queued { cost: total, node: from }, is_cheaper)
    }
  }

  ways
}

fn is_cheaper(a: Queued, b: Queued) -> Bool { (a.cost, a.node) < (b.cost, b.node) }

fn entrances_of(graph: Graph) -> List<List<Entrance>> {
  var entrances = List.filled(graph.node_count(), List<Entrance>())
  for from, edges in graph.exits {
    for exit, edge in edges {
      entrances[edge.to].push(Entrance { from, exit, cost: edge.cost })
    }
  }

  entrances
}

// Every verdict rests on the distances, so they're checked. That takes one pass over the edges.
fn check_ways(graph: Graph, ways: [Way?]) -> Bool {
  proved require graph.is_well_formed()
  claim if result { are_cheapest(graph, ways) }

  if ways.size != graph.node_count() { return false }
  for node in 0..ways.size {
    if not check_real(graph, ways, node) or not check_best(graph, ways, node) { return false }
  }

  true
}

fn check_real(graph: Graph, ways: [Way?], node: Size) -> Bool {
  proved require graph.is_well_formed(), node < ways.size, ways.size == graph.is_goal.size
  claim result == is_real(graph, ways, node)

  way = ways[node] else return true
  if way.steps == 0 { return graph.is_goal[node] and way.cost == 0 }
  if node >= graph.exits.size or way.exit >= graph.exits[node].size { return false }
  edge = graph.exits[node][way.exit]
  onward = ways[edge.to] else return false
  way.steps - 1 == onward.steps and way.cost - onward.cost == edge.cost
}

fn check_best(graph: Graph, ways: [Way?], node: Size) -> Bool {
  proved require graph.is_well_formed(), node < ways.size, ways.size == graph.is_goal.size
  claim result == is_best(graph, ways, node)

  if graph.is_goal[node] and ways[node]?.cost != 0 { return false }
  node >= graph.exits.size or graph.exits[node].all(edge => {
    onward = ways[edge.to] else return true
    ways[node] is some(way) and way.cost - onward.cost <= edge.cost
  })
}

pub spec fn are_cheapest(graph: Graph, ways: [Way?]) -> Bool {
  graph.is_well_formed()
    and ways.size == graph.is_goal.size
    and every node in 0..ways.size { is_real(graph, ways, node) and is_best(graph, ways, node) }
}

// If the node has a way, that ends here at a goal, or is an edge followed by the next node's way.
pub spec fn is_real(graph: Graph, ways: [Way?], node: Int) -> Bool {
  way = ways[node] else return true
  if way.steps == 0 { return graph.is_goal[node] and way.cost == 0 }
  node < graph.exits.size
    and way.exit < graph.exits[node].size
    and ways[graph.exits[node][way.exit].to] is some(onward)
    and way.steps == onward.steps + 1
    and way.cost == graph.exits[node][way.exit].cost + onward.cost
}

// Neither stopping at the node nor taking any of its exits beats its way.
pub spec fn is_best(graph: Graph, ways: [Way?], node: Int) -> Bool {
  (if graph.is_goal[node] { ways[node] is some(way) and way.cost == 0 })
    and if node < graph.exits.size {
      every edge in graph.exits[node] {
        if ways[edge.to] is some(onward) {
          ways[node] is some(way) and way.cost <= edge.cost + onward.cost
        }
      }
    }
}

pub proof fn a_way_needs_a_goal(graph: Graph, ways: [Way?], node: Int) {
  require are_cheapest(graph, ways), 0 <= node < ways.size
  claim if ways[node] is not none { graph.has_goal() }
  decreases ways[node]?.steps else 0

  if ways[node] is some(way) and way.steps > 0 {
    a_way_needs_a_goal(graph, ways, graph.exits[node][way.exit].to)
  }
}
