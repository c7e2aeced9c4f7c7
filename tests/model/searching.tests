// The plain model of exploring and searching. Like the rest of the model, it's slow, and shares no
// code with the package.
import auditor { Effort, Options, Outcome, Route }
import ../helpers/maps { Road }
import ./worlds { World, true_costs }

// The part of a world that an audit with these options sees.
pub data View {
  world: World,
  options: Options,

  // The towns that are found and those that are explored, in breadth-first order.
  towns: List<Int>,
  explored: List<Int>,

  // The explored roads, and each town's cheapest cost along them.
  roads: List<Road>,
  costs: List<Int?>,
}

pub fn view_of(world: World, options: Options) -> View {
  var towns = List<Int>(), explored = List<Int>()
  for start in world.starts { towns.push_unique(start) }
  for i in 0..options.max_states {
    if towns.count(town => not world.starts.has(town)) > 4 * options.max_states { break }
    town = towns.get(i) else break
    explored.push(town)
    for (from, to, _) in world.roads {
      if from == town { towns.push_unique(to) }
    }
  }

  roads = explored.flat_map(town => world.roads.filter(road => road.0 == town))
  View { world, options, towns, explored, roads, costs: true_costs(world, roads) }
}

pub fn View.is_complete(self) -> Bool { @towns == @explored }

pub fn View.is_settled(self) -> Bool {
  @is_complete() and @towns.any(town => @world.goals.has(town))
}

pub fn View.no_estimate(self) -> List<Int> { List.filled(@world.town_count, 0) }

pub fn is_real(world: World, route: Route<Int>, start: Int) -> Bool {
  var town = start
  for move in route.moves {
    if not world.roads.has((town, move.to, move.cost)) { return false }
    town = move.to
  }

  route.start == start
    and world.goals.has(town)
    and route.cost == route.moves.sum(move => move.cost)
}

data Open { town: Int, cost: Int }

// A* on the whole world. Returns the cost of its route, and the towns that it expanded.
pub fn plain_search(world: World, guesses: [Int], start: Int, reopens: Bool) -> (Int?, List<Int>) {
  var open: List<Open> = [Open { town: start, cost: 0 }], expanded = List<Int>()
  var best = Map.of_pairs([(start, 0)])
  while open.find_min_by(each => (each.cost + guesses[each.town], -each.cost)) is some(position) {
    here = open.remove(position)
    if world.goals.has(here.town) { return (here.cost, expanded) }
    expanded.push(here.town)
    for (from, to, cost) in world.roads {
      if from != here.town or (expanded.has(to) and not reopens) { continue }
      if best.get(to) is some(known) and known <= here.cost + cost { continue }
      best[to] = here.cost + cost
      open.retain(each => each.town != to)
      open.push(Open { town: to, cost: here.cost + cost })
    }
  }

  (none, expanded)
}

// What the limits leave of a plain search. `stop` says why it didn't finish, if it didn't.
pub data Attempt { cost: Int?, expanded: List<Int>, stop: Outcome<Int>? }

pub fn attempt(view: View, guesses: [Int], start: Int) -> Attempt {
  (cost, expanded) = plain_search(view.world, guesses, start, view.options.reopens)
  for i, town in expanded {
    if not view.explored.has(town) {
      return Attempt { cost: none, expanded: expanded[..i], stop: :left_explored_states }
    }

    if repeats(expanded[..i + 1]) > view.options.max_reopenings {
      return Attempt { cost: none, expanded: expanded[..i], stop: :gave_up }
    }
  }

  Attempt { cost, expanded, stop: none }
}

pub fn repeats(towns: [Int]) -> Int { towns.size - Set.of(towns).size }

// The effort of searching from these starts with some guesses, against searching with the others.
pub fn plain_effort(view: View, guesses: [Int], others: [Int], starts: [Int]) -> Effort {
  finished = starts
    .map(start => [guesses, others].map(used => attempt(view, used, start)))
    .filter(pair => pair.all(each => each.stop is none))

  Effort {
    expanded: finished.sum(pair => pair[0].expanded.size),
    rival_expanded: finished.sum(pair => pair[1].expanded.size),
    starts_compared: finished.size,
    starts_left_out: starts.size - finished.size,
  }
}

// A search that returned a route.
pub data Trip { start: Int, returned: Int, cheapest: Int }

pub fn trips_of(view: View, guesses: [Int]) -> List<Trip> {
  view.world.starts.filter_map(start => {
    returned = try attempt(view, guesses, start).cost
    Trip { start, returned, cheapest: try view.costs[start] }
  })
}
