// The plain model of exploring and searching. Like the rest of the model, it's slow, and shares no
// code with the package.
import auditor { Effort, Options, Outcome, Route }
import ../helpers/maps { Road }
import ./worlds { World, true_costs }

// The towns that are found and those that are explored, in breadth-first order.
pub fn explore(world: World, limit: Int) -> (List<Int>, List<Int>) {
  var towns = List<Int>(), explored = List<Int>()
  for start in world.starts { towns.push_unique(start) }
  for i in 0..limit {
    if towns.count(town => not world.starts.has(town)) > 4 * limit { break }
    town = towns.get(i) else break
    explored.push(town)
    for (from, to, _) in world.roads {
      if from == town { towns.push_unique(to) }
    }
  }

  (towns, explored)
}

// What the model makes of the part of a world that a limit leaves in sight.
pub data View { towns: List<Int>, explored: List<Int>, roads: List<Road>, costs: List<Int?> }

pub fn view_of(world: World, limit: Int) -> View {
  (towns, explored) = explore(world, limit)
  roads = explored.flat_map(town => world.roads.filter(road => road.0 == town))
  View { towns, explored, roads, costs: true_costs(world, roads) }
}

pub fn sees_a_goal(world: World, view: View) -> Bool {
  view.towns.any(town => world.goals.has(town))
}

pub fn is_settled(world: World, view: View) -> Bool {
  view.towns == view.explored and sees_a_goal(world, view)
}

pub fn is_real(world: World, route: Route<Int>, start: Int) -> Bool {
  var town = start
  for move in route.moves {
    if not world.roads.has((town, move.to, move.cost)) { return false }
    town = move.to
  }

  route.start == start
    and world.goals.has(town)
    and route.cost == route.moves.sum(move => move.cost)
}

data Open { town: Int, cost: Int }

// A* on the whole world. Returns the cost of its route, and the towns that it expanded.
pub fn plain_search(world: World, guesses: [Int], start: Int, reopens: Bool) -> (Int?, List<Int>) {
  var open: List<Open> = [Open { town: start, cost: 0 }], expanded = List<Int>()
  var best = Map.of_pairs([(start, 0)])
  while open.find_min_by(each => (each.cost + guesses[each.town], -each.cost)) is some(position) {
    here = open.remove(position)
    if world.goals.has(here.town) { return (here.cost, expanded) }
    expanded.push(here.town)
    for (from, to, cost) in world.roads {
      if from != here.town or (expanded.has(to) and not reopens) { continue }
      if best.get(to) is some(known) and known <= here.cost + cost { continue }
      best[to] = here.cost + cost
      open.retain(each => each.town != to)
      open.push(Open { town: to, cost: here.cost + cost })
    }
  }

  (none, expanded)
}

// What the limits leave of a plain search. `stop` says why it didn't finish, if it didn't.
pub data Attempt { cost: Int?, expanded: List<Int>, stop: Outcome<Int>? }

pub fn attempt(world: World, view: View, guesses: [Int], start: Int, options: Options) -> Attempt {
  (cost, expanded) = plain_search(world, guesses, start, options.reopens)
  for i, town in expanded {
    if not view.explored.has(town) {
      return Attempt { cost: none, expanded: expanded[..i], stop: :left_explored_states }
    }

    if repeats(expanded[..i + 1]) > options.max_reopenings {
      return Attempt { cost: none, expanded: expanded[..i], stop: :gave_up }
    }
  }

  Attempt { cost, expanded, stop: none }
}

pub fn repeats(towns: [Int]) -> Int { towns.size - Set.of(towns).size }

// The effort of searching with the world's guesses, against searching with the rival's.
pub fn plain_effort(world: World, view: View, rival: [Int], options: Options) -> Effort {
  finished = world.starts
    .map(
      start => [world.guesses, rival].map(guesses => attempt(world, view, guesses, start, options))
    )
    .filter(pair => pair.all(each => each.stop is none))

  Effort {
    expanded: finished.sum(pair => pair[0].expanded.size),
    rival_expanded: finished.sum(pair => pair[1].expanded.size),
    starts_compared: finished.size,
    starts_left_out: world.starts.size - finished.size,
  }
}

// A search that returned a route.
pub data Trip { start: Int, returned: Int, cheapest: Int }

pub fn trips_of(world: World, view: View, options: Options) -> List<Trip> {
  world.starts.filter_map(start => {
    returned = try attempt(world, view, world.guesses, start, options).cost
    Trip { start, returned, cheapest: try view.costs[start] }
  })
}
