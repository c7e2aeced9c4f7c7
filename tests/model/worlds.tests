// Random road maps, guesses for them, and the options to audit them with.
import auditor { Options }
import random
import ../helpers/maps { Road }

pub data World {
  town_count: Size,
  roads: List<Road>,
  starts: List<Int>,
  goals: List<Int>,
  guesses: List<Int>,
}

// The costs are small, so that ties and free circles are common.
pub fn random_world(seed: u64) -> World {
  var rng = random.new(seed)
  town_count = 1 + rng.below(10)
  var world = World {
    town_count,
    roads: List.filled_by(
      rng.below(3 * town_count + 1),
      _ => (rng.below(town_count), rng.below(town_count), rng.below(6)),
    ),
    starts: List.filled_by(1 + rng.below(3), _ => rng.below(town_count)),
    goals: List.filled_by(rng.below(3), _ => rng.below(town_count)),
    guesses: [],
  }

  world.guesses = random_guesses(world, edit rng)
  world
}

// Roads join only nearby towns, and the goal is at the far end. So routes are long, and they often
// part and meet again.
pub fn long_world(edit rng: random.Rng) -> World {
  town_count = 1 + rng.below(30)
  var roads = List<Road>()
  for from in 0..town_count {
    for _ in 0..1 + rng.below(4) {
      roads.push((from, (from - 1 + rng.below(5)).clamp(0, town_count - 1), rng.below(6)))
    }
  }

  starts = List.filled_by(1 + rng.below(3), _ => rng.below(town_count))
  World { town_count, roads, starts, goals: [town_count - 1], guesses: [] }
}

// Each town has up to twenty roads, so a small limit often finds over four times as many towns.
// Starts are often listed twice.
pub fn wide_world(seed: u64) -> World {
  var rng = random.new(seed)
  town_count = 1 + rng.below(40)
  var roads = List<Road>()
  for from in 0..town_count {
    for _ in 0..rng.below(21) { roads.push((from, rng.below(town_count), rng.below(6))) }
  }

  starts = List.filled_by(1 + rng.below(5), _ => rng.below(min(town_count, 4)))
  world = World { town_count, roads, starts, goals: [town_count - 1], guesses: [] }
  World { ..world, guesses: random_guesses(world, edit rng) }
}

// The guesses are scattered below the true costs, and half the time noise is added to them, so that
// every verdict comes up often.
pub fn random_guesses(world: World, edit rng: random.Rng) -> List<Int> {
  noise = rng.below(2) * 6
  true_costs(world, world.roads).map(cost => rng.below((cost else 20) + 1 + noise))
}

// Each guess is exact or 0. That's sound, and is the likeliest to make a search reopen a town.
pub fn patchy_guesses(world: World, edit rng: random.Rng) -> List<Int> {
  true_costs(world, world.roads).map(cost => if rng.below(3) == 0 { cost else 20 } else { 0 })
}

// Tries every road until nothing can improve.
pub fn true_costs(world: World, roads: [Road]) -> List<Int?> {
  var costs: List<Int?> =
    List.filled_by(world.town_count, town => if world.goals.has(town) { some(0) } else { none })
  for _ in 0..world.town_count {
    for (from, to, cost) in roads {
      rest = costs[to] else continue
      costs[from] = min(costs[from] else cost + rest, cost + rest)
    }
  }

  costs
}

// Small tolerances are the likeliest to be lost in rounding.
pub fn tolerant_options(seed: Size) -> Options {
  Options {
    max_states: 12 + seed % 29,
    reopens: seed % 2 == 0,
    max_reopenings: seed % 3,
    tolerance: [0, 1, 10, 20, 50, 100, 250][seed % 7],
  }
}

// The fewer the places, the likelier that rounding up would break the limit.
pub fn decimal_options(seed: Size) -> Options {
  Options { ..tolerant_options(seed), weight_places: [0, 0, 1, 2, 9][seed % 5] }
}
