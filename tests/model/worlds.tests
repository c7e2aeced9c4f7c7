// Draws random road maps and estimates for them, and gives the options to audit them with.
import auditor { Options, Ratio, Report, audit, from_edges }
import random
import ../helpers/maps { Road, listed }

pub data World { town_count: Size, roads: List<Road>, starts: List<Int>, goals: List<Int> }

// A supplied estimate, the combination or a weighted version, as its name tells a user to compute
// it. Only a version has a factor other than 1.
pub data Row {
  name: Text,
  unscaled: List<Int>,
  factor: Ratio = Ratio { numerator: 1, denominator: 1 },
}

// There's a guess for each town.
pub fn Row.guesses(self) -> List<Int> { @unscaled.map(guess => scaled_guess(guess, @factor)) }

pub fn scaled_guess(guess: Int, factor: Ratio) -> Int {
  guess * factor.numerator / factor.denominator
}

// What a user would supply to one audit.
pub data Sample { world: World, estimates: List<Row> }

pub fn Sample.report(self, options: Options) -> Report<Int> {
  instance = from_edges(@world.starts, @world.goals, @world.roads)
  audit(instance, @estimates.map(row => listed(row.name, row.guesses())), options)
}

pub fn small_sample(seed: u64) -> Sample { with_one_estimate(seed, small_world) }

pub fn wide_sample(seed: u64) -> Sample { with_one_estimate(seed, wide_world) }

fn with_one_estimate(seed: u64, draw_world: fn(edit random.Rng) -> World) -> Sample {
  var rng = random.new(seed)
  world = draw_world(edit rng)
  Sample { world, estimates: [Row { name: "h", unscaled: random_guesses(world, edit rng) }] }
}

const plain_names: List<Text> = ["h0", "h1", "h2", "h3", "h4"]

// A small or a long world, with up to five estimates.
pub fn mixed_sample(seed: u64, names: [Text] = plain_names) -> Sample {
  var rng = random.new(seed)
  world = if rng.below(2) == 0 { small_sample(~seed).world } else { long_world(edit rng) }
  estimates = List.filled_by(rng.below(6), i => {
    is_patchy = rng.below(2) == 0
    unscaled = if is_patchy {
      patchy_guesses(world, edit rng)
    } else {
      random_guesses(world, edit rng)
    }

    Row { name: names[i], unscaled }
  })

  Sample { world, estimates }
}

// The costs are small, so that ties and free circles are common.
fn small_world(edit rng: random.Rng) -> World {
  town_count = 1 + rng.below(10)
  World {
    town_count,
    roads: List.filled_by(
      rng.below(3 * town_count + 1),
      _ => (rng.below(town_count), rng.below(town_count), rng.below(6)),
    ),
    starts: List.filled_by(1 + rng.below(3), _ => rng.below(town_count)),
    goals: List.filled_by(rng.below(3), _ => rng.below(town_count)),
  }
}

// Roads join only nearby towns, and the goal is at the far end. So routes are long, and they often
// part and meet again.
fn long_world(edit rng: random.Rng) -> World {
  town_count = 1 + rng.below(30)
  var roads = List<Road>()
  for from in 0..town_count {
    for _ in 0..1 + rng.below(4) {
      roads.push((from, (from - 1 + rng.below(5)).clamp(0, town_count - 1), rng.below(6)))
    }
  }

  starts = List.filled_by(1 + rng.below(3), _ => rng.below(town_count))
  World { town_count, roads, starts, goals: [town_count - 1] }
}

// Each town has up to twenty roads, so a small max_states often finds over four times as many
// towns. Starts are often listed twice.
fn wide_world(edit rng: random.Rng) -> World {
  town_count = 1 + rng.below(40)
  var roads = List<Road>()
  for from in 0..town_count {
    for _ in 0..rng.below(21) { roads.push((from, rng.below(town_count), rng.below(6))) }
  }

  starts = List.filled_by(1 + rng.below(5), _ => rng.below(min(town_count, 4)))
  World { town_count, roads, starts, goals: [town_count - 1] }
}

// The guesses are scattered below the true costs, and half the time noise is added to them, so that
// every verdict comes up often.
pub fn random_guesses(world: World, edit rng: random.Rng) -> List<Int> {
  noise = rng.below(2) * 6
  true_costs(world, world.roads).map(cost => rng.below((cost else 20) + 1 + noise))
}

// Each guess is exact or 0. That's sound, and is the likeliest to make a search reopen a town.
pub fn patchy_guesses(world: World, edit rng: random.Rng) -> List<Int> {
  true_costs(world, world.roads).map(cost => if rng.below(3) == 0 { cost else 20 } else { 0 })
}

// Tries every road until nothing can improve.
pub fn true_costs(world: World, roads: [Road]) -> List<Int?> {
  var costs: List<Int?> =
    List.filled_by(world.town_count, town => if world.goals.has(town) { some(0) } else { none })
  for _ in 0..world.town_count {
    for (from, to, cost) in roads {
      rest = costs[to] else continue
      costs[from] = min(costs[from] else cost + rest, cost + rest)
    }
  }

  costs
}

// Small tolerances are the likeliest to be lost in rounding.
pub fn tolerant_options(seed: Size) -> Options {
  Options {
    max_states: 12 + seed % 29,
    reopens: seed % 2 == 0,
    max_reopenings: seed % 3,
    tolerance: [0, 1, 10, 20, 50, 100, 250][seed % 7],
  }
}

// The fewer the places, the likelier that rounding up would break the limit.
pub fn decimal_options(seed: Size) -> Options {
  Options { ..tolerant_options(seed), weight_places: [0, 0, 1, 2, 9][seed % 5] }
}
