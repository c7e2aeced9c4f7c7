// Compares whole audits of random road maps with a slow, plain model that shares none of their
// code.
import auditor {
  Combination, Effort, Findings, Options, Outcome, Places, Ratio, Report, Route, Weight, audit,
  from_edges,
}
import random
import ./helpers/maps { Road, listed }
import ./helpers/reports { is_within_limit, last_line }

data World {
  town_count: Size,
  roads: List<Road>,
  starts: List<Int>,
  goals: List<Int>,
  guesses: List<Int>,
}

// The costs are small, so that ties and free circles are common.
fn random_world(seed: u64) -> World {
  var rng = random.new(seed)
  town_count = 1 + rng.below(10)
  var world = World {
    town_count,
    roads: List.filled_by(
      rng.below(3 * town_count + 1),
      _ => (rng.below(town_count), rng.below(town_count), rng.below(6)),
    ),
    starts: List.filled_by(1 + rng.below(3), _ => rng.below(town_count)),
    goals: List.filled_by(rng.below(3), _ => rng.below(town_count)),
    guesses: [],
  }

  world.guesses = random_guesses(world, edit rng)
  world
}

// Roads join only nearby towns, and the goal is at the far end. So routes are long, and they often
// part and meet again.
fn long_world(edit rng: random.Rng) -> World {
  town_count = 1 + rng.below(30)
  var roads = List<Road>()
  for from in 0..town_count {
    for _ in 0..1 + rng.below(4) {
      roads.push((from, (from - 1 + rng.below(5)).clamp(0, town_count - 1), rng.below(6)))
    }
  }

  starts = List.filled_by(1 + rng.below(3), _ => rng.below(town_count))
  World { town_count, roads, starts, goals: [town_count - 1], guesses: [] }
}

// Each town has up to twenty roads, so a small limit often finds over four times as many towns.
// Starts are often listed twice.
fn wide_world(seed: u64) -> World {
  var rng = random.new(seed)
  town_count = 1 + rng.below(40)
  var roads = List<Road>()
  for from in 0..town_count {
    for _ in 0..rng.below(21) { roads.push((from, rng.below(town_count), rng.below(6))) }
  }

  starts = List.filled_by(1 + rng.below(5), _ => rng.below(min(town_count, 4)))
  world = World { town_count, roads, starts, goals: [town_count - 1], guesses: [] }
  World { ..world, guesses: random_guesses(world, edit rng) }
}

// The guesses are scattered below the true costs, and half the time noise is added to them, so that
// every verdict comes up often.
fn random_guesses(world: World, edit rng: random.Rng) -> List<Int> {
  noise = rng.below(2) * 6
  true_costs(world, world.roads).map(cost => rng.below((cost else 20) + 1 + noise))
}

// Each guess is exact or 0. That's sound, and is the likeliest to make a search reopen a town.
fn patchy_guesses(world: World, edit rng: random.Rng) -> List<Int> {
  true_costs(world, world.roads).map(cost => if rng.below(3) == 0 { cost else 20 } else { 0 })
}

// Tries every road until nothing can improve.
fn true_costs(world: World, roads: [Road]) -> List<Int?> {
  var costs: List<Int?> =
    List.filled_by(world.town_count, town => if world.goals.has(town) { some(0) } else { none })
  for _ in 0..world.town_count {
    for (from, to, cost) in roads {
      rest = costs[to] else continue
      costs[from] = min(costs[from] else cost + rest, cost + rest)
    }
  }

  costs
}

// The towns that are found and those that are explored, in breadth-first order.
fn explore(world: World, limit: Int) -> (List<Int>, List<Int>) {
  var towns = List<Int>(), explored = List<Int>()
  for start in world.starts { towns.push_unique(start) }
  for i in 0..limit {
    if towns.count(town => not world.starts.has(town)) > 4 * limit { break }
    town = towns.get(i) else break
    explored.push(town)
    for (from, to, _) in world.roads {
      if from == town { towns.push_unique(to) }
    }
  }

  (towns, explored)
}

data Open { town: Int, cost: Int }

// A* on the whole world. Returns the cost of its route, and the towns that it expanded.
fn plain_search(world: World, guesses: [Int], start: Int, reopens: Bool) -> (Int?, List<Int>) {
  var open: List<Open> = [Open { town: start, cost: 0 }], expanded = List<Int>()
  var best = Map.of_pairs([(start, 0)])
  while open.find_min_by(each => (each.cost + guesses[each.town], -each.cost)) is some(position) {
    here = open.remove(position)
    if world.goals.has(here.town) { return (here.cost, expanded) }
    expanded.push(here.town)
    for (from, to, cost) in world.roads {
      if from != here.town or (expanded.has(to) and not reopens) { continue }
      if best.get(to) is some(known) and known <= here.cost + cost { continue }
      best[to] = here.cost + cost
      open.retain(each => each.town != to)
      open.push(Open { town: to, cost: here.cost + cost })
    }
  }

  (none, expanded)
}

fn is_real(world: World, route: Route<Int>, start: Int) -> Bool {
  var town = start
  for move in route.moves {
    if not world.roads.has((town, move.to, move.cost)) { return false }
    town = move.to
  }

  route.start == start
    and world.goals.has(town)
    and route.cost == route.moves.sum(move => move.cost)
}

// What the model makes of the part of a world that a limit leaves in sight.
data View { towns: List<Int>, explored: List<Int>, roads: List<Road>, costs: List<Int?> }

fn view_of(world: World, limit: Int) -> View {
  (towns, explored) = explore(world, limit)
  roads = explored.flat_map(town => world.roads.filter(road => road.0 == town))
  View { towns, explored, roads, costs: true_costs(world, roads) }
}

fn sees_a_goal(world: World, view: View) -> Bool { view.towns.any(town => world.goals.has(town)) }

fn expect_flaws(world: World, view: View, found: Findings<Int>) {
  guesses = world.guesses
  too_high = view.towns.filter(town => view.costs[town] is some(cost) and guesses[town] > cost)
  expect found.overestimates.map(over => over.state) == too_high
  for over in found.overestimates {
    expect is_real(world, over.route(), over.state) and over.route().cost == view.costs[over.state]
    expect over.guess == guesses[over.state] and over.cost == over.route().cost
  }

  // The sort is stable, so a tie goes to the first.
  by_excess = too_high.sorted_by(town => view.costs[town].map(cost => cost - guesses[town]) else 0)
  expect found.worst_overestimate()?.state == by_excess.first()

  steep = view.roads.filter(((from, to, cost)) => guesses[from] > cost + guesses[to])
  expect found.inconsistencies.map(step => (step.from, step.move.to, step.move.cost)) == steep
  for step in found.inconsistencies {
    expect (step.guess_before, step.guess_after) == (guesses[step.from], guesses[step.move.to])
  }

  expect found.verdict.name
    == if not too_high.is_empty() {
      "overestimates"
    } else if view.towns != view.explored {
      "undecided"
    } else if not sees_a_goal(world, view) {
      "no_goal"
    } else if steep.is_empty() {
      "consistent"
    } else {
      "admissible"
    }
}

// These numbers are small enough for a float's quotient to be the same for equal fractions.
fn expect_scale(world: World, view: View, found: Findings<Int>) {
  lowest = view.towns
    .filter(town => world.guesses[town] > 0)
    .filter_map(town => view.costs[town].map(cost => F64(cost) / F64(world.guesses[town])))
    .min_by(ratio => ratio)

  expect (found.scale is :safe(_) | :unlimited)
    == (view.towns == view.explored and sees_a_goal(world, view))
  match found.scale {
    :safe(ratio) | :at_most(ratio) => {
      expect F64(ratio.numerator) / F64(ratio.denominator) == lowest
      expect ratio.numerator.gcd(ratio.denominator) == 1
    }
    :unlimited | :unknown => expect lowest is none
  }
}

// What the limits leave of a plain search. `stop` says why it didn't finish, if it didn't.
data Attempt { cost: Int?, expanded: List<Int>, stop: Outcome<Int>? }

fn attempt(world: World, view: View, guesses: [Int], start: Int, options: Options) -> Attempt {
  (cost, expanded) = plain_search(world, guesses, start, options.reopens)
  for i, town in expanded {
    if not view.explored.has(town) {
      return Attempt { cost: none, expanded: expanded[..i], stop: :left_explored_states }
    }

    if repeats(expanded[..i + 1]) > options.max_reopenings {
      return Attempt { cost: none, expanded: expanded[..i], stop: :gave_up }
    }
  }

  Attempt { cost, expanded, stop: none }
}

fn repeats(towns: [Int]) -> Int { towns.size - Set.of(towns).size }

// The effort of searching with the world's guesses, against searching with the rival's.
fn plain_effort(world: World, view: View, rival: [Int], options: Options) -> Effort {
  finished = world.starts
    .map(
      start => [world.guesses, rival].map(guesses => attempt(world, view, guesses, start, options))
    )
    .filter(pair => pair.all(each => each.stop is none))

  Effort {
    expanded: finished.sum(pair => pair[0].expanded.size),
    rival_expanded: finished.sum(pair => pair[1].expanded.size),
    starts_compared: finished.size,
    starts_left_out: world.starts.size - finished.size,
  }
}

fn expect_searches(world: World, view: View, found: Findings<Int>, options: Options) {
  expect found.searches.map(search => search.start) == world.starts
  for search in found.searches {
    Attempt { cost, expanded, stop } = attempt(world, view, world.guesses, search.start, options)
    expect search.expanded == expanded.size and search.reopened == repeats(expanded)
    expect search.is_finished() == (stop is none)
    match search.outcome {
      :found(total) => expect total == cost and total == view.costs[search.start]
      :detour(returned, cheaper) => {
        expect is_real(world, returned, search.start) and returned.cost == cost
        expect is_real(world, cheaper, search.start) and cheaper.cost == view.costs[search.start]
        expect cheaper.cost < returned.cost
      }
      :no_route => expect cost is none
      :left_explored_states | :gave_up => expect search.outcome == stop
    }
  }

  expect found.effort == plain_effort(world, view, List.filled(world.town_count, 0), options)
}

// A search that returned a route.
data Trip { start: Int, returned: Int, cheapest: Int }

fn trips_of(world: World, view: View, options: Options) -> List<Trip> {
  world.starts.filter_map(start => {
    returned = try attempt(world, view, world.guesses, start, options).cost
    Trip { start, returned, cheapest: try view.costs[start] }
  })
}

fn expect_lengths(world: World, view: View, found: Findings<Int>, options: Options) {
  trips = trips_of(world, view, options)
  (returned, cheapest) = (trips.sum(trip => trip.returned), trips.sum(trip => trip.cheapest))
  expect found.lengths.returned == returned and found.lengths.cheapest == cheapest
  expect (found.lengths.percent_longer() is none) == (cheapest == 0)
  if found.lengths.percent_longer() is some(percent) {
    expect (99 + percent) * cheapest < 100 * returned <= (100 + percent) * cheapest
  }

  // A float that's divided by 0 is infinite. The sort is stable, so a tie goes to the first.
  ranking = trips
    .filter(trip => trip.returned > trip.cheapest)
    .sorted_by(trip => -F64(trip.returned) / F64(trip.cheapest))

  expect found.worst_detour()?.start == ranking.first()?.start
}

fn is_settled(world: World, view: View) -> Bool {
  view.towns == view.explored and sees_a_goal(world, view)
}

// Each pair is an amount that's guessed, and the cost that it's measured against. A goal's guess is
// measured against 0.
fn demands(world: World, view: View, reopens: Bool) -> List<(Int, Int)> {
  guesses = world.guesses
  if reopens {
    return view.towns.filter_map(town => (guesses[town], try view.costs[town]))
  }

  at_goals = view.towns.filter(town => world.goals.has(town)).map(town => (guesses[town], 0))
  into_live = view.roads.filter(road => view.costs[road.1] is not none)
  at_goals + into_live.map(((from, to, cost)) => (guesses[from] - guesses[to], cost))
}

// Of the fractions that could be the answer, returns those that pass a test, from the smallest up.
fn ratios_that(passes: fn(Ratio) -> Bool, fractions: [(Int, Int)]) -> List<Ratio> {
  fractions
    .filter(((over, under)) => over >= 0 and under > 0)
    .map(((over, under)) => Ratio {
      numerator: over / over.gcd(under),
      denominator: under / over.gcd(under),
    })
    .filter(passes)
    .sorted_by(ratio => F64(ratio.numerator) / F64(ratio.denominator))
}

fn plain_promise(world: World, view: View, reopens: Bool) -> Ratio? {
  if not is_settled(world, view) { return none }
  pairs = demands(world, view, reopens) + [(1, 1)]
  ratios_that(
    ratio => pairs.all(((amount, cost)) => amount * ratio.denominator <= cost * ratio.numerator),
    pairs,
  ).first()
}

fn expect_promise(world: World, view: View, found: Findings<Int>, reopens: Bool) {
  expect found.promise == plain_promise(world, view, reopens)

  // It's kept from every town, and not just from the starts.
  promise = found.promise else return
  for town in view.towns {
    returned = plain_search(world, world.guesses, town, reopens).0 else continue
    expect view.costs[town] is some(cheapest)
      and returned * promise.denominator <= cheapest * promise.numerator
  }
}

fn plain_exact_weight(world: World, view: View, options: Options) -> Weight {
  tolerance = options.tolerance else return :unknown
  if not is_settled(world, view) { return :unknown }

  // These are in hundredths.
  pairs = demands(world, view, options.reopens).map(((amount, cost)) => {
    allowed = cost * (100 + tolerance)
    (if options.reopens { allowed } else { allowed - allowed % 100 }, 100 * amount)
  })

  largest = ratios_that(
    ratio => pairs.all(
      ((allowed, amount)) => amount * ratio.numerator <= allowed * ratio.denominator
    ),
    pairs,
  ).last()

  if largest is some(ratio) { :factor(ratio) } else { :unlimited }
}

fn plain_weight(world: World, view: View, options: Options) -> Weight {
  weight = plain_exact_weight(world, view, options)
  places = options.weight_places else return weight
  :factor(exact) = weight else return weight

  per_one = 10.pow(places)
  below = exact.numerator * per_one / exact.denominator
  is_nearer_above = 2 * exact.numerator * per_one >= (2 * below + 1) * exact.denominator
  goes_up = is_nearer_above
    and factors_between(world, exact, Ratio { numerator: below + 1, denominator: per_one }).all(
      factor => is_within_limit(
        plain_promise(scaled_by(world, factor), view, options.reopens),
        options,
      )
    )

  units = if goes_up { below + 1 } else { below }
  :factor(Ratio {
    numerator: units / units.gcd(per_one),
    denominator: per_one / units.gcd(per_one),
  })
}

// Each factor above `low`, and up to `high`, at which some scaled guess changes.
fn factors_between(world: World, low: Ratio, high: Ratio) -> List<Ratio> {
  var factors = List<Ratio>()
  for guess in world.guesses {
    for scaled in scaled_guess(guess, low) + 1..=scaled_guess(guess, high) {
      factors.push(Ratio { numerator: scaled, denominator: guess })
    }
  }

  factors
}

fn scaled_guess(guess: Int, factor: Ratio) -> Int { guess * factor.numerator / factor.denominator }

fn scaled_by(world: World, factor: Ratio) -> World {
  World { ..world, guesses: world.guesses.map(guess => scaled_guess(guess, factor)) }
}

fn expect_findings(world: World, view: View, found: Findings<Int>, options: Options) {
  expect_flaws(world, view, found)
  expect_scale(world, view, found)
  expect_searches(world, view, found, options)
  expect_lengths(world, view, found, options)
  expect_promise(world, view, found, options.reopens)
  expect found.weight == plain_weight(world, view, options)
}

// A town that wasn't found has no route, even if it's a goal.
fn expect_routes(world: World, view: View, report: Report<Int>) {
  for town in 0..world.town_count {
    route = report.cheapest_route(town)
    expect route?.cost == if view.towns.has(town) { view.costs[town] } else { none }
    if route is some(cheapest) { expect is_real(world, cheapest, town) }
  }
}

fn audit_world(world: World, options: Options) -> Report<Int> {
  audit(from_edges(world.starts, world.goals, world.roads), [listed("h", world.guesses)], options)
}

fn expect_agreement(world: World, max_states: Size, reopens: Bool) -> Findings<Int> {
  report = audit_world(world, Options { max_states, reopens })
  view = view_of(world, max_states)
  expect report.is_complete() == (view.towns == view.explored)
  expect report.state_count() == view.towns.size and report.move_count() == view.roads.size
  expect report.stranded_count() == view.towns.count(town => view.costs[town] is none)
  expect_routes(world, view, report)
  found = report.findings[0]
  expect_findings(world, view, found, Options { max_states, reopens })
  found
}

type Limit = Int where 0 <= it <= 12

test "an audit agrees with the model" (seed: u64, max_states: Limit, reopens: Bool) {
  _ = expect_agreement(random_world(seed), max_states, reopens)
}

test "it agrees on enough worlds to meet every verdict, detours and reopenings" {
  var verdicts = Set<Text>(), detours = 0, reopened = 0
  for seed in 0..2_000 {
    found = expect_agreement(random_world(u64(seed)), 4 + seed % 9, seed % 2 == 0)
    verdicts.add(found.verdict.name)
    detours += found.detours().size
    reopened += found.searches.sum(search => search.reopened)
  }

  expect verdicts.size == 5 and detours >= 10 and reopened >= 10
}

test "it agrees on wide worlds, where exploring often stops for the towns that it found" {
  var stopped_early = 0
  for seed in 0..1_000 {
    world = wide_world(u64(seed))
    max_states = seed % 8
    _ = expect_agreement(world, max_states, seed % 3 == 0)
    (towns, explored) = explore(world, max_states)
    if explored.size < min(towns.size, max_states) { stopped_early += 1 }
  }

  expect stopped_early >= 50
}

test "a certified estimate never leads a search astray" (seed: u64, reopens: Bool) {
  found = audit_world(random_world(seed), Options { reopens }).findings[0]
  if found.verdict == :consistent or (found.verdict == :admissible and reopens) {
    expect found.detours().is_empty()
  }
}

test "an estimate that's scaled by its safe factor is certified" (seed: u64) {
  world = random_world(seed)
  :safe(ratio) = audit_world(world, Options {}).findings[0].scale else return
  scaled = World { ..world, guesses: world.guesses.map(guess => ratio.times(guess)) }
  expect audit_world(scaled, Options {}).findings[0].verdict.is_certified
}

test "a combination is audited as the higher guess, and never overestimates" (
  seed: u64,
  max_states: Limit,
) {
  world = random_world(seed)
  var rng = random.new(seed)
  others = true_costs(world, world.roads).map(cost => rng.below((cost else 20) + 1))
  estimates = [listed("a", world.guesses), listed("b", others)]
  report =
    audit(from_edges(world.starts, world.goals, world.roads), estimates, Options { max_states })
  expect (report.combination is none) == (report.findings[0].verdict == :overestimates)

  combination = report.combination else return
  higher = World {
    ..world,
    guesses: List.filled_by(others.size, town => max(world.guesses[town], others[town])),
  }

  expect combination.findings.overestimates.is_empty()
  expect_findings(higher, view_of(world, max_states), combination.findings, Options { max_states })
}

const plain_names: List<Text> = ["h0", "h1", "h2", "h3", "h4"]

// Audits up to five estimates at once.
pub fn expect_agreement_of_several(
  seed: u64,
  options: Options,
  names: [Text] = plain_names,
) -> Report<Int> {
  var rng = random.new(seed)
  world = if rng.below(2) == 0 { random_world(~seed) } else { long_world(edit rng) }
  candidates = List.filled_by(rng.below(6), i => {
    is_patchy = rng.below(2) == 0
    (
      names[i],
      if is_patchy { patchy_guesses(world, edit rng) } else { random_guesses(world, edit rng) },
    )
  })

  estimates = candidates.map(((name, guesses)) => listed(name, guesses))
  report = audit(from_edges(world.starts, world.goals, world.roads), estimates, options)
  view = view_of(world, options.max_states)
  expect report.findings.map(found => found.name) == candidates.map(candidate => candidate.0)
  for i, (_, guesses) in candidates {
    expect_findings(World { ..world, guesses }, view, report.findings[i], options)
  }

  members = candidates.filter(((_, guesses)) => {
    view.towns.all(town => guesses[town] <= (view.costs[town] else guesses[town]))
  })

  expect (report.combination is none) == (members.size < 2)
  var originals = candidates
  if report.combination is some(combination) {
    expect_combination(world, view, members, combination, options)
    name = first_free("max({combination.members.join(", ")})", "", 0, originals)
    expect combination.findings.name == name
    originals.push((name, highest_guesses(world, members)))
  }

  expect_weighted(world, view, originals, report, options)
  report
}

// The name with the fewest pairs of brackets round `inner`, from `fewest` up, that no row has.
fn first_free(inner: Str, ending: Str, fewest: Size, rows: [(Text, List<Int>)]) -> Text {
  List
      .filled_by(rows.size + 1, extra => {
        "{"(".repeat(fewest + extra)}{inner}{")".repeat(fewest + extra)}{ending}"
      })
      .first_where(name => rows.all(row => row.0 != name))
    else panic("there are more names than rows")
}

fn is_one_word(name: Str) -> Bool {
  letters = "abcdefghijklmnopqrstuvwxyz0123456789_"
  name != "" and name.lower_ascii().bytes.all(byte => letters.bytes.has(byte))
}

// Covers the weighted versions of these estimates, and the recommendation.
fn expect_weighted(
  world: World,
  view: View,
  originals: [(Text, List<Int>)],
  report: Report<Int>,
  options: Options,
) {
  var versions = List<(Text, List<Int>)>()
  var meanings = Map.of(originals, ((name, guesses)) => (name, Meaning { guesses }))
  for i, (name, guesses) in originals {
    :factor(ratio) = plain_weight(World { ..world, guesses }, view, options) else continue
    if "{ratio}" == "1" { continue }

    // These numbers are small enough for a float to be right to nine places.
    quotient = F64(ratio.numerator) / F64(ratio.denominator)
    factor = options.weight_places.map(places => quotient.to_fixed(places)) else "{ratio}"
    is_combination = i == report.findings.size
    brackets = if is_combination or is_one_word(name) { 0 } else { 1 }
    version = first_free(name, " * {factor}", brackets, originals + versions)
    versions.push((version, guesses.map(guess => scaled_guess(guess, ratio))))
    meanings[version] = Meaning { guesses, factor: ratio }
  }

  expect report.weighted.map(found => found.name) == versions.map(version => version.0)
  for i, (_, guesses) in versions {
    expect_findings(World { ..world, guesses }, view, report.weighted[i], options)
    expect is_within_limit(report.weighted[i].promise, options)
  }

  expect report.recommended()?.name
    == plain_recommendation(world, view, originals + versions, options)
  expect_advice_to_be_safe(world, view, meanings, report, options)
}

// What a row's name tells a user to compute.
data Meaning { guesses: List<Int>, factor: Ratio = Ratio { numerator: 1, denominator: 1 } }

// A user has only the last line to go by, and may round in any way that it leaves open.
fn expect_advice_to_be_safe(
  world: World,
  view: View,
  meanings: Map<Text, Meaning>,
  report: Report<Int>,
  options: Options,
) {
  tolerance = options.tolerance else return
  line = last_line(report)
  routes = "routes at most {tolerance}% longer"
  if report.recommended() is none {
    expect line
      == if is_settled(world, view) {
        "For {routes}, search with no estimate."
      } else {
        "Nothing can be recommended for {routes}."
      }

    return
  }

  advice = line.strip_prefix("For {routes}, use ") else panic("a row is recommended")
  rounded = advice.strip_suffix(", and round each guess down.")
  Meaning { guesses, factor } = meanings[rounded else advice.trim_suffix(".")]
  expect (rounded is none) == (factor.denominator == 1)
  roundings: List<Round> = if rounded is none { [:floor, :half_up, :ceiling] } else { [:floor] }
  for rounding in roundings {
    used =
      guesses.map(guess => guess.mul_div(factor.numerator, factor.denominator, rounding) else never)
    for town in view.towns {
      cheapest = view.costs[town] else continue
      expect plain_search(world, used, town, options.reopens).0 is some(returned)
        and 100 * returned <= (100 + tolerance) * cheapest
    }
  }
}

fn plain_recommendation(
  world: World,
  view: View,
  rows: [(Text, List<Int>)],
  options: Options,
) -> Text? {
  var ranking = List<(Int, Int, Int)>()
  for i, (_, guesses) in rows {
    promise = plain_promise(World { ..world, guesses }, view, options.reopens)
    attempts = world.starts.map(start => attempt(world, view, guesses, start, options))
    if is_within_limit(promise, options) and attempts.all(each => each.stop is none) {
      ranking.push(
        (attempts.sum(each => each.expanded.size), attempts.sum(each => each.cost else 0), i)
      )
    }
  }

  // The search with no estimate comes after every row, and has no name.
  if is_settled(world, view) {
    zeros = List.filled(world.town_count, 0)
    attempts = world.starts.map(start => attempt(world, view, zeros, start, options))
    expect attempts.all(each => each.stop is none)
    ranking.push(
      (attempts.sum(each => each.expanded.size), attempts.sum(each => each.cost else 0), rows.size)
    )
  }

  rows.get(try ranking.sorted().first()?.2)?.0
}

fn highest_guesses(world: World, members: [(Text, List<Int>)]) -> List<Int> {
  List.filled_by(world.town_count, town => {
    members.map(member => member.1[town]).max() else panic("there are members")
  })
}

fn expect_combination(
  world: World,
  view: View,
  members: [(Text, List<Int>)],
  combination: Combination<Int>,
  options: Options,
) {
  guesses = highest_guesses(world, members)
  highest = World { ..world, guesses }
  expect combination.members == members.map(member => member.0)
  expect_findings(highest, view, combination.findings, options)

  // The sort is stable, so a tie goes to the first.
  ranking = members.sorted_by(((_, own)) => {
    finished = world.starts
      .map(start => [own, guesses].map(used => attempt(world, view, used, start, options)))
      .filter(pair => pair[0].stop is none)

    (-finished.size, finished.sum(pair => pair[0].expanded.size - pair[1].expanded.size))
  })

  best = ranking[0]
  expect combination.best_member == best.0

  counted = World {
    ..highest,
    starts: world.starts.filter(start => {
      [guesses, best.1].all(used => attempt(world, view, used, start, options).stop is none)
    }),
  }

  // The best member is put first, so that it wins a tie.
  rivals = ([best] + members)
    .map(((name, own)) => (name, plain_effort(counted, view, own, options)))
    .filter(((_, effort)) => effort.starts_left_out == 0)
    .sorted_by(((_, effort)) => effort.rival_expanded)

  starts_left_out = world.starts.size - counted.starts.size
  expect combination.rival == rivals[0].0
  expect combination.gain == Effort { ..rivals[0].1, starts_left_out }
}

type Reopenings = Int where 0 <= it <= 4
pub type Tolerance = Int where 0 <= it <= 300

test "several estimates and their combination agree with the model, under any options" (
  seed: u64,
  max_states: u8,
  reopens: Bool,
  max_reopenings: Reopenings,
  tolerance: Tolerance?,
  weight_places: Places?,
) {
  options = Options {
    max_states,
    reopens,
    max_reopenings,
    tolerance: tolerance.map(percent => percent),
    weight_places,
  }

  _ = expect_agreement_of_several(seed, options)
}

test "they agree on enough worlds for each option to matter to a combination" {
  var large = 0, misled = 0, reopened = 0, gave_up = 0, left = 0
  for seed in 0..2_000 {
    options = Options {
      max_states: 8 + seed % 29,
      reopens: seed % 2 == 0,
      max_reopenings: seed % 3,
    }

    combination = expect_agreement_of_several(u64(seed), options).combination else continue
    searches = combination.findings.searches
    if combination.members.size > 2 { large += 1 }
    misled += combination.findings.detours().size
    reopened += searches.sum(search => search.reopened)
    gave_up += searches.count(search => search.outcome is :gave_up)
    left += searches.count(search => search.outcome is :left_explored_states)
  }

  expect large >= 5 and misled >= 5 and reopened >= 5 and gave_up >= 5 and left >= 5
}

// Small tolerances are the likeliest to be lost in rounding.
pub fn tolerant_options(seed: Size) -> Options {
  Options {
    max_states: 12 + seed % 29,
    reopens: seed % 2 == 0,
    max_reopenings: seed % 3,
    tolerance: [0, 1, 10, 20, 50, 100, 250][seed % 7],
  }
}

test "they agree on enough worlds with a tolerance to meet every kind of weight and recommendation" {
  var kinds = Set<(Text, Bool)>(), advice = Set<(Bool, Bool)>()
  for seed in 0..2_000 {
    options = tolerant_options(seed)
    report = expect_agreement_of_several(u64(seed), options)
    for found in report.findings { kinds.add(("{found.weight}", options.reopens)) }
    if report.recommended() is some(best) {
      advice.add((best.name.contains("max"), best.name.contains("*")))
    }
  }

  expect advice.size == 4
  for kind in ["0", "1", "1/2", "3/2", "any", "unknown"] {
    expect kinds.has((kind, true)) and kinds.has((kind, false))
  }
}

// The fewer the places, the likelier that rounding up would break the limit.
pub fn decimal_options(seed: Size) -> Options {
  Options { ..tolerant_options(seed), weight_places: [0, 0, 1, 2, 9][seed % 5] }
}

test "they agree on enough worlds with places for weights to go up, and to be kept from it" {
  var went_up = List<Bool>(), kept_down = List<Bool>()
  for seed in 0..4_000 {
    options = decimal_options(seed)
    report = expect_agreement_of_several(u64(seed), options)
    unrounded = expect_agreement_of_several(u64(seed), tolerant_options(seed))
    per_one = 10.pow(options.weight_places else never)
    for i, found in report.findings {
      (:factor(rounded), :factor(exact)) =
        (found.weight, unrounded.findings[i].weight) else continue
      rise =
        per_one * (rounded.numerator * exact.denominator - exact.numerator * rounded.denominator)
      last_place = rounded.denominator * exact.denominator
      expect rise.abs() < last_place
      if rise > 0 { went_up.push(options.reopens) }
      if -2 * rise >= last_place { kept_down.push(options.reopens) }
    }
  }

  for reopens in [true, false] {
    expect went_up.count(each => each == reopens) >= 20
    expect kept_down.count(each => each == reopens) >= 20
  }
}

// Again and again, one estimate is given a name that the last audit made up.
test "they agree whatever the estimates are named, and no two rows share a name" {
  var bracketed_words = 0, bracketed_combinations = 0
  for seed in 0..1_000 {
    var rng = random.new(u64(seed))
    var names: List<Text> = rng.sample(["a", "(a)", "B_2", "a + b", "a, b", "-1", "é", ""], 5)
    options = if rng.below(2) == 0 { tolerant_options(seed) } else { decimal_options(seed) }
    for _ in 0..4 {
      report = expect_agreement_of_several(u64(seed), options, names)
      var made_up = report.weighted.map(found => found.name)
      if made_up.any(name => name.starts_with("(B_2) * ")) { bracketed_words += 1 }
      if report.combination is some(combination) {
        made_up.push(combination.findings.name)
        if combination.findings.name.starts_with("(") { bracketed_combinations += 1 }
      }

      all = report.findings.map(found => found.name) + made_up
      expect Set.of(all).size == all.size
      expect made_up.all(name => report.findings_for(name) is none)

      stolen = rng.choice(made_up) else break
      names[rng.below(report.findings.size)] = stolen
    }
  }

  expect bracketed_words >= 10 and bracketed_combinations >= 10
}
