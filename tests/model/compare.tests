// Compares a whole report with the plain model.
import auditor { Combination, Effort, Findings, Options, Ratio, Report, audit, from_edges }
import random
import ../helpers/maps { listed }
import ../helpers/reports { is_within_limit, last_line }
import ./compare_findings { expect_findings }
import ./rows { first_free, highest_guesses, is_one_word, plain_recommendation }
import ./searching { View, attempt, is_real, is_settled, plain_effort, plain_search, view_of }
import ./trading { plain_weight, scaled_guess }
import ./worlds { World, long_world, patchy_guesses, random_guesses, random_world }

pub fn audit_world(world: World, options: Options) -> Report<Int> {
  audit(from_edges(world.starts, world.goals, world.roads), [listed("h", world.guesses)], options)
}

pub fn expect_agreement(world: World, max_states: Size, reopens: Bool) -> Findings<Int> {
  report = audit_world(world, Options { max_states, reopens })
  view = view_of(world, max_states)
  expect report.is_complete() == (view.towns == view.explored)
  expect report.state_count() == view.towns.size and report.move_count() == view.roads.size
  expect report.stranded_count() == view.towns.count(town => view.costs[town] is none)
  expect_routes(world, view, report)
  found = report.findings[0]
  expect_findings(world, view, found, Options { max_states, reopens })
  found
}

const plain_names: List<Text> = ["h0", "h1", "h2", "h3", "h4"]

// Audits up to five estimates at once.
pub fn expect_agreement_of_several(
  seed: u64,
  options: Options,
  names: [Text] = plain_names,
) -> Report<Int> {
  var rng = random.new(seed)
  world = if rng.below(2) == 0 { random_world(~seed) } else { long_world(edit rng) }
  candidates = List.filled_by(rng.below(6), i => {
    is_patchy = rng.below(2) == 0
    (
      names[i],
      if is_patchy { patchy_guesses(world, edit rng) } else { random_guesses(world, edit rng) },
    )
  })

  estimates = candidates.map(((name, guesses)) => listed(name, guesses))
  report = audit(from_edges(world.starts, world.goals, world.roads), estimates, options)
  view = view_of(world, options.max_states)
  expect report.findings.map(found => found.name) == candidates.map(candidate => candidate.0)
  for i, (_, guesses) in candidates {
    expect_findings(World { ..world, guesses }, view, report.findings[i], options)
  }

  members = candidates.filter(((_, guesses)) => {
    view.towns.all(town => guesses[town] <= (view.costs[town] else guesses[town]))
  })

  expect (report.combination is none) == (members.size < 2)
  var originals = candidates
  if report.combination is some(combination) {
    expect_combination(world, view, members, combination, options)
    name = first_free("max({combination.members.join(", ")})", "", 0, originals)
    expect combination.findings.name == name
    originals.push((name, highest_guesses(world, members)))
  }

  expect_weighted(world, view, originals, report, options)
  report
}

// A town that wasn't found has no route, even if it's a goal.
fn expect_routes(world: World, view: View, report: Report<Int>) {
  for town in 0..world.town_count {
    route = report.cheapest_route(town)
    expect route?.cost == if view.towns.has(town) { view.costs[town] } else { none }
    if route is some(cheapest) { expect is_real(world, cheapest, town) }
  }
}

fn expect_combination(
  world: World,
  view: View,
  members: [(Text, List<Int>)],
  combination: Combination<Int>,
  options: Options,
) {
  guesses = highest_guesses(world, members)
  highest = World { ..world, guesses }
  expect combination.members == members.map(member => member.0)
  expect_findings(highest, view, combination.findings, options)

  // The sort is stable, so a tie goes to the first.
  ranking = members.sorted_by(((_, own)) => {
    finished = world.starts
      .map(start => [own, guesses].map(used => attempt(world, view, used, start, options)))
      .filter(pair => pair[0].stop is none)

    (-finished.size, finished.sum(pair => pair[0].expanded.size - pair[1].expanded.size))
  })

  best = ranking[0]
  expect combination.best_member == best.0

  counted = World {
    ..highest,
    starts: world.starts.filter(start => {
      [guesses, best.1].all(used => attempt(world, view, used, start, options).stop is none)
    }),
  }

  // The best member is put first, so that it wins a tie.
  rivals = ([best] + members)
    .map(((name, own)) => (name, plain_effort(counted, view, own, options)))
    .filter(((_, effort)) => effort.starts_left_out == 0)
    .sorted_by(((_, effort)) => effort.rival_expanded)

  starts_left_out = world.starts.size - counted.starts.size
  expect combination.rival == rivals[0].0
  expect combination.gain == Effort { ..rivals[0].1, starts_left_out }
}

// Covers the weighted versions of these estimates, and the recommendation.
fn expect_weighted(
  world: World,
  view: View,
  originals: [(Text, List<Int>)],
  report: Report<Int>,
  options: Options,
) {
  var versions = List<(Text, List<Int>)>()
  var meanings = Map.of(originals, ((name, guesses)) => (name, Meaning { guesses }))
  for i, (name, guesses) in originals {
    :factor(ratio) = plain_weight(World { ..world, guesses }, view, options) else continue
    if "{ratio}" == "1" { continue }

    // These numbers are small enough for a float to be right to nine places.
    quotient = F64(ratio.numerator) / F64(ratio.denominator)
    factor = options.weight_places.map(places => quotient.to_fixed(places)) else "{ratio}"
    is_combination = i == report.findings.size
    brackets = if is_combination or is_one_word(name) { 0 } else { 1 }
    version = first_free(name, " * {factor}", brackets, originals + versions)
    versions.push((version, guesses.map(guess => scaled_guess(guess, ratio))))
    meanings[version] = Meaning { guesses, factor: ratio }
  }

  expect report.weighted.map(found => found.name) == versions.map(version => version.0)
  for i, (_, guesses) in versions {
    expect_findings(World { ..world, guesses }, view, report.weighted[i], options)
    expect is_within_limit(report.weighted[i].promise, options)
  }

  expect report.recommended()?.name
    == plain_recommendation(world, view, originals + versions, options)
  expect_advice_to_be_safe(world, view, meanings, report, options)
}

// What a row's name tells a user to compute.
data Meaning { guesses: List<Int>, factor: Ratio = Ratio { numerator: 1, denominator: 1 } }

// A user has only the last line to go by, and may round in any way that it leaves open.
fn expect_advice_to_be_safe(
  world: World,
  view: View,
  meanings: Map<Text, Meaning>,
  report: Report<Int>,
  options: Options,
) {
  tolerance = options.tolerance else return
  line = last_line(report)
  routes = "routes at most {tolerance}% longer"
  if report.recommended() is none {
    expect line
      == if is_settled(world, view) {
        "For {routes}, search with no estimate."
      } else {
        "Nothing can be recommended for {routes}."
      }

    return
  }

  advice = line.strip_prefix("For {routes}, use ") else panic("a row is recommended")
  rounded = advice.strip_suffix(", and round each guess down.")
  Meaning { guesses, factor } = meanings[rounded else advice.trim_suffix(".")]
  expect (rounded is none) == (factor.denominator == 1)
  roundings: List<Round> = if rounded is none { [:floor, :half_up, :ceiling] } else { [:floor] }
  for rounding in roundings {
    used =
      guesses.map(guess => guess.mul_div(factor.numerator, factor.denominator, rounding) else never)
    for town in view.towns {
      cheapest = view.costs[town] else continue
      expect plain_search(world, used, town, options.reopens).0 is some(returned)
        and 100 * returned <= (100 + tolerance) * cheapest
    }
  }
}
