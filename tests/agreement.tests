// Audits random road maps, and checks each report against the plain model in model/.
import auditor { Options, Places }
import random
import ./model/compare { checked_report }
import ./model/searching { view_of }
import ./model/worlds {
  Row, Sample, decimal_options, mixed_sample, small_sample, tolerant_options, true_costs,
  wide_sample,
}

type MaxStates = Int where 0 <= it <= 12

test "an audit agrees with the model" (seed: u64, max_states: MaxStates, reopens: Bool) {
  _ = checked_report(small_sample(seed), Options { max_states, reopens })
}

test "it agrees on enough worlds to meet every verdict, detours and reopenings" {
  var verdicts = Set<Text>(), detours = 0, reopened = 0
  for seed in 0..2_000 {
    options = Options { max_states: 4 + seed % 9, reopens: seed % 2 == 0 }
    found = checked_report(small_sample(u64(seed)), options).findings[0]
    verdicts.add(found.verdict.name)
    detours += found.detours().size
    reopened += found.searches.sum(search => search.reopened)
  }

  expect verdicts.size == 5 and detours >= 10 and reopened >= 10
}

test "it agrees on wide worlds, where exploring often stops for the towns that it found" {
  var stopped_early = 0
  for seed in 0..1_000 {
    sample = wide_sample(u64(seed))
    options = Options { max_states: seed % 8, reopens: seed % 3 == 0 }
    _ = checked_report(sample, options)
    view = view_of(sample.world, options)
    if view.explored.size < min(view.towns.size, options.max_states) { stopped_early += 1 }
  }

  expect stopped_early >= 50
}

test "a certified estimate never leads a search astray" (seed: u64, reopens: Bool) {
  found = small_sample(seed).report(Options { reopens }).findings[0]
  if found.verdict == :consistent or (found.verdict == :admissible and reopens) {
    expect found.detours().is_empty()
  }
}

test "an estimate that's scaled by its safe factor is certified" (seed: u64) {
  sample = small_sample(seed)
  :safe(ratio) = sample.report(Options {}).findings[0].scale else return
  guesses: List<Int> = sample.estimates[0].guesses().map(guess => ratio.times(guess))
  mended = Sample { ..sample, estimates: [Row { name: "h", unscaled: guesses }] }
  expect mended.report(Options {}).findings[0].verdict.is_certified
}

test "a combination is audited as the higher guess, and never overestimates" (
  seed: u64,
  max_states: MaxStates,
) {
  Sample { world, estimates } = small_sample(seed)
  var rng = random.new(seed)
  below_costs = true_costs(world, world.roads).map(cost => rng.below((cost else 20) + 1))
  sample = Sample { world, estimates: estimates + [Row { name: "sound", unscaled: below_costs }] }
  report = checked_report(sample, Options { max_states })
  expect (report.combination is none) == (report.findings[0].verdict == :overestimates)
  if report.combination is some(combination) {
    expect combination.findings.overestimates.is_empty()
  }
}

type Reopenings = Int where 0 <= it <= 4
type Tolerance = Int where 0 <= it <= 300

test "several estimates and their combination agree with the model, under any options" (
  seed: u64,
  max_states: u8,
  reopens: Bool,
  max_reopenings: Reopenings,
  tolerance: Tolerance?,
  weight_places: Places?,
) {
  options = Options {
    max_states,
    reopens,
    max_reopenings,
    tolerance: tolerance.map(percent => percent),
    weight_places,
  }

  _ = checked_report(mixed_sample(seed), options)
}

test "they agree on enough worlds for each option to matter to a combination" {
  var large = 0, misled = 0, reopened = 0, gave_up = 0, left = 0
  for seed in 0..2_000 {
    options = Options {
      max_states: 8 + seed % 29,
      reopens: seed % 2 == 0,
      max_reopenings: seed % 3,
    }

    combination = checked_report(mixed_sample(u64(seed)), options).combination else continue
    searches = combination.findings.searches
    if combination.members.size > 2 { large += 1 }
    misled += combination.findings.detours().size
    reopened += searches.sum(search => search.reopened)
    gave_up += searches.count(search => search.outcome is :gave_up)
    left += searches.count(search => search.outcome is :left_explored_states)
  }

  expect large >= 5 and misled >= 5 and reopened >= 5 and gave_up >= 5 and left >= 5
}

test "they agree on enough worlds with a tolerance to meet every kind of weight and recommendation" {
  var kinds = Set<(Text, Bool)>(), advice = Set<(Bool, Bool)>()
  for seed in 0..2_000 {
    options = tolerant_options(seed)
    report = checked_report(mixed_sample(u64(seed)), options)
    for found in report.findings { kinds.add(("{found.weight}", options.reopens)) }
    if report.recommended() is some(best) {
      advice.add((best.name.contains("max"), best.name.contains("*")))
    }
  }

  expect advice.size == 4
  for kind in ["0", "1", "1/2", "3/2", "any", "unknown"] {
    expect kinds.has((kind, true)) and kinds.has((kind, false))
  }
}

test "they agree on enough worlds with places for weights to go up, and to be kept from it" {
  var went_up = List<Bool>(), kept_down = List<Bool>()
  for seed in 0..4_000 {
    options = decimal_options(seed)
    report = checked_report(mixed_sample(u64(seed)), options)
    unrounded = checked_report(mixed_sample(u64(seed)), tolerant_options(seed))
    per_one = 10.pow(options.weight_places else never)
    for i, found in report.findings {
      (:factor(rounded), :factor(exact)) =
        (found.weight, unrounded.findings[i].weight) else continue
      rise =
        per_one * (rounded.numerator * exact.denominator - exact.numerator * rounded.denominator)
      last_place = rounded.denominator * exact.denominator
      expect rise.abs() < last_place
      if rise > 0 { went_up.push(options.reopens) }
      if -2 * rise >= last_place { kept_down.push(options.reopens) }
    }
  }

  for reopens in [true, false] {
    expect went_up.count(each => each == reopens) >= 20
    expect kept_down.count(each => each == reopens) >= 20
  }
}

// Again and again, one estimate is given a name that the last audit made up.
test "they agree whatever the estimates are named, and no two rows share a name" {
  var bracketed_words = 0, bracketed_combinations = 0
  for seed in 0..1_000 {
    var rng = random.new(u64(seed))
    var names: List<Text> = rng.sample(["a", "(a)", "B_2", "a + b", "a, b", "-1", "é", ""], 5)
    options = if rng.below(2) == 0 { tolerant_options(seed) } else { decimal_options(seed) }
    for _ in 0..4 {
      report = checked_report(mixed_sample(u64(seed), names), options)
      var made_up = report.weighted.map(found => found.name)
      if made_up.any(name => name.starts_with("(B_2) * ")) { bracketed_words += 1 }
      if report.combination is some(combination) {
        made_up.push(combination.findings.name)
        if combination.findings.name.starts_with("(") { bracketed_combinations += 1 }
      }

      all = report.findings.map(found => found.name) + made_up
      expect Set.of(all).size == all.size
      expect made_up.all(name => report.findings_for(name) is none)

      stolen = rng.choice(made_up) else break
      names[rng.below(report.findings.size)] = stolen
    }
  }

  expect bracketed_words >= 10 and bracketed_combinations >= 10
}
