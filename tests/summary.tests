import auditor {
  Effort, Findings, Instance, Lengths, Options, Ratio, Report, Scale, Totals, Weight, audit,
  from_edges,
}
import ./helpers/maps { endless_road, listed }
import ./helpers/reports { summary_of }
import ./model/compare { checked_report }
import ./model/worlds { decimal_options, mixed_sample, tolerant_options }

// One road leads to the goal, where the estimate "h" guesses 6.
fn one_road(cost: Int) -> Report<Int> {
  audit(from_edges([0], [1], [(0, 1, cost)]), [listed("h", [6]), listed("zero", [])])
}

// The road straight to the goal costs 3, and the way through town 1 costs 2.
fn triangle() -> Instance<Int> { from_edges([0], [2], [(0, 1, 1), (1, 2, 1), (0, 2, 3)]) }

test "the strictest instance sets the scale, wherever it comes" {
  summary = summary_of(each([4, 5, 12], [12, 4, 5], [12, 5, 4]).map(one_road))
  expect summary.by_name["zero"].scale == :unlimited
  expect summary.by_name["h"] == Totals {
    instances: 3,
    certified_on: 1,
    overestimated_on: 2,
    scale: :safe(Ratio { numerator: 2, denominator: 3 }),
    promise: Ratio { numerator: 3, denominator: 2 },
    effort: Effort { expanded: 3, rival_expanded: 3, starts_compared: 3 },
    lengths: Lengths { returned: 21, cheapest: 21 },
  }
}

test "an instance that was cut short is neither certified nor safe to scale for" {
  endless =
    audit(endless_road(99), [listed("h", []), listed("zero", [])], Options { max_states: 5 })
  summary = summary_of(each([endless, one_road(12)], [one_road(12), endless]))
  totals = summary.by_name["h"]
  expect (totals.instances, totals.certified_on, totals.effort.starts_left_out) == (2, 1, 1)
  expect "{totals.scale}" == "at most 2" and summary.by_name["zero"].scale == :unknown
}

test "an estimate is counted only for the instances that had it" {
  summary = summary_of([one_road(6), audit(triangle(), [listed("new", [0, 9])])])
  expect summary.by_name.keys() == ["h", "zero", "new"]
  expect summary.by_name["new"].instances == 1 and summary.by_name["new"].detours == 1
}

test "each verdict is counted as what it is, and detours add up" {
  admissible = audit(triangle(), [listed("h", [2])])
  misleading = audit(triangle(), [listed("h", [0, 9])])
  undecided = audit(triangle(), [listed("h", [])], Options { max_states: 1 })
  totals = summary_of([misleading, admissible, misleading, undecided]).by_name["h"]
  expect (totals.instances, totals.certified_on, totals.overestimated_on) == (4, 1, 2)
  expect totals.detours == 2 and "{totals.scale}" == "at most 1/9"
}

// These numbers are small enough for a float's quotient to be the same for equal fractions.
fn quotient(ratio: Ratio) -> F64 { F64(ratio.numerator) / F64(ratio.denominator) }

fn plain_scale(scales: [Scale]) -> Scale {
  ratios = scales.filter_map(scale => match scale {
    :safe(ratio) | :at_most(ratio) => some(ratio)
    :unlimited | :unknown => none
  })

  lowest = ratios.min_by(quotient)
  if not scales.is_empty() and scales.all(scale => scale is :safe(_) | :unlimited) {
    if lowest is some(ratio) { :safe(ratio) } else { :unlimited }
  } else {
    if lowest is some(ratio) { :at_most(ratio) } else { :unknown }
  }
}

fn plain_promise(promises: [Ratio?]) -> Ratio? {
  if promises.has(none) { return none }
  promises.filter_map(promise => promise).max_by(quotient)
}

fn plain_weight(weights: [Weight]) -> Weight {
  if weights.is_empty() or weights.has(:unknown) { return :unknown }
  ratios = weights.filter_map(weight => if weight is :factor(ratio) { some(ratio) } else { none })
  if ratios.min_by(quotient) is some(lowest) { :factor(lowest) } else { :unlimited }
}

fn plain_totals(all: [Findings<Int>]) -> Totals {
  with_a_say = all.filter(found => found.verdict != :no_goal)
  Totals {
    instances: all.size,
    certified_on: all.count(found => found.verdict is :consistent | :admissible),
    overestimated_on: all.count(found => not found.overestimates.is_empty()),
    no_goal_on: all.count(found => found.verdict is :no_goal),
    detours: all.flat_map(found => found.searches).count(search => search.outcome is :detour(_, _)),
    scale: plain_scale(with_a_say.map(found => found.scale)),
    promise: plain_promise(with_a_say.map(found => found.promise)),
    weight: plain_weight(with_a_say.map(found => found.weight)),
    effort: Effort {
      expanded: all.sum(found => found.effort.expanded),
      rival_expanded: all.sum(found => found.effort.rival_expanded),
      starts_compared: all.sum(found => found.effort.starts_compared),
      starts_left_out: all.sum(found => found.effort.starts_left_out),
    },
    lengths: Lengths {
      returned: all.sum(found => found.lengths.returned),
      cheapest: all.sum(found => found.lengths.cheapest),
    },
  }
}

// Each instance is a seed for a random world, and a limit on its states.
type Instances = List<(u64, u8)> where it.size <= 8

test "a summary agrees with adding up each name's findings at the end" (instances: Instances) {
  expect_plain_totals(instances.map(((seed, max_states)) => {
    checked_report(mixed_sample(seed), Options { max_states })
  }))
}

test "it agrees where each instance has a tolerance of its own" {
  for seed in 0..500 {
    expect_plain_totals(List.filled_by(3, i => {
      checked_report(mixed_sample(u64(3 * seed + i)), tolerant_options(seed + i))
    }))
  }
}

test "it agrees where each instance has places of its own" {
  for seed in 0..500 {
    expect_plain_totals(List.filled_by(3, i => {
      checked_report(mixed_sample(u64(3 * seed + i)), decimal_options(seed + i))
    }))
  }
}

fn expect_plain_totals(reports: [Report<Int>]) {
  groups = reports.flat_map(report => report.findings).group_by(found => found.name)
  summary = summary_of(reports)
  expect summary.by_name.keys() == groups.keys()
  for name, all in groups { expect summary.by_name[name] == plain_totals(all) }
}
