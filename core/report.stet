// Audits several estimates on one instance.
import ./bench { Bench }
import ./combination { Combination, combine, combines }
import ./findings { Findings }
import ./flaws { are_guesses_of, guesses_of }
import ./graph { Cost, Coverage }
import ./instance { Estimate, Instance, Options, Percent, Refusal }
import ./recommendation { beats, is_eligible, recommend }
import ./route { Route, reaches_goal }
import ./searches { is_fairly_judged }
import ./survey { Survey, no_route_is_cheaper }
import ./weighted { are_the_versions, weighted_versions }

pub type Report<State: Key + Copy + Owned> {
  // There's one for each estimate, in order.
  pub readonly findings: List<Findings<State>>,

  // This is none unless two or more estimates were free of overestimates.
  pub readonly combination: Combination<State>?,

  // Each estimate, and the combination, scaled by its weight, under a name such as "rows * 6/5"
  // or "(dx + dy) * 1.20". There's none for a weight that isn't a ratio, or is 1.
  pub readonly weighted: List<Findings<State>>,
  bench: Bench<State>,
}
  claim every i, row in @listed() {
    every j in 0..i { @listed()[j].name != row.name }
  }

pub fn compile<State: Key + Copy + Owned>(
  instance: Instance<State>,
  estimates: [Estimate<State>],
  options: Options,
) -> Report<State> fails Refusal<State> {
  claim if succeeds { is_about(result, instance, estimates, options) }

  check_names(estimates)
  bench = Bench.of(instance, options)
  var findings = List<Findings<State>>()
  for done, estimate in estimates {
    invariant findings.size == done

    guesses = guesses_of(bench.survey.space, estimate)
    findings.push(Findings.of(estimate.name, :supplied, guesses, bench))
  }

  combination = combine(findings, bench)
  weighted = weighted_versions(unweighted_rows(findings, combination), bench)
  Report { findings, combination, weighted, bench }
}

// Findings are looked up by name, so a second estimate of that name would go unseen.
fn check_names<State: Key + Copy + Owned>(estimates: [Estimate<State>]) fails Refusal<State> {
  claim if succeeds {
    every i, estimate in estimates {
      every j in 0..i { estimates[j].name != estimate.name }
    }
  }

  var names = Set<Text>()
  for estimate in estimates {
    if not names.add(estimate.name) { fail :duplicate_name(estimate.name) }
  }
}

pub fn Report.findings_for(self, name: Str) -> read Findings<State>? {
  @findings.first_where(found => found.name == name)
}

// Of the estimates, the combination and the weighted versions whose promise is within the limit and
// whose searches all finished, the one with the fewest expansions. A tie goes to the lower total
// cost, and then to the earlier one. There's none without a tolerance, or if searching with no
// estimate does better.
pub fn Report.recommended(self) -> read Findings<State>? {
  claim if result is some(best) {
    @tolerance() is some(tolerance)
      and is_eligible(best, tolerance)
      and not beats(@bench.blind, best.searches)
      and any row in @listed() { identical(row, best) }
  }

  claim every row in @listed() {
    if @tolerance() is some(tolerance) and is_eligible(row, tolerance) {
      if result is some(best) {
        not beats(row.searches, best.searches)
      } else {
        beats(@bench.blind, row.searches)
      }
    }
  }

  rows = @rows()
  rows[try recommend(rows, @bench.blind, try @tolerance())]
}

// All that was audited, in the order of the text's table.
internal fn Report.rows(self) -> List<read Findings<State>> {
  claim result.size == @listed().size and every i, row in @listed() { identical(result[i], row) }

  var rows = unweighted_rows(@findings, @combination)
  for found in @weighted { rows.push(found) }
  rows
}

fn unweighted_rows<State: Key + Copy + Owned>(
  supplied: [Findings<State>],
  combination: read Combination<State>?,
) -> List<read Findings<State>> {
  var rows = List<read Findings<State>>()
  for found in supplied { rows.push(found) }
  if combination is some(combined) { rows.push(combined.findings) }
  rows
}

// Whether the moves of every state that the starts lead to were explored.
pub fn Report.is_complete(self) -> Bool { @bench.survey.space.graph.is_complete() }

internal fn Report.tolerance(self) -> Percent? { @bench.options.tolerance }

internal fn Report.coverage(self) -> Coverage { @bench.survey.coverage }

// The states that were found. Unless the report is complete, some had no moves explored.
pub fn Report.state_count(self) -> Size { @bench.survey.space.states.size }

pub fn Report.move_count(self) -> Int { @bench.survey.space.graph.exits.sum(edges => edges.size) }

// The states from which no explored route leads to a goal.
pub fn Report.stranded_count(self) -> Int { @bench.survey.ways.count(way => way is none) }

// A cheapest route from a state to a goal, along explored moves. It's none if there's no such
// route, or the starts weren't seen to lead to the state.
pub fn Report.cheapest_route(self, state: State) -> Route<State>? {
  spec space = @surveyed().space
  claim if result is some(route) {
    route.start == state and reaches_goal(space.instance, route) and space.covers(route)
  }

  // There is one whenever an explored route leads to a goal, and none of those is cheaper.
  claim every other: Route<State> {
    if other.start == state and reaches_goal(space.instance, other) and space.covers(other) {
      result is some(route) and route.cost <= other.cost
    }
  } by {
    no_route_is_cheaper(@surveyed(), other)
  }

  @bench.survey.route_from(try @bench.survey.space.states.position(state))
}

internal spec fn Report.listed(self) -> [Findings<State>] { @originals() + @weighted }

spec fn Report.originals(self) -> [Findings<State>] {
  @findings + if @combination is some(combination) { [combination.findings] } else { [] }
}

internal spec fn Report.surveyed(self) -> Survey<State> { @bench.survey }

pub spec fn is_about<State: Key + Copy + Owned>(
  report: Report<State>,
  instance: Instance<State>,
  estimates: [Estimate<State>],
  options: Options,
) -> Bool {
  survey = report.surveyed()
  identical(survey.space.instance, instance)
    and survey.space.stops_at(options.max_states)
    and report.bench.options == options
    and report.bench.blind.size == instance.starts.size
    and (every i, search in report.bench.blind {
      search.start == instance.starts[i]
        and is_fairly_judged(search, survey, List<Cost>.filled(survey.ways.size, 0), options)
    })
    and report.findings.size == estimates.size
    and (every i, found in report.findings {
      found.name == estimates[i].name
        and found.are_right(survey, options)
        and are_guesses_of(found.guesses, survey.space, estimates[i])
    })
    and combines(report.combination, report.findings, survey, options)
    and are_the_versions(report.weighted, report.originals(), survey, options)
}
