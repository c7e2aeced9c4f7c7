// All that an audit finds out about one estimate on one instance.
import ./bench { Bench }
import ./distances { a_way_needs_a_goal }
import ./effort { Effort }
import ./flaws {
  Inconsistency, Overestimate, are_the_inconsistencies, find_inconsistencies, find_overestimates,
}
import ./graph { Cost, Coverage }
import ./instance { Options }
import ./lengths { Lengths }
import ./promise { is_least_promise, promise_for }
import ./ratio { Ratio }
import ./rounding { is_rightly_rounded, rounded_weight }
import ./scale { Scale, is_tightest, tightest_ratio }
import ./searches { Search, is_fairly_judged, search_all }
import ./survey { Survey }
import ./weight { Weight, weight_for }

// An estimate that's `admissible` never overestimates, but it has inconsistent steps, so A* needs
// to reopen states to be sure of a cheapest route. With one that's `consistent`, it doesn't.
// `undecided` means that no overestimate was found, but some states weren't explored. `no_goal`
// means that they all were and none is a goal, so there was no true cost to compare a guess with.
pub table Verdict | is_certified: Bool {
  consistent      | true
  admissible      | true
  overestimates   | false
  undecided       | false
  no_goal         | false
}

table verdict_for(has_overestimate: Bool, coverage: Coverage, has_inconsistency: Bool) -> Verdict {
  true  | _          | _     => :overestimates
  false | :cut_short | _     => :undecided
  false | :no_goal   | _     => :no_goal
  false | :settled   | true  => :admissible
  false | :settled   | false => :consistent
}

// The three kinds of row. A weighted version's guesses are its original's times the factor.
pub type Origin = supplied | combined | weighted(factor: Ratio)

pub type Findings<State: Key + Copy + Owned> {
  pub readonly name: Text,
  pub readonly verdict: Verdict,

  // Both of these are in the order that their states were found, so nearest to the starts first.
  pub readonly overestimates: List<Overestimate<State>>,
  pub readonly inconsistencies: List<Inconsistency<State>>,
  pub readonly scale: Scale,

  // From any state, a search's route costs at most this many times the cheapest.
  pub readonly promise: Ratio?,
  pub readonly weight: Weight,

  // There's a search for each start, in order. `effort` compares them with having no estimate.
  pub readonly searches: List<Search<State>>,
  pub readonly effort: Effort,
  pub readonly lengths: Lengths,

  // The estimate's guess at each node.
  internal guesses: List<Cost>,
  internal origin: Origin,
}

internal fn Findings.of(
  name: Str,
  origin: Origin,
  take guesses: List<Cost>,
  bench: Bench<State>,
) -> Findings<State> {
  claim result.name == name and result.guesses == old guesses
  claim result.are_right(bench.survey, bench.options)

  Bench { survey, options, blind } = bench
  graph = survey.space.graph
  prove every node, way in survey.ways { graph.has_goal() or way is none } by {
    a_way_needs_a_goal(graph, survey.ways, node)
  }

  overestimates = find_overestimates(survey, guesses)
  inconsistencies = find_inconsistencies(survey.space, guesses)
  tightest = tightest_ratio(survey.ways, guesses)

  is_settled = survey.coverage == :settled
  var promise: Ratio? = none, weight = Weight.unknown
  if is_settled {
    promise = promise_for(graph, survey.ways, guesses, tightest, options.reopens)
    exact = weight_for(graph, survey.ways, guesses, tightest, options)
    weight = rounded_weight(exact, graph, survey.ways, guesses, options)
  }

  searches = search_all(survey, guesses, options)
  effort = Effort.between(searches, blind)
  lengths = Lengths.of(searches)
  Findings {
    name,
    verdict: verdict_for(
      not overestimates.is_empty(),
      survey.coverage,
      not inconsistencies.is_empty(),
    ),
    overestimates,
    inconsistencies,
    scale: Scale.of(tightest, is_settled),
    promise,
    weight,
    searches,
    effort,
    lengths,
    guesses,
    origin,
  }
}

// The overestimate that's furthest above its route's cost. A tie goes to the first.
pub fn Findings.worst_overestimate(self) -> Overestimate<State>? {
  @overestimates.min_by(over => over.cost - over.guess)
}

// The searches that returned a longer route than they could have.
pub fn Findings.detours(self) -> List<Search<State>> {
  @searches.filter(search => search.outcome is :detour(_, _))
}

// The detour with the highest ratio of returned to cheapest cost. A tie goes to the first.
pub fn Findings.worst_detour(self) -> Search<State>? {
  var worst: Size? = none, worst_returned = 1, worst_cheapest = 1
  for i, search in @searches {
    :detour(returned, cheaper) = search.outcome else continue

    // Without division, a cheapest cost of 0 comes out worst of all.
    if i128(returned.cost) * worst_cheapest <= i128(worst_returned) * cheaper.cost { continue }
    worst = i
    worst_returned = returned.cost
    worst_cheapest = cheaper.cost
  }

  @searches[try worst]
}

// What the findings promise about the survey. laws.stet turns that into promises about the
// instance.
internal spec fn Findings.are_right(self, survey: Survey<State>, options: Options) -> Bool {
  space = survey.space
  if @guesses.size != space.states.size { return false }

  // These don't use the survey's `coverage`, so that a slip in that would be caught.
  is_complete = space.graph.exits.size == space.states.size
  has_goal = any is_goal in space.graph.is_goal { is_goal }
  is_settled = is_complete and has_goal
  are_real = every over in @overestimates {
    identical(over.instance(), space.instance)
      and space.states.position(over.state) is some(node)
      and over.guess == @guesses[node]
      and survey.ways[node]?.cost == over.cost
  }

  are_all_listed = every node, guess in @guesses {
    if survey.ways[node] is some(way) and way.cost < guess {
      any over in @overestimates { over.state == space.states.key_at(node) }
    }
  }

  is_scale_right = match @scale {
    :safe(ratio) => is_settled and is_tightest(ratio, survey.ways, @guesses)
    :unlimited => is_settled and is_tightest(none, survey.ways, @guesses)
    :at_most(ratio) => not is_complete and is_tightest(ratio, survey.ways, @guesses)
    :unknown => not is_settled and is_tightest(none, survey.ways, @guesses)
  }

  is_promise_right = if is_settled {
    is_least_promise(@promise, space.graph, survey.ways, @guesses, options.reopens)
  } else {
    @promise is none
  }

  are_real
    and are_all_listed
    and are_the_inconsistencies(@inconsistencies, space, @guesses)
    and is_scale_right
    and is_promise_right
    and @lengths.are_totals_of(@searches)
    and (@weight == :unknown
      or (is_settled and is_rightly_rounded(@weight, space.graph, survey.ways, @guesses, options)))
    and @verdict.is_certified == (is_settled and @overestimates.is_empty())
    and (@verdict == :no_goal) == (is_complete and not has_goal)
    and (@verdict == :overestimates) == not @overestimates.is_empty()
    and (@verdict == :consistent) == (@verdict.is_certified and @inconsistencies.is_empty())
    and @searches.size == space.instance.starts.size
    and every i, search in @searches {
      search.start == space.instance.starts[i]
        and is_fairly_judged(search, survey, @guesses, options)
    }
}
