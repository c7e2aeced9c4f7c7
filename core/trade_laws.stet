// The rules about trading route length for search effort.
part of laws

// The moves that A* returns from a state with the audit's options, if it returns any. `guesses` has
// a guess for each state that was found.
internal spec fn Audited.search(self, guesses: [Cost], state: Int) -> [Move<Int>]? {
  space = @report.surveyed().space
  node = try space.states.position(state)
  if guesses.size != space.states.size { return none }
  :found(exits) = astar.run(space.graph, guesses, node, @options).ending else return none
  moves_along(@instance, state, exits)
}

// Rule 11. It holds against any route at all, and so against the cheapest.
pub proof fn promise_is_kept(audited: Audited, which: Candidate, walk: Walk, other: Route<Int>) {
  require audited.has(which)
  require walk.leads_to(other.start, audited.instance), reaches_goal(audited.instance, other)

  spec found = audited.findings(which)
  claim if found.promise is some(promise)
      and audited.search(found.guesses, other.start) is some(moves) {
    total_cost(moves) * promise.denominator <= other.cost * promise.numerator
  }

  if found.promise is some(promise) {
    spec ratio = Fraction { numerator: promise.numerator, denominator: promise.denominator }
    bound_is_kept(audited, found.guesses, ratio, walk, other)
  }
}

// Scaled by its weight or less, an estimate keeps its routes within the limit.
pub proof fn weight_keeps_within_the_limit(
  audited: Audited,
  which: Candidate,
  factor: Ratio,
  scaled: [Cost],
  walk: Walk,
  other: Route<Int>,
) {
  require audited.has(which)
  require walk.leads_to(other.start, audited.instance), reaches_goal(audited.instance, other)

  spec found = audited.findings(which)

  require found.weight.allows(factor), are_scaled(scaled, found.guesses, factor)

  claim audited.options.tolerance is some(tolerance)
    and if audited.search(scaled, other.start) is some(moves) {
      100 * total_cost(moves) <= (100 + tolerance) * other.cost
    }

  spec survey = audited.report.surveyed()
  rounded_weighting_supports_limit(
    found.weight, factor, scaled, survey.space.graph, survey.ways, found.guesses, audited.options,
  )
  if audited.options.tolerance is some(tolerance) {
    bound_is_kept(
      audited,
      scaled,
      Fraction { numerator: 100 + tolerance, denominator: 100 },
      walk,
      other,
    )
  }
}

// Rule 13, for the weight.
pub proof fn rounded_weight_is_close(audited: Audited, which: Candidate) {
  require audited.has(which)

  spec found = audited.findings(which)
  spec survey = audited.report.surveyed()
  claim if audited.options.weight_places is some(places) and found.weight is :factor(rounded) {
    any exact: Ratio {
      is_right_weight(
        :factor(exact),
        survey.space.graph,
        survey.ways,
        found.guesses,
        audited.options,
      ) and are_close(rounded, exact, places)
    }
  }

  if audited.options.weight_places is some(places) and found.weight is :factor(rounded) {
    prove every exact: Ratio {
      if is_rounding_of(
        rounded, exact, survey.space.graph, survey.ways, found.guesses, audited.options,
      ) {
        are_close(rounded, exact, places)
      }
    }
  }
}

// Whether they differ by less than one in the last place.
spec fn are_close(a: Ratio, b: Ratio, places: Int) -> Bool {
  gap = (a.numerator * b.denominator - b.numerator * a.denominator) * 10.power(places)
  -a.denominator * b.denominator < gap < a.denominator * b.denominator
}

// Every weighted version is a Candidate, so the other laws hold for it.
pub proof fn versions_have_originals(audited: Audited, position: Size) {
  require position < audited.report.weighted.size
  claim audited.has(:weighted(position, none))
    or any i in 0..audited.estimates.size { audited.has(:weighted(position, i)) }
}

// Rule 13, for the name. The other laws are about these same guesses.
pub proof fn names_give_the_audited_factor(audited: Audited, position: Size, original: Size?) {
  require audited.has(:weighted(position, original))

  spec version = audited.report.weighted[position]
  claim if audited.options.weight_places is some(places) {
    audited.original(original) is some(found)
      and found.weight is :factor(factor)
      and names_factor(version.name, found.name, factor, places)
      and are_scaled(version.guesses, found.guesses, factor)
  }

  spec survey = audited.report.surveyed()
  if audited.original(original) is some(found)
      and found.weight is :factor(factor)
      and audited.options.weight_places is some(places) {
    prove every exact: Ratio {
      if is_rounding_of(
        factor, exact, survey.space.graph, survey.ways, found.guesses, audited.options,
      ) {
        has_places(factor, places)
      }
    }
  }
}

// Rule 12, for the weighted versions.
pub proof fn versions_keep_within_the_limit(audited: Audited, position: Size, original: Size?) {
  require audited.has(:weighted(position, original))
  claim audited.options.tolerance is some(tolerance)
    and audited.report.weighted[position].promise is some(promise)
    and 100 * promise.numerator <= (100 + tolerance) * promise.denominator

  spec survey = audited.report.surveyed()
  spec version = audited.report.weighted[position]
  if audited.original(original) is some(found)
      and found.weight is :factor(factor)
      and audited.options.tolerance is some(tolerance) {
    prove found.are_right(survey, audited.options)
    rounded_weighting_supports_limit(
      found.weight, factor, version.guesses, survey.space.graph, survey.ways, found.guesses,
      audited.options,
    )
  }
}

// Rule 12, for the recommendation, and what it means for a user. That is one of the candidates, so
// its routes keep within the limit from every state.
pub proof fn recommendation_keeps_within_the_limit(
  audited: Audited,
  walk: Walk,
  other: Route<Int>,
) {
  require walk.leads_to(other.start, audited.instance), reaches_goal(audited.instance, other)
  claim if audited.report.recommended() is some(best) {
    audited.options.tolerance is some(tolerance)
      and best.promise is some(promise)
      and 100 * promise.numerator <= (100 + tolerance) * promise.denominator
      and if audited.search(best.guesses, other.start) is some(moves) {
        100 * total_cost(moves) <= (100 + tolerance) * other.cost
      }
  }

  if audited.report.recommended() is some(best) and best.promise is some(promise) {
    prove best.are_right(audited.report.surveyed(), audited.options)
    is_no_cheaper(audited, walk, other)
    spec ratio = Fraction { numerator: promise.numerator, denominator: promise.denominator }
    bound_is_kept(audited, best.guesses, ratio, walk, other)
    if audited.search(best.guesses, other.start) is some(moves)
        and audited.options.tolerance is some(tolerance) {
      looser_is_kept(total_cost(moves), other.cost, promise, 100 + tolerance, 100)
    }
  }
}

// The rest of rule 12.
pub proof fn recommendation_is_no_worse_than_none(audited: Audited) {
  claim if audited.report.recommended() is some(best) {
    best.searches.sum(search => search.expanded)
      <= audited.instance.starts.sum(start => audited.expanded_with_no_estimate(start))
  }
}

spec fn Audited.expanded_with_no_estimate(self, start: Int) -> Int {
  space = @report.surveyed().space
  node = space.states.position(start) else return 0
  astar.run(space.graph, List<Cost>.filled(space.states.size, 0), node, @options).expanded
}

// The advice to search with no estimate keeps within any limit, from every state.
pub proof fn no_estimate_finds_a_cheapest_route(audited: Audited, walk: Walk, other: Route<Int>) {
  require audited.report.is_complete()
  require walk.leads_to(other.start, audited.instance), reaches_goal(audited.instance, other)

  spec zeros = List<Cost>.filled(audited.report.state_count(), 0)
  claim if audited.search(zeros, other.start) is some(moves) { total_cost(moves) <= other.cost }

  bound_is_kept(audited, zeros, Fraction { numerator: 1, denominator: 1 }, walk, other)
}

proof fn bound_is_kept(
  audited: Audited,
  guesses: [Cost],
  ratio: Fraction,
  walk: Walk,
  other: Route<Int>,
) {
  spec survey = audited.report.surveyed()
  spec bound = Bound { ratio, ways: survey.ways }

  require bound.applies(survey.space.graph, guesses, audited.options.reopens)
  require walk.leads_to(other.start, audited.instance), reaches_goal(audited.instance, other)

  claim if audited.search(guesses, other.start) is some(moves) {
    total_cost(moves) * ratio.denominator <= other.cost * ratio.numerator
  }

  is_no_cheaper(audited, walk, other)
  if survey.space.states.position(other.start) is some(node)
      and astar.run(survey.space.graph, guesses, node, audited.options).ending is :found(exits) {
    costs_agree(survey.space, node, exits, exits.size)
  }
}

internal proof fn looser_is_kept(cost: Int, cheapest: Int, promise: Ratio, over: Int, under: Int) {
  require cheapest >= 0, cost * promise.denominator <= cheapest * promise.numerator
  require under >= 1, promise.numerator * under <= over * promise.denominator
  claim cost * under <= cheapest * over
}

// The moves along the first `count` exits cost what those edges do.
proof fn costs_agree(space: Space<Int>, node: Size, exits: [Size], count: Int) {
  require node < space.states.size, 0 <= count <= exits.size
  require space.graph.cost_along(node, exits) is not none

  spec start = space.states.key_at(node)
  spec moves = moves_along(space.instance, start, exits[..count])
  claim space.states.position(state_after(start, moves, moves.size)) is some(at)
    and space.graph.cost_along(at, exits[count..]) is some(rest)
    and space.graph.cost_along(node, exits) == total_cost(moves) + rest

  if count > 0 { costs_agree(space, node, exits, count - 1) }
}
