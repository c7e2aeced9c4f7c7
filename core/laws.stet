// The rules of NOTES.md, stated about the user's own moves, goals and guesses. This file is only
// here for its proofs.
//
// An Audited is what `audit` claims to give: a report, with the arguments that it was made from.
// Each law takes a Candidate, so it holds for the combination and the weighted versions too.
part trade_laws

import ./astar
import ./decimals { has_places }
import ./distances { Way }
import ./findings { Findings, Verdict }
import ./fraction { Fraction }
import ./graph { Cost }
import ./instance { Estimate, Instance, Move, Options }
import ./names { names_factor }
import ./promise { Bound }
import ./ratio { Ratio }
import ./report { Report, is_about }
import ./rounding { is_rounding_of, rounded_weighting_supports_limit }
import ./route { Route, can_follow, moves_along, reaches_goal, state_after, total_cost }
import ./space { Space }
import ./survey { Survey, no_route_is_cheaper }
import ./weight { are_scaled, is_right_weight }
import ./weighted { is_version_of }

pub type Audited {
  pub readonly instance: Instance<Int>,
  pub readonly estimates: List<Estimate<Int>>,
  pub readonly options: Options,
  pub readonly report: Report<Int>,
}
  claim is_about(@report, @instance, @estimates, @options)

// One of the user's estimates, by position, their combination, or a weighted version. A version's
// original is an estimate's position, or none for the combination.
pub type Candidate = supplied(Size) | combined | weighted(position: Size, original: Size?)

spec fn Audited.has(self, which: Candidate) -> Bool {
  match which {
    :supplied(position) => position < @estimates.size
    :combined => @report.combination is not none
    :weighted(position, original) => position < @report.weighted.size
      and @original(original) is some(found)
      and is_version_of(@report.weighted[position], found, @report.surveyed(), @options)
  }
}

spec fn Audited.original(self, position: Size?) -> Findings<Int>? {
  if position is some(i) { @report.findings.get(i) } else { @report.combination?.findings }
}

spec fn Audited.findings(self, which: Candidate) -> Findings<Int> {
  require @has(which)

  match which {
    :supplied(position) => @report.findings[position]
    // The `require` rules out the `else`, but a spec function can't panic.
    :combined => @report.combination?.findings else @report.findings[0]
    :weighted(position, _) => @report.weighted[position]
  }
}

spec fn Audited.guess(self, which: Candidate, state: Int) -> Int {
  require @has(which)

  match which {
    :supplied(position) => @estimates[position].guess(state)
    :combined => @highest_guess(state, @estimates.size)
    :weighted(_, original) => {
      guess = if original is some(i) {
        @estimates[i].guess(state)
      } else {
        @highest_guess(state, @estimates.size)
      }

      if @original(original)?.weight is some(:factor(weight)) {
        weight.scales(guess)
      } else {
        guess
      }
    }
  }
}

// The highest guess among the first `count` estimates, apart from those that were caught.
spec fn Audited.highest_guess(self, state: Int, count: Int) -> Int {
  require 0 <= count <= @estimates.size
  claim result >= 0
  claim every i in 0..count { @was_caught(i) or @estimates[i].guess(state) <= result }
  claim result == 0
    or any i in 0..count { not @was_caught(i) and @estimates[i].guess(state) == result }

  if count == 0 { return 0 }
  before = @highest_guess(state, count - 1)
  if @was_caught(count - 1) { before } else { max(before, @estimates[count - 1].guess(state)) }
}

spec fn Audited.was_caught(self, position: Int) -> Bool {
  require 0 <= position < @estimates.size

  @report.findings[position].verdict == :overestimates
}

// Some moves from one of the starts.
pub data Walk { start: Int, moves: List<Move<Int>> }

internal spec fn Walk.leads_to(self, state: Int, instance: Instance<Int>) -> Bool {
  instance.starts.has(@start)
    and can_follow(instance, @start, @moves)
    and state_after(@start, @moves, @moves.size) == state
}

spec fn is_reachable(state: Int, instance: Instance<Int>) -> Bool {
  any walk: Walk { walk.leads_to(state, instance) }
}

internal spec fn leads_to_a_goal(instance: Instance<Int>) -> Bool {
  any state: Int { is_reachable(state, instance) and instance.is_goal(state) }
}

// Rule 1. A state that can't reach a goal has no such route, so it's never listed.
pub proof fn overestimates_have_cheaper_routes(audited: Audited, which: Candidate, position: Size) {
  require audited.has(which), position < audited.findings(which).overestimates.size

  spec over = audited.findings(which).overestimates[position]
  claim reaches_goal(audited.instance, over.route()) and over.route().start == over.state
  claim over.route().cost < audited.guess(which, over.state)
  claim is_reachable(over.state, audited.instance)

  found_is_reachable(audited.report.surveyed().space, over.state)
}

// Rule 2. Wherever the starts lead, that state's moves were explored.
pub proof fn certified_means_explored(audited: Audited, which: Candidate, walk: Walk, state: Int) {
  require audited.has(which), audited.findings(which).verdict.is_certified
  require walk.leads_to(state, audited.instance)

  spec space = audited.report.surveyed().space
  claim space.states.position(state) is some(node) and node < space.graph.exits.size

  complete_means_explored(audited, walk, state)
}

pub proof fn complete_means_explored(audited: Audited, walk: Walk, state: Int) {
  require audited.report.is_complete(), walk.leads_to(state, audited.instance)
  claim audited.report.surveyed().space.has_explored(state)

  stays_inside(audited.report.surveyed(), walk.start, walk.moves, walk.moves.size)
}

// The laws about routes to a goal are true of any estimate where there are none. So nothing is
// certified there, and no factor is called safe.
pub proof fn approval_needs_a_goal(audited: Audited, which: Candidate) {
  require audited.has(which)

  spec found = audited.findings(which)
  claim if found.verdict.is_certified or found.scale is :safe(_) | :unlimited {
    leads_to_a_goal(audited.instance)
  }

  goal_is_found(audited)
}

// With no route to exceed, such an instance can be left out of a summary's scale without harm.
pub proof fn no_goal_means_no_route(
  audited: Audited,
  which: Candidate,
  walk: Walk,
  route: Route<Int>,
) {
  require audited.has(which), audited.findings(which).verdict == :no_goal
  require walk.leads_to(route.start, audited.instance)
  claim not reaches_goal(audited.instance, route)

  if reaches_goal(audited.instance, route) {
    complete_means_explored(audited, walk, route.start)
    stays_inside(audited.report.surveyed(), route.start, route.moves, route.moves.size)
  }
}

// Rule 2 isn't kept by certifying nothing. If the starts lead to no more states than max_states,
// the instance is explored completely.
pub proof fn small_instances_are_complete(audited: Audited, states: [Int]) {
  require every state: Int {
    if is_reachable(state, audited.instance) { states.has(state) }
  }

  require states.size <= audited.options.max_states
  claim audited.report.is_complete()

  spec space = audited.report.surveyed().space
  prove every state in space.states.keys() { states.has(state) } by {
    found_is_reachable(space, state)
  }

  pigeonhole(space.states.keys(), state => state, states)
}

// And a verdict is never worse than the faults that are listed, which are all real.
pub proof fn verdicts_follow_the_faults(audited: Audited, which: Candidate) {
  require audited.has(which)

  spec found = audited.findings(which)
  claim found.verdict
    == if not found.overestimates.is_empty() {
      Verdict.overestimates
    } else if not audited.report.is_complete() {
      Verdict.undecided
    } else if not leads_to_a_goal(audited.instance) {
      Verdict.no_goal
    } else if not found.inconsistencies.is_empty() {
      Verdict.admissible
    } else {
      Verdict.consistent
    }

  goal_is_found(audited)
}

// Rule 3.
pub proof fn no_overestimate_is_missed(
  audited: Audited,
  which: Candidate,
  walk: Walk,
  route: Route<Int>,
) {
  require audited.has(which), audited.report.is_complete()
  require walk.leads_to(route.start, audited.instance), reaches_goal(audited.instance, route)
  claim if route.cost < audited.guess(which, route.start) {
    any over in audited.findings(which).overestimates { over.state == route.start }
  }

  is_no_cheaper(audited, walk, route)
}

pub proof fn certified_never_overestimates(
  audited: Audited,
  which: Candidate,
  walk: Walk,
  route: Route<Int>,
) {
  require audited.has(which), audited.findings(which).verdict.is_certified
  require walk.leads_to(route.start, audited.instance), reaches_goal(audited.instance, route)
  claim audited.guess(which, route.start) <= route.cost

  no_overestimate_is_missed(audited, which, walk, route)
}

// On a complete instance this covers every state that the starts lead to, by
// `complete_means_explored`.
pub proof fn no_inconsistency_is_missed(
  audited: Audited,
  which: Candidate,
  state: Int,
  move: Move<Int>,
) {
  require audited.has(which), audited.report.surveyed().space.has_explored(state)
  require audited.instance.moves(state).has(move)
  claim if audited.guess(which, state) > move.cost + audited.guess(which, move.to) {
    any step in audited.findings(which).inconsistencies { step.from == state and step.move == move }
  }
}

pub proof fn inconsistencies_are_real(audited: Audited, which: Candidate, position: Size) {
  require audited.has(which), position < audited.findings(which).inconsistencies.size

  spec step = audited.findings(which).inconsistencies[position]
  claim is_reachable(step.from, audited.instance)
    and audited.instance.moves(step.from).has(step.move)
  claim step.guess_before == audited.guess(which, step.from)
    and step.guess_after == audited.guess(which, step.move.to)
    and step.guess_before > step.move.cost + step.guess_after

  found_is_reachable(audited.report.surveyed().space, step.from)
}

pub proof fn consistent_holds_on_every_move(
  audited: Audited,
  which: Candidate,
  walk: Walk,
  state: Int,
  move: Move<Int>,
) {
  require audited.has(which), audited.findings(which).verdict == :consistent
  require walk.leads_to(state, audited.instance), audited.instance.moves(state).has(move)
  claim audited.guess(which, state) <= move.cost + audited.guess(which, move.to)

  complete_means_explored(audited, walk, state)
}

// Rule 4.
pub proof fn scaling_is_safe(audited: Audited, which: Candidate, walk: Walk, route: Route<Int>) {
  require audited.has(which)
  require walk.leads_to(route.start, audited.instance), reaches_goal(audited.instance, route)

  spec guess = audited.guess(which, route.start)
  spec scale = audited.findings(which).scale
  claim if scale is :safe(ratio) { guess >= 0 and ratio.times(guess) <= route.cost }
  claim if scale is :unlimited { guess == 0 and guess <= route.cost }

  // That isn't thanks to rounding, so it holds for any smaller factor too.
  claim if scale is :safe(ratio) { guess * ratio.numerator <= route.cost * ratio.denominator }

  if audited.report.is_complete() { is_no_cheaper(audited, walk, route) }
}

// Scaled by any larger factor, and before rounding, the estimate exceeds the cost of a real route
// from a state that the starts lead to. That holds even if the instance was cut short.
pub proof fn no_larger_factor_is_safe(
  audited: Audited,
  which: Candidate,
  limit: Ratio,
  larger: Ratio,
) {
  require audited.has(which), limit.is_below(larger)
  require audited.findings(which).scale == :safe(limit)
    or audited.findings(which).scale == :at_most(limit)

  spec survey = audited.report.surveyed()
  spec node = tightest_node(survey.ways, audited.findings(which).guesses, limit)
  spec state = survey.space.states.key_at(node)
  claim is_reachable(state, audited.instance)
  claim audited.report.cheapest_route(state) is some(route)
    and route.start == state
    and reaches_goal(audited.instance, route)
    and audited.guess(which, state) * larger.numerator > route.cost * larger.denominator

  found_is_reachable(survey.space, state)
}

// The node that sets the limit. Its guess, once scaled, is exactly its cost.
spec fn tightest_node(ways: [Way?], guesses: [Cost], limit: Ratio) -> Int {
  require ways.size == guesses.size

  range_list(0, guesses.size).first_where(node => {
    guesses[node] > 0
      and ways[node] is some(way)
      and guesses[node] * limit.numerator == way.cost * limit.denominator
  }) else 0
}

// Rule 5.
pub proof fn detours_are_real(audited: Audited, which: Candidate, position: Size) {
  require audited.has(which), position < audited.findings(which).searches.size

  spec search = audited.findings(which).searches[position]
  claim if search.outcome is :detour(returned, cheaper) {
    reaches_goal(audited.instance, returned)
      and reaches_goal(audited.instance, cheaper)
      and returned.start == search.start
      and cheaper.start == search.start
      and cheaper.cost < returned.cost
  }
}

// A search is reported with the route that A* returned, given the estimate's guesses and the user's
// options. So a detour is never made up, and a longer route is never passed off at a cheaper cost.
pub proof fn searches_are_reported(audited: Audited, which: Candidate, position: Size) {
  require audited.has(which), position < audited.instance.starts.size

  spec found = audited.findings(which)
  spec start = audited.instance.starts[position]
  spec space = audited.report.surveyed().space
  claim found.searches.size == audited.instance.starts.size
    and found.searches[position].start == start
  claim space.states.position(start) is some(node) and {
    outcome = found.searches[position].outcome
    if astar.run(space.graph, found.guesses, node, audited.options).ending is :found(exits) {
      moves = moves_along(audited.instance, start, exits)
      (outcome is :found(cost) and cost == total_cost(moves))
        or (outcome is :detour(returned, _) and returned.moves == moves)
    } else {
      outcome is not :found(_) | :detour(_, _)
    }
  }
}

// If a route to a goal was explored, a search that finished either cost no more or is a detour. On
// a complete instance, that goes for every route.
pub proof fn no_detour_is_missed(
  audited: Audited,
  which: Candidate,
  position: Size,
  other: Route<Int>,
) {
  require audited.has(which), position < audited.findings(which).searches.size

  spec search = audited.findings(which).searches[position]
  spec survey = audited.report.surveyed()

  require other.start == search.start, reaches_goal(audited.instance, other)
  require audited.report.is_complete() or survey.space.covers(other)

  claim search.outcome is not :no_route
  claim if search.outcome is :found(cost) { cost <= other.cost }
  claim if search.outcome is :detour(_, cheaper) { cheaper.cost <= other.cost }

  if audited.report.is_complete() {
    is_covered(audited, Walk { start: search.start, moves: [] }, other)
  }

  no_route_is_cheaper(survey, other)
}

// Rule 6. Combining never brings in an overestimate, so on a complete instance that has a goal it's
// always certified.
pub proof fn combination_is_sound(audited: Audited) {
  require audited.has(:combined)
  claim audited.findings(:combined).overestimates.is_empty()
  claim audited.findings(:combined).verdict.is_certified
    == (audited.report.is_complete() and leads_to_a_goal(audited.instance))

  goal_is_found(audited)

  // Some member makes the same guess, and would have been caught there.
  spec survey = audited.report.surveyed()
  prove every node, guess in audited.findings(:combined).guesses {
    if survey.ways[node] is some(way) { guess <= way.cost }
  }
}

// Rule 8. On a complete instance, `cheapest_route` has a route from wherever a goal can be reached,
// and no route at all is cheaper. Its own claims say the same of the explored part of any instance.
pub proof fn cheapest_route_is_cheapest(audited: Audited, walk: Walk, other: Route<Int>) {
  require audited.report.is_complete()
  require walk.leads_to(other.start, audited.instance), reaches_goal(audited.instance, other)
  claim audited.report.cheapest_route(other.start) is some(route)
    and route.start == other.start
    and reaches_goal(audited.instance, route)
    and route.cost <= other.cost

  is_covered(audited, walk, other)
}

// Rule 10. However many states the starts lead to, max_states bounds those that are kept. Only the
// moves of the last state to be explored can go beyond it.
pub proof fn kept_states_are_bounded(audited: Audited, most_moves: Int) {
  require every state: Int { audited.instance.moves(state).size <= most_moves }
  claim audited.report.state_count()
    <= Set.of(audited.instance.starts).size + 4 * audited.options.max_states + most_moves
}

// Whichever the candidate is, its findings are about its own guesses.
proof fn is_audited(audited: Audited, which: Candidate) {
  require audited.has(which)

  about audited.findings(which)

  spec survey = audited.report.surveyed()
  claim audited.findings(which).are_right(survey, audited.options)
  claim every node, guess in audited.findings(which).guesses {
    guess == audited.guess(which, survey.space.states.key_at(node))
  }
}

internal proof fn is_no_cheaper(audited: Audited, walk: Walk, route: Route<Int>) {
  require audited.report.is_complete()
  require walk.leads_to(route.start, audited.instance), reaches_goal(audited.instance, route)

  spec survey = audited.report.surveyed()
  claim survey.space.states.position(route.start) is some(node)
    and survey.ways[node] is some(way)
    and way.cost <= route.cost

  is_covered(audited, walk, route)
  no_route_is_cheaper(survey, route)
}

proof fn is_covered(audited: Audited, walk: Walk, route: Route<Int>) {
  require audited.report.is_complete()
  require walk.leads_to(route.start, audited.instance), reaches_goal(audited.instance, route)

  spec survey = audited.report.surveyed()
  claim survey.space.covers(route)

  complete_means_explored(audited, walk, route.start)
  prove every i in 0..route.moves.size {
    survey.space.has_explored(state_after(route.start, route.moves, i))
  } by {
    stays_inside(survey, route.start, route.moves, i)
  }
}

// In a complete survey, no move leads out of the explored states.
proof fn stays_inside(survey: Survey<Int>, start: Int, moves: [Move<Int>], count: Int) {
  require survey.space.graph.is_complete(), survey.space.states.has(start)
  require can_follow(survey.space.instance, start, moves), 0 <= count <= moves.size
  claim survey.space.states.has(state_after(start, moves, count))

  if count > 0 { stays_inside(survey, start, moves, count - 1) }
}

proof fn found_is_reachable(space: Space<Int>, state: Int) {
  require space.states.has(state)
  claim is_reachable(state, space.instance)

  if space.states.position(state) is some(node) {
    prove walk_to(space, node).leads_to(state, space.instance)
  }
}

// A complete report has found a goal just if the starts lead to one.
proof fn goal_is_found(audited: Audited) {
  spec space = audited.report.surveyed().space
  claim if audited.report.is_complete() {
    space.graph.has_goal() == leads_to_a_goal(audited.instance)
  }

  if space.graph.is_goal.find(true) is some(node) {
    found_is_reachable(space, space.states.key_at(node))
  } else if audited.report.is_complete() {
    prove every state: Int {
      every walk: Walk {
        if walk.leads_to(state, audited.instance) { not audited.instance.is_goal(state) }
      }
    } by {
      complete_means_explored(audited, walk, state)
    }
  }
}

// Goes back through ever earlier nodes until it comes to a start.
spec fn walk_to(space: Space<Int>, node: Size) -> Walk {
  require node < space.states.size
  claim result.leads_to(space.states.key_at(node), space.instance) and result.moves.size <= node
  decreases node

  state = space.states.key_at(node)
  earlier = space.graph.exits[..min(node, space.graph.exits.size)]
  from = earlier.find_where(edges => edges.any(edge => edge.to == node))
    else return Walk { start: state, moves: [] }
  exit = earlier[from].find_where(edge => edge.to == node) else 0
  before = walk_to(space, from)
  Walk {
    start: before.start,
    moves: before.moves + [space.instance.moves(space.states.key_at(from))[exit]],
  }
}
