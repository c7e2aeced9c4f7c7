// Rule 9, about the one scale, promise and weight that a summary gives an estimate on all its
// instances. Like laws.stet, this file is only here for its proofs.
import ./findings { Findings }
import ./graph { Cost }
import ./laws {
  Audited, Walk, is_no_cheaper, looser_is_kept, no_goal_means_no_route, promise_is_kept,
  scaling_is_safe, weight_keeps_within_the_limit,
}
import ./promise { follows_from }
import ./ratio { Ratio }
import ./route { Route, reaches_goal, total_cost }
import ./scale { Scale }
import ./summary { Summary, Totals }
import ./weight { Weight, are_scaled }

// A summary, with the audits whose reports were added to it.
pub type Summarized { audits: List<Audited>, summary: Summary }
  claim every audited in @audits {
    every found in audited.report.findings {
      @summary.by_name.get(found.name) is some(totals) and heeds(totals, found)
    }
  }

  // Each limit comes from one of the instances, so `no_larger_factor_is_safe` holds of it there.
  claim every name: Text {
    if @summary.by_name.get(name) is some(totals) and totals.scale.limit() is some(limit) {
      any audited in @audits {
        any found in audited.report.findings { found.name == name and found.scale.limit() == limit }
      }
    }
  }

  // An estimate has no scale until it meets an instance that has a goal or was cut short.
  claim every name: Text {
    if @summary.by_name.get(name) is some(totals) {
      totals.no_goal_on <= totals.instances
        and if totals.has_instance_with_a_say() {
          any audited in @audits {
            any found in audited.report.findings {
              found.name == name and found.verdict != :no_goal
            }
          }
        } else {
          totals.scale == :unknown
        }
    }
  }

  // After that, only an instance that was cut short can leave no factor safe. So the scale doesn't
  // depend on the instances with no goal, or on the order.
  claim every name: Text {
    if @summary.by_name.get(name) is some(totals) and totals.has_instance_with_a_say() {
      totals.scale.is_safe() or any audited in @audits {
        not audited.report.is_complete()
          and any found in audited.report.findings { found.name == name }
      }
    }
  }

// Unless the findings had no goal, the totals' scale and weight are at least as strict as theirs,
// and the totals promise no more than they do.
spec fn heeds(totals: Totals, found: Findings<Int>) -> Bool {
  found.verdict == :no_goal
    or (totals.has_instance_with_a_say()
      and totals.scale.is_within(found.scale)
      and follows_from(totals.promise, found.promise)
      and totals.weight.is_within(found.weight))
}

// These two are all that a user can do to a Summary, so the claims hold of every one.
pub fn Summarized.new() -> Summarized { Summarized { audits: [], summary: Summary() } }

pub fn Summarized.add(edit self, take audited: Audited) {
  spec before = @summary.by_name
  @summary.add(audited.report)
  prove every found in audited.report.findings {
    @summary.by_name.get(found.name) is some(totals) and heeds(totals, found)
  }

  prove every earlier in @audits {
    every found in earlier.report.findings {
      @summary.by_name.get(found.name) is some(totals) and heeds(totals, found)
    }
  } by {
    if before.get(found.name) is some(was) and @summary.by_name.get(found.name) is some(now) {
      if found.verdict != :no_goal and was.scale != now.scale {
        within_is_transitive(now.scale, was.scale, found.scale)
      }

      promises_are_transitive(now.promise, was.promise, found.promise)
      weights_are_transitive(now.weight, was.weight, found.weight)
    }
  }

  @audits.push(audited)
}

pub proof fn summary_scale_is_safe(
  summarized: Summarized,
  instance: Size,
  position: Size,
  walk: Walk,
  route: Route<Int>,
) {
  require instance < summarized.audits.size

  spec audited = summarized.audits[instance]

  require position < audited.estimates.size
  require walk.leads_to(route.start, audited.instance), reaches_goal(audited.instance, route)

  spec estimate = audited.estimates[position]
  spec guess = estimate.guess(route.start)
  spec scale = summarized.summary.by_name[estimate.name].scale
  claim summarized.summary.by_name.has(estimate.name)
  claim if scale is :safe(ratio) { guess >= 0 and ratio.times(guess) <= route.cost }
  claim if scale is :unlimited { guess == 0 }

  scaling_is_safe(audited, :supplied(position), walk, route)
  if audited.report.findings[position].verdict == :no_goal {
    no_goal_means_no_route(audited, :supplied(position), walk, route)
  }

  spec own = audited.report.findings[position].scale
  prove scale.is_within(own)
  if scale is :safe(ratio) and own is :safe(limit) { less_is_safe(guess, route.cost, ratio, limit) }
}

pub proof fn summary_promise_is_kept(
  summarized: Summarized,
  instance: Size,
  position: Size,
  walk: Walk,
  other: Route<Int>,
) {
  require instance < summarized.audits.size

  spec audited = summarized.audits[instance]

  require position < audited.estimates.size
  require walk.leads_to(other.start, audited.instance), reaches_goal(audited.instance, other)

  spec found = audited.report.findings[position]
  spec totals = summarized.summary.by_name[audited.estimates[position].name]
  claim if totals.promise is some(promise)
      and audited.search(found.guesses, other.start) is some(moves) {
    total_cost(moves) * promise.denominator <= other.cost * promise.numerator
  }

  promise_is_kept(audited, :supplied(position), walk, other)
  if found.verdict == :no_goal {
    no_goal_means_no_route(audited, :supplied(position), walk, other)
  }

  prove follows_from(totals.promise, found.promise)
  if totals.promise is some(promise)
      and found.promise is some(own)
      and audited.search(found.guesses, other.start) is some(moves) {
    is_no_cheaper(audited, walk, other)

    // The search keeps the instance's own promise, and the summary's is no lower.
    looser_is_kept(total_cost(moves), other.cost, own, promise.numerator, promise.denominator)
  }
}

// Scaled by the summary's weight or less, the estimate keeps within each instance's own limit.
pub proof fn summary_weight_keeps_within_the_limit(
  summarized: Summarized,
  instance: Size,
  position: Size,
  factor: Ratio,
  scaled: [Cost],
  walk: Walk,
  other: Route<Int>,
) {
  require instance < summarized.audits.size

  spec audited = summarized.audits[instance]

  require position < audited.estimates.size
  require walk.leads_to(other.start, audited.instance), reaches_goal(audited.instance, other)

  spec found = audited.report.findings[position]
  spec totals = summarized.summary.by_name[audited.estimates[position].name]

  require totals.weight.allows(factor), are_scaled(scaled, found.guesses, factor)

  claim audited.options.tolerance is some(tolerance)
    and if audited.search(scaled, other.start) is some(moves) {
      100 * total_cost(moves) <= (100 + tolerance) * other.cost
    }

  if found.verdict == :no_goal {
    no_goal_means_no_route(audited, :supplied(position), walk, other)
  }

  prove totals.weight.is_within(found.weight)
  weight_keeps_within_the_limit(audited, :supplied(position), factor, scaled, walk, other)
}

proof fn promises_are_transitive(a: Ratio?, b: Ratio?, c: Ratio?) {
  claim if follows_from(a, b) and follows_from(b, c) { follows_from(a, c) }
}

proof fn weights_are_transitive(a: Weight, b: Weight, c: Weight) {
  claim if a.is_within(b) and b.is_within(c) { a.is_within(c) }
}

proof fn within_is_transitive(a: Scale, b: Scale, c: Scale) {
  require a.is_within(b), b.is_within(c)
  claim a.is_within(c)
}

proof fn less_is_safe(guess: Int, cost: Int, ratio: Ratio, limit: Ratio) {
  require guess >= 0, guess * limit.numerator <= cost * limit.denominator
  require ratio.numerator * limit.denominator <= limit.numerator * ratio.denominator
  claim guess * ratio.numerator / ratio.denominator <= cost
}
