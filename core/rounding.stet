// Rounds a weight to the decimal places that were asked for, without letting it break the limit.
part rounding_proof

import ./conditions {
  falls_meet_limit_after_rounding, guesses_meet_limit_after_rounding, lines_up,
  meets_limit_after_rounding, move_meets_limit_after_rounding, supports_promise,
}
import ./decimals { is_in_units, nearest_units, round_to, units_below }
import ./distances { Way }
import ./fraction { Fraction }
import ./graph { Cost, Graph }
import ./instance { Options }
import ./ratio { Ratio }
import ./weight {
  Weight, allowance_for, are_scaled, is_right_weight, limit_for, weighting_supports_limit,
}

// Rounds to the nearest, unless that's up and would break the limit. Then it rounds down.
pub fn rounded_weight(
  weight: Weight,
  graph: Graph,
  ways: [Way?],
  guesses: [Cost],
  options: Options,
) -> Weight {
  proved require weight == :unknown or is_right_weight(weight, graph, ways, guesses, options)
  claim if options.weight_places is none or weight is not :factor(_) { result == weight }
  claim result == :unknown or is_rightly_rounded(result, graph, ways, guesses, options)

  places = options.weight_places else return weight
  tolerance = options.tolerance else return weight
  :factor(exact) = weight else return weight

  nearest = round_to(exact, places, :half_up) else return :unknown
  if not exact.is_below(nearest) { return :factor(nearest) }

  // The scaled guesses are rounded down, which may leave room for a factor above the exact weight.
  limit = limit_for(tolerance)
  has_room = if options.reopens {
    rounded_guesses_have_room(nearest, limit, ways, guesses)
  } else {
    rounded_falls_have_room(nearest, limit, graph, ways, guesses)
  }

  :factor(if has_room { nearest } else { round_to(exact, places, :floor) else return :unknown })
}

// This and the next say whether the factor, and every smaller one, keeps within the limit.
fn rounded_guesses_have_room(
  factor: Ratio,
  limit: Fraction,
  ways: [Way?],
  guesses: [Cost],
) -> Bool {
  proved require ways.size == guesses.size
  claim result == every lower: Ratio {
    if not factor.is_below(lower) {
      guesses_meet_limit_after_rounding(lower, limit, ways, guesses)
    }
  }

  for node, guess in guesses {
    way = ways[node] else continue
    if factor.times(guess) > allowance_for(way.cost, limit) { return false }
  }

  prove every lower: Ratio {
    if not factor.is_below(lower) {
      every guess in guesses { lower.scales(guess) <= factor.scales(guess) }
    }
  } by {
    prove every guess in guesses { lower.scales(guess) <= factor.scales(guess) } by {
      less_scales_less(guess, lower, factor)
    }
  }

  true
}

fn rounded_falls_have_room(
  factor: Ratio,
  limit: Fraction,
  graph: Graph,
  ways: [Way?],
  guesses: [Cost],
) -> Bool {
  proved require lines_up(graph, ways, guesses)

  // A guess above 0 at a goal makes the exact weight 0, and that's never rounded up.
  proved require every node in 0..graph.exits.size { not graph.is_goal[node] or guesses[node] == 0 }
  claim result == every lower: Ratio {
    if not factor.is_below(lower) {
      falls_meet_limit_after_rounding(lower, limit, graph, ways, guesses)
    }
  }

  for node, edges in graph.exits {
    scaled = factor.times(guesses[node])
    prove every lower: Ratio {
      if not factor.is_below(lower) { lower.scales(guesses[node]) <= scaled }
    } by {
      less_scales_less(guesses[node], lower, factor)
    }

    for exit, edge in edges {
      invariant every lower: Ratio {
        if not factor.is_below(lower) {
          every earlier in edges[..exit] {
            ways[earlier.to] is none
              or move_meets_limit_after_rounding(
                guesses[node],
                guesses[earlier.to],
                earlier.cost,
                lower,
                limit,
              )
          }
        }
      }

      fall = guesses[node] - guesses[edge.to]
      if fall <= 0 or ways[edge.to] is none { continue }

      // A smaller factor can round to a steeper fall, and a summary may pick one. So this tests the
      // smallest factor that gives the same guess here, where the fall is at its steepest.
      smallest = Fraction { numerator: scaled, denominator: guesses[node] }
      allowed = Fraction { numerator: allowance_for(edge.cost, limit), denominator: fall }
      proof smallest_factor_decides(guesses[node], guesses[edge.to], edge.cost, factor, limit)
      if allowed.is_below(smallest) { return false }
    }
  }

  true
}

// Without places, the weight is the exact one. With them, it's the nearest number to that if every
// factor up to the nearest keeps within the limit, and otherwise it's the number below.
pub spec fn is_rightly_rounded(
  weight: Weight,
  graph: Graph,
  ways: [Way?],
  guesses: [Cost],
  options: Options,
) -> Bool {
  opaque

  if options.weight_places is not none and weight is :factor(rounded) {
    any exact: Ratio {
      is_rounding_of(rounded, exact, graph, ways, guesses, options)
    }
  } else {
    is_right_weight(weight, graph, ways, guesses, options)
  }
}

pub spec fn is_rounding_of(
  rounded: Ratio,
  exact: Ratio,
  graph: Graph,
  ways: [Way?],
  guesses: [Cost],
  options: Options,
) -> Bool {
  places = options.weight_places else return false
  tolerance = options.tolerance else return false
  if not lines_up(graph, ways, guesses) { return false }

  nearest = nearest_units(exact, places)
  is_harmless = every factor: Ratio {
    if factor.numerator * 10.power(places) <= nearest * factor.denominator {
      meets_limit_after_rounding(
        factor,
        limit_for(tolerance),
        graph,
        ways,
        guesses,
        options.reopens,
      )
    }
  }

  is_right_weight(:factor(exact), graph, ways, guesses, options)
    and is_in_units(rounded, if is_harmless { nearest } else { units_below(exact, places) }, places)
}
