// Why one test at each state or move covers a factor and every smaller one.
part of rounding

proof fn less_scales_less(guess: Cost, lower: Ratio, factor: Ratio) {
  require not factor.is_below(lower)
  claim lower.scales(guess) <= factor.scales(guess)

  spec scaled = lower.scales(guess)
  prove scaled * lower.denominator <= guess * lower.numerator
}

// If a ratio takes the guess to some number, then any factor that's no lower does.
proof fn is_reached(target: Int, guess: Cost, lower: Ratio, factor: Ratio) {
  require target <= Int.max_value(), target * lower.denominator <= guess * lower.numerator
  require lower.numerator * factor.denominator <= factor.numerator * lower.denominator
  claim target <= factor.scales(guess)
}

proof fn smallest_factor_decides(
  before: Cost,
  after: Cost,
  cost: Cost,
  factor: Ratio,
  limit: Fraction,
) {
  require before > after

  spec allowance = cost * limit.numerator / limit.denominator
  spec fits = factor.scales(before) * (before - after) <= allowance * before
  claim fits == every lower: Ratio {
    if not factor.is_below(lower) {
      move_meets_limit_after_rounding(before, after, cost, lower, limit)
    }
  }

  if fits {
    prove every lower: Ratio {
      if not factor.is_below(lower) {
        move_meets_limit_after_rounding(before, after, cost, lower, limit)
      }
    } by {
      less_scales_less(before, lower, factor)
      spec scaled = lower.scales(before)

      // The smallest factor that gives this guess leaves the next one within the allowance.
      prove (scaled - allowance) * before <= scaled * after
      is_reached(scaled - allowance, after, Ratio { numerator: scaled, denominator: before }, lower)
    }
  } else {
    spec smallest = Ratio { numerator: factor.scales(before), denominator: before }

    // This factor is no higher and gives the same guess.
    prove not factor.is_below(smallest) and smallest.scales(before) == factor.scales(before)

    // But its fall is too steep.
    prove smallest.scales(before) - smallest.scales(after) > allowance
  }
}

// Rounded or not, a weight allows only factors that meet the conditions for a promise of the limit.
pub proof fn rounded_weighting_supports_limit(
  weight: Weight,
  factor: Ratio,
  scaled: [Cost],
  graph: Graph,
  ways: [Way?],
  guesses: [Cost],
  options: Options,
) {
  require is_rightly_rounded(weight, graph, ways, guesses, options), weight.allows(factor)
  require are_scaled(scaled, guesses, factor)
  claim lines_up(graph, ways, scaled)
    and options.tolerance is some(tolerance)
    and supports_promise(100 + tolerance, 100, graph, ways, scaled, options.reopens)

  if options.weight_places is not none and weight is :factor(rounded) {
    prove every exact: Ratio {
      if is_rounding_of(rounded, exact, graph, ways, guesses, options) {
        lines_up(graph, ways, scaled)
          and options.tolerance is some(tolerance)
          and supports_promise(100 + tolerance, 100, graph, ways, scaled, options.reopens)
      }
    } by {
      if not exact.is_below(factor) {
        weighting_supports_limit(:factor(exact), factor, scaled, graph, ways, guesses, options)
      }
    }
  } else {
    weighting_supports_limit(weight, factor, scaled, graph, ways, guesses, options)
  }
}
