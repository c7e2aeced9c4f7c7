// The factor that an estimate can be multiplied by, if routes may be longer by a tolerance.
import ./conditions {
  lines_up, meets_limit_before_rounding, move_meets_limit_before_rounding,
  node_meets_limit_before_rounding, supports_promise,
}
import ./distances { Way }
import ./fraction { Fraction }
import ./graph { Cost, Graph }
import ./instance { Options, Percent }
import ./ratio { Ratio }
import ./scale { is_tightest }

pub type Weight =
  // Scaled by this factor or a smaller one, the estimate keeps its routes within the limit.
  | factor(Ratio)
  // Every factor does, since the guess is 0 wherever a goal can be reached.
  | unlimited
  // There's no tolerance, the instance was cut short or has no goal, or the factor doesn't fit.
  | unknown

pub Weight is Shown {
  fn text(self) -> Text {
    match self {
      :factor(ratio) => "{ratio}"
      :unlimited => "any"
      :unknown => "unknown"
    }
  }
}

// The weight for two instances together.
internal table Weight.lower(self, other: Weight) -> Weight {
  :unknown   | _          => :unknown
  _          | :unknown   => :unknown
  :unlimited | _          => other
  _          | :unlimited => self
  :factor(a) | :factor(b) => if b.is_below(a) { other } else { self }
}

// Whether it's the lower of two weights, and is unknown just if either is.
internal spec fn Weight.is_lower_of(self, a: Weight, b: Weight) -> Bool {
  @is_within(a) and @is_within(b) and (self == a or self == b)
}

// Whether the other weight allows every factor that this one does.
internal spec fn Weight.is_within(self, other: Weight) -> Bool {
  opaque

  match self {
    :factor(ratio) => other.allows(ratio)
    :unlimited => other is :unlimited
    :unknown => true
  }
}

// How many times the cheapest cost a route may cost.
pub fn limit_for(tolerance: Percent) -> Fraction {
  claim result.numerator == 100 + tolerance and result.denominator == 100

  Fraction { numerator: 100 + i128(tolerance), denominator: 100 }
}

// The limit times a cost, rounded down.
pub fn allowance_for(cost: Cost, limit: Fraction) -> i128 {
  cost * limit.numerator / limit.denominator
}

// The instance has to be settled. `tightest` is the ratio that limits the guesses' safe scale.
pub fn weight_for(
  graph: Graph,
  ways: [Way?],
  guesses: [Cost],
  tightest: Ratio?,
  options: Options,
) -> Weight {
  proved require lines_up(graph, ways, guesses), is_tightest(tightest, ways, guesses)
  claim result == :unknown or is_right_weight(result, graph, ways, guesses, options)

  tolerance = options.tolerance else return :unknown
  limit = limit_for(tolerance)
  largest = if options.reopens {
    factor_by_guesses(tightest, limit)
  } else {
    factor_by_falls(graph, ways, guesses, limit)
  }

  exact = largest else return :unlimited
  if exact.to_ratio() is some(ratio) { :factor(ratio) } else { :unknown }
}

// This and the next return none if every factor will do.
fn factor_by_guesses(tightest: Ratio?, limit: Fraction) -> Fraction? {
  safe = try tightest
  Fraction {
    numerator: safe.numerator * limit.numerator,
    denominator: safe.denominator * limit.denominator,
  }
}

fn factor_by_falls(graph: Graph, ways: [Way?], guesses: [Cost], limit: Fraction) -> Fraction? {
  proved require lines_up(graph, ways, guesses)
  claim every other: Fraction {
    is_at_most(other, result) == every node in 0..graph.exits.size {
      node_meets_limit_before_rounding(node, other, limit, graph, ways, guesses)
    }
  }

  var largest: Fraction? = none
  for node, edges in graph.exits {
    if graph.is_goal[node] and guesses[node] > 0 {
      return Fraction { numerator: 0, denominator: 1 }
    }

    for exit, edge in edges {
      invariant every other: Fraction {
        is_at_most(other, largest)
          == ((every done in 0..node {
            node_meets_limit_before_rounding(done, other, limit, graph, ways, guesses)
          })
            and every earlier in edges[..exit] {
              ways[earlier.to] is none
                or move_meets_limit_before_rounding(
                  guesses[node] - guesses[earlier.to],
                  earlier.cost,
                  other,
                  limit,
                )
            })
      }

      fall = guesses[node] - guesses[edge.to]
      if fall <= 0 or ways[edge.to] is none { continue }

      // Rounding the two guesses down can round their fall up, so it's allowed a whole number.
      factor = Fraction { numerator: allowance_for(edge.cost, limit), denominator: fall }
      if largest is some(known) and not factor.is_below(known) { continue }
      largest = factor
    }
  }

  largest
}

spec fn is_at_most(factor: Fraction, largest: Fraction?) -> Bool {
  most = largest else return true
  factor.numerator * most.denominator <= most.numerator * factor.denominator
}

// The factors that keep within the limit are just those up to the weight.
pub spec fn is_right_weight(
  weight: Weight,
  graph: Graph,
  ways: [Way?],
  guesses: [Cost],
  options: Options,
) -> Bool {
  opaque

  lines_up(graph, ways, guesses) and options.tolerance is some(tolerance) and every factor: Ratio {
    weight.allows(factor) == meets_limit_before_rounding(
      Fraction.from_ratio(factor),
      limit_for(tolerance),
      graph,
      ways,
      guesses,
      options.reopens,
    )
  }
}

internal spec fn Weight.allows(self, factor: Ratio) -> Bool {
  match self {
    :factor(most) => factor.numerator * most.denominator <= most.numerator * factor.denominator
    :unlimited => true
    :unknown => false
  }
}

// Whether each guess was multiplied by the factor, rounding down and stopping at the largest Int.
pub spec fn are_scaled(scaled: [Cost], guesses: [Cost], factor: Ratio) -> Bool {
  scaled.size == guesses.size
    and every node, guess in guesses { scaled[node] == factor.scales(guess) }
}

// Even after rounding, a factor that the weight allows meets the conditions for a promise of the
// limit.
pub proof fn weighting_supports_limit(
  weight: Weight,
  factor: Ratio,
  scaled: [Cost],
  graph: Graph,
  ways: [Way?],
  guesses: [Cost],
  options: Options,
) {
  require is_right_weight(weight, graph, ways, guesses, options), weight.allows(factor)
  require are_scaled(scaled, guesses, factor)
  claim lines_up(graph, ways, scaled)
    and options.tolerance is some(tolerance)
    and supports_promise(100 + tolerance, 100, graph, ways, scaled, options.reopens)

  if not options.reopens and options.tolerance is some(tolerance) {
    prove every node, edges in graph.exits {
      every edge in edges {
        if ways[edge.to] is not none {
          scaled[node] - scaled[edge.to] <= edge.cost * (100 + tolerance) / 100
        }
      }
    } by {
      scaling_keeps_a_whole_allowance(
        guesses[node],
        guesses[edge.to],
        edge.cost * (100 + tolerance) / 100,
        factor,
      )
    }
  }
}

proof fn scaling_keeps_a_whole_allowance(before: Int, after: Int, allowance: Int, factor: Ratio) {
  require before >= 0, after >= 0, allowance >= 0
  require (before - after) * factor.numerator <= allowance * factor.denominator
  claim factor.scales(before) - factor.scales(after) <= allowance
}
