// The factor that an estimate can be multiplied by, if routes may be longer by a tolerance.
import ./distances { Way }
import ./fraction { Fraction }
import ./graph { Cost, Graph }
import ./instance { Options, Percent }
import ./scale { Ratio, Scale }

pub type Weight =
  // Scaled by this factor or a smaller one, the estimate keeps its routes within the limit.
  | factor(Ratio)
  // Every factor does, since the guess is 0 wherever a goal can be reached.
  | unlimited
  // There's no tolerance, the instance was cut short or has no goal, or the factor doesn't fit.
  | unknown

pub Weight is Shown {
  fn text(self) -> Text {
    match self {
      :factor(ratio) => "{ratio}"
      :unlimited => "any"
      :unknown => "unknown"
    }
  }
}

// The weight for two instances together.
internal table Weight.lower(self, other: Weight) -> Weight {
  :unknown   | _          => :unknown
  _          | :unknown   => :unknown
  :unlimited | _          => other
  _          | :unlimited => self
  :factor(a) | :factor(b) => if b.is_below(a) { other } else { self }
}

// How many times the cheapest cost a route may cost.
pub fn limit_for(tolerance: Percent) -> Fraction {
  Fraction { numerator: 100 + i128(tolerance), denominator: 100 }
}

// `scale` is the guesses' safe scale.
pub fn weight_for(
  graph: Graph,
  ways: [Way?],
  guesses: [Cost],
  scale: Scale,
  options: Options,
) -> Weight {
  tolerance = options.tolerance else return :unknown
  if not scale.is_settled() { return :unknown }

  limit = limit_for(tolerance)
  largest = if options.reopens {
    factor_by_guesses(scale.limit(), limit)
  } else {
    factor_by_falls(graph, ways, guesses, limit)
  }

  exact = largest else return :unlimited
  if exact.to_ratio() is some(ratio) { :factor(ratio) } else { :unknown }
}

// This and the next return none if every factor will do.
fn factor_by_guesses(tightest: Ratio?, limit: Fraction) -> Fraction? {
  safe = try tightest
  Fraction {
    numerator: safe.numerator * limit.numerator,
    denominator: safe.denominator * limit.denominator,
  }
}

fn factor_by_falls(graph: Graph, ways: [Way?], guesses: [Cost], limit: Fraction) -> Fraction? {
  var largest: Fraction? = none
  for node, edges in graph.exits {
    if graph.is_goal[node] and guesses[node] > 0 {
      return Fraction { numerator: 0, denominator: 1 }
    }

    for edge in edges {
      fall = guesses[node] - guesses[edge.to]
      if fall <= 0 or ways[edge.to] is none { continue }

      // Rounding the two guesses down can round their fall up, so it's allowed a whole number.
      allowance = edge.cost * limit.numerator / limit.denominator
      factor = Fraction { numerator: allowance, denominator: fall }
      if largest is some(known) and not factor.is_below(known) { continue }
      largest = factor
    }
  }

  largest
}
