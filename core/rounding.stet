// Rounds a weight to the decimal places that were asked for, without letting it break the limit.
import ./decimals { round_to }
import ./distances { Way }
import ./fraction { Fraction }
import ./graph { Cost, Graph }
import ./instance { Options }
import ./scale { Ratio }
import ./weight { Weight, allowance_for, limit_for }

// Rounds to the nearest, unless that's up and would break the limit. Then it rounds down.
pub fn rounded_weight(
  weight: Weight,
  graph: Graph,
  ways: [Way?],
  guesses: [Cost],
  options: Options,
) -> Weight {
  places = options.weight_places else return weight
  tolerance = options.tolerance else return weight
  :factor(exact) = weight else return weight

  nearest = round_to(exact, places, :half_up) else return :unknown
  if not exact.is_below(nearest) { return :factor(nearest) }

  // The scaled guesses are rounded down, which may leave room for a factor above the exact weight.
  limit = limit_for(tolerance)
  has_room = if options.reopens {
    guesses_have_room(nearest, limit, ways, guesses)
  } else {
    falls_have_room(nearest, limit, graph, ways, guesses)
  }

  :factor(if has_room { nearest } else { round_to(exact, places, :floor) else return :unknown })
}

// This and the next say whether the factor, and every smaller one, keeps within the limit.
fn guesses_have_room(factor: Ratio, limit: Fraction, ways: [Way?], guesses: [Cost]) -> Bool {
  for node, guess in guesses {
    way = ways[node] else continue
    if factor.times(guess) > allowance_for(way.cost, limit) { return false }
  }

  true
}

fn falls_have_room(
  factor: Ratio,
  limit: Fraction,
  graph: Graph,
  ways: [Way?],
  guesses: [Cost],
) -> Bool {
  for node, edges in graph.exits {
    scaled = factor.times(guesses[node])
    if graph.is_goal[node] and scaled > 0 { return false }
    for edge in edges {
      fall = guesses[node] - guesses[edge.to]
      if fall <= 0 or ways[edge.to] is none { continue }

      // A smaller factor can round to a steeper fall, and a summary may pick one. So this tests the
      // smallest factor that gives the same guess here, where the fall is at its steepest.
      smallest = Fraction { numerator: scaled, denominator: guesses[node] }
      allowed = Fraction { numerator: allowance_for(edge.cost, limit), denominator: fall }
      if allowed.is_below(smallest) { return false }
    }
  }

  true
}
