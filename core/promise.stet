// How many times the cheapest cost a search's route may cost, from any state.
import ./distances { Way }
import ./graph { Cost, Graph }
import ./scale { Ratio, Scale }

const one = Ratio { numerator: 1, denominator: 1 }

// `scale` is the guesses' safe scale. It isn't settled if the instance was cut short or has no
// goal, and then there's no promise.
pub fn promise_for(
  graph: Graph,
  ways: [Way?],
  guesses: [Cost],
  scale: Scale,
  reopens: Bool,
) -> Ratio? {
  if not scale.is_settled() { return none }
  if reopens { promise_by_guesses(scale.limit()) } else { promise_by_falls(graph, ways, guesses) }
}

// The promise for two instances together.
pub fn higher_promise(a: Ratio?, b: Ratio?) -> Ratio? {
  if (try a).is_below(try b) { b } else { a }
}

// A search that reopens states is only misled as far as a guess exceeds its true cost, and the
// worst case of that is what limits the safe scale.
fn promise_by_guesses(tightest: Ratio?) -> Ratio? {
  ratio = tightest else return one
  if ratio.numerator == 0 { return none }
  if ratio.is_below(one) {
    Ratio { numerator: ratio.denominator, denominator: ratio.numerator }
  } else {
    one
  }
}

// One that doesn't can also be misled by a guess that falls steeply on the way to a goal.
fn promise_by_falls(graph: Graph, ways: [Way?], guesses: [Cost]) -> Ratio? {
  var promise = one
  for node, edges in graph.exits {
    if graph.is_goal[node] and guesses[node] > 0 { return none }
    for edge in edges {
      fall = guesses[node] - guesses[edge.to]
      if fall <= edge.cost or ways[edge.to] is none { continue }
      if edge.cost == 0 { return none }
      steepness = Ratio { numerator: fall, denominator: edge.cost }
      if promise.is_below(steepness) { promise = steepness }
    }
  }

  promise.in_lowest_terms()
}
