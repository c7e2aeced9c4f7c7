// How many times the cheapest cost a search's route may cost, from any state.
import ./conditions { lines_up, node_supports_promise, supports_promise }
import ./distances { Way, are_cheapest }
import ./fraction { Fraction }
import ./graph { Cost, Graph }
import ./ratio { Ratio }
import ./scale { is_tightest }

const one = Ratio { numerator: 1, denominator: 1 }

// The instance has to be settled. `tightest` is the ratio that limits the guesses' safe scale.
pub fn promise_for(
  graph: Graph,
  ways: [Way?],
  guesses: [Cost],
  tightest: Ratio?,
  reopens: Bool,
) -> Ratio? {
  proved require lines_up(graph, ways, guesses), is_tightest(tightest, ways, guesses)
  claim is_least_promise(result, graph, ways, guesses, reopens)

  if reopens { promise_by_guesses(tightest) } else { promise_by_falls(graph, ways, guesses) }
}

// The promise for two instances together.
pub fn higher_promise(a: Ratio?, b: Ratio?) -> Ratio? {
  claim is_higher_of(result, a, b)

  if (try a).is_below(try b) { b } else { a }
}

// Whether it's the higher of two promises, and is missing just if either is.
pub spec fn is_higher_of(promise: Ratio?, a: Ratio?, b: Ratio?) -> Bool {
  follows_from(promise, a) and follows_from(promise, b) and (promise == a or promise == b)
}

// Whether a search that keeps the other promise keeps this one too.
pub spec fn follows_from(promise: Ratio?, other: Ratio?) -> Bool {
  opaque

  ours = promise else return true
  other is some(theirs)
    and theirs.numerator * ours.denominator <= ours.numerator * theirs.denominator
}

// A search that reopens states is only misled as far as a guess exceeds its true cost, and the
// worst case of that is what limits the safe scale.
fn promise_by_guesses(tightest: Ratio?) -> Ratio? {
  ratio = tightest else return one
  if ratio.numerator == 0 { return none }
  if ratio.is_below(one) {
    Ratio { numerator: ratio.denominator, denominator: ratio.numerator }
  } else {
    one
  }
}

// One that doesn't can also be misled by a guess that falls steeply on the way to a goal.
fn promise_by_falls(graph: Graph, ways: [Way?], guesses: [Cost]) -> Ratio? {
  proved require lines_up(graph, ways, guesses)
  claim is_least_promise(result, graph, ways, guesses, false)

  var promise = one
  for node, edges in graph.exits {
    if graph.is_goal[node] and guesses[node] > 0 { return none }
    for exit, edge in edges {
      invariant promise.numerator >= promise.denominator
      invariant every done in 0..node {
        node_supports_promise(done, promise.numerator, promise.denominator, graph, ways, guesses)
      }

      invariant every earlier in edges[..exit] {
        if ways[earlier.to] is not none {
          (guesses[node] - guesses[earlier.to]) * promise.denominator
            <= earlier.cost * promise.numerator
        }
      }

      invariant every bound: Fraction {
        if supports_promise(bound.numerator, bound.denominator, graph, ways, guesses, false) {
          bound.admits(promise)
        }
      }

      fall = guesses[node] - guesses[edge.to]
      if fall <= edge.cost or ways[edge.to] is none { continue }
      if edge.cost == 0 { return none }
      steepness = Ratio { numerator: fall, denominator: edge.cost }
      if promise.is_below(steepness) { promise = steepness }
    }
  }

  promise.in_lowest_terms()
}

// The promise meets the conditions, and so does no smaller fraction. If there's no promise, no
// fraction does.
pub spec fn is_least_promise(
  promise: Ratio?,
  graph: Graph,
  ways: [Way?],
  guesses: [Cost],
  reopens: Bool,
) -> Bool {
  opaque

  lines_up(graph, ways, guesses)
    and (if promise is some(ratio) {
      supports_promise(ratio.numerator, ratio.denominator, graph, ways, guesses, reopens)
    })
    and every bound: Fraction {
      if supports_promise(bound.numerator, bound.denominator, graph, ways, guesses, reopens) {
        promise is some(ratio) and bound.admits(ratio)
      }
    }
}

// A limit on how many times the cheapest cost a route may cost, with those cheapest costs.
pub data Bound { ratio: Fraction, ways: List<Way?> }

pub spec fn Bound.applies(self, graph: Graph, guesses: [Cost], reopens: Bool) -> Bool {
  graph.exits.size == graph.is_goal.size
    and are_cheapest(graph, @ways)
    and lines_up(graph, @ways, guesses)
    and supports_promise(@ratio.numerator, @ratio.denominator, graph, @ways, guesses, reopens)
}
