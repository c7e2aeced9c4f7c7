// The conditions that guesses have to meet for a promise or a weight. Only claims use them.
//
// Each has two forms. If a search reopens states, every guess is held against its true cost. If it
// doesn't, every goal's guess has to be 0, and every fall is held against its move's cost.
//
// A promise is about whole guesses, as a search gets them. A weight scales them first, and
// "before rounding" and "after rounding" say whether the scaled guesses have been rounded down. A
// factor that meets the limit before rounding meets it after, and a slightly higher one may too.
import ./distances { Way }
import ./fraction { Fraction }
import ./graph { Cost, Graph }
import ./ratio { Ratio }

// Whether there's a way and a guess for each node.
pub spec fn lines_up(graph: Graph, ways: [Way?], guesses: [Cost]) -> Bool {
  graph.is_well_formed() and ways.size == graph.is_goal.size and guesses.size == ways.size
}

// For a promise.

// Whether the guesses, just as they are, can promise `over / under`.
pub spec fn supports_promise(
  over: Int,
  under: Int,
  graph: Graph,
  ways: [Way?],
  guesses: [Cost],
  reopens: Bool,
) -> Bool {
  require lines_up(graph, ways, guesses)

  over >= under >= 1
    and if reopens {
      every node, guess in guesses {
        if ways[node] is some(way) { guess * under <= way.cost * over }
      }
    } else {
      every node in 0..graph.exits.size {
        node_supports_promise(node, over, under, graph, ways, guesses)
      }
    }
}

pub spec fn node_supports_promise(
  node: Int,
  over: Int,
  under: Int,
  graph: Graph,
  ways: [Way?],
  guesses: [Cost],
) -> Bool {
  require lines_up(graph, ways, guesses), 0 <= node < graph.exits.size

  (if graph.is_goal[node] { guesses[node] == 0 }) and every edge in graph.exits[node] {
    if ways[edge.to] is not none {
      (guesses[node] - guesses[edge.to]) * under <= edge.cost * over
    }
  }
}

// For an exact weight.

// Whether the guesses, times the factor and left as fractions, keep routes within the limit.
pub spec fn meets_limit_before_rounding(
  factor: Fraction,
  limit: Fraction,
  graph: Graph,
  ways: [Way?],
  guesses: [Cost],
  reopens: Bool,
) -> Bool {
  require lines_up(graph, ways, guesses)

  if reopens {
    every node, guess in guesses {
      if ways[node] is some(way) {
        guess * factor.numerator * limit.denominator
          <= way.cost * limit.numerator * factor.denominator
      }
    }
  } else {
    every node in 0..graph.exits.size {
      node_meets_limit_before_rounding(node, factor, limit, graph, ways, guesses)
    }
  }
}

pub spec fn node_meets_limit_before_rounding(
  node: Int,
  factor: Fraction,
  limit: Fraction,
  graph: Graph,
  ways: [Way?],
  guesses: [Cost],
) -> Bool {
  require lines_up(graph, ways, guesses), 0 <= node < graph.exits.size

  (if graph.is_goal[node] { guesses[node] == 0 or factor.numerator == 0 })
    and every edge in graph.exits[node] {
      ways[edge.to] is none
        or move_meets_limit_before_rounding(
          guesses[node] - guesses[edge.to],
          edge.cost,
          factor,
          limit,
        )
    }
}

// Rounding the two guesses down can round their fall up, so it's allowed a whole number.
pub spec fn move_meets_limit_before_rounding(
  fall: Int,
  cost: Int,
  factor: Fraction,
  limit: Fraction,
) -> Bool {
  fall * factor.numerator <= cost * limit.numerator / limit.denominator * factor.denominator
}

// For a weight that was rounded up to some decimal places.

// Whether the guesses, times the factor and rounded down, can promise the limit.
pub spec fn meets_limit_after_rounding(
  factor: Ratio,
  limit: Fraction,
  graph: Graph,
  ways: [Way?],
  guesses: [Cost],
  reopens: Bool,
) -> Bool {
  require lines_up(graph, ways, guesses)

  if reopens {
    guesses_meet_limit_after_rounding(factor, limit, ways, guesses)
  } else {
    falls_meet_limit_after_rounding(factor, limit, graph, ways, guesses)
  }
}

pub spec fn guesses_meet_limit_after_rounding(
  factor: Ratio,
  limit: Fraction,
  ways: [Way?],
  guesses: [Cost],
) -> Bool {
  require ways.size == guesses.size

  every node, guess in guesses {
    if ways[node] is some(way) {
      factor.scales(guess) * limit.denominator <= way.cost * limit.numerator
    }
  }
}

pub spec fn falls_meet_limit_after_rounding(
  factor: Ratio,
  limit: Fraction,
  graph: Graph,
  ways: [Way?],
  guesses: [Cost],
) -> Bool {
  require lines_up(graph, ways, guesses)

  every node, edges in graph.exits {
    (if graph.is_goal[node] { factor.scales(guesses[node]) == 0 }) and every edge in edges {
      ways[edge.to] is none
        or move_meets_limit_after_rounding(
          guesses[node],
          guesses[edge.to],
          edge.cost,
          factor,
          limit,
        )
    }
  }
}

pub spec fn move_meets_limit_after_rounding(
  before: Cost,
  after: Cost,
  cost: Cost,
  factor: Ratio,
  limit: Fraction,
) -> Bool {
  (factor.scales(before) - factor.scales(after)) * limit.denominator <= cost * limit.numerator
}
