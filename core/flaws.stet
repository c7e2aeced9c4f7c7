// Checks an estimate against every state and every move that was explored.
import ./graph { Cost }
import ./instance { Estimate, Instance, Move, Refusal }
import ./route { Route, reaches_goal }
import ./space { Space }
import ./survey { Survey }

// A state whose guess is more than what a real route from there to a goal costs. If the instance
// was explored completely, `cost` is the true one. Otherwise there may be a route that's cheaper
// still.
//
// It shares the survey and builds its route on demand. Storing every route would take memory in
// proportion to the square of a long corridor's length.
pub type Overestimate<State: Key + Copy + Owned> {
  pub readonly state: State,
  pub readonly guess: Int,
  pub readonly cost: Int,
  survey: Frozen<Survey<State>>,
  node: Size,
}
  claim @cost < @guess
  claim @node < @survey.ways.size and @survey.ways[@node]?.cost == @cost
  claim @survey.space.states.key_at(@node) == @state

// The evidence: a real route from the state to a goal, which costs less than the guess.
pub fn Overestimate.route(self) -> Route<State> {
  claim reaches_goal(@instance(), result)
  claim result.start == @state and result.cost == @cost and result.cost < @guess

  @survey.route_from(@node) else panic("an overestimated state has a way to a goal")
}

pub spec fn Overestimate.instance(self) -> Instance<State> { @survey.space.instance }

// A move across which the guess falls by more than the move costs.
pub data Inconsistency<State> {
  from: State,
  move: Move<State>,
  guess_before: Int,
  guess_after: Int,
}

// Asks the estimate about each state, once. The result is indexed by node.
pub fn guesses_of<State: Key + Copy + Owned>(
  space: Space<State>,
  estimate: Estimate<State>,
) -> List<Cost> fails Refusal<State> {
  claim if succeeds { are_guesses_of(result, space, estimate) }

  var guesses = List<Cost>()
  for node in 0..space.states.size {
    guess = estimate.guess(space.states.key_at(node))

    // At a goal, a negative guess could end a search on a longer route without overestimating.
    if guess < 0 {
      fail :negative_guess(estimate.name, space.states.key_at(node), guess)
    }

    guesses.push(guess)
  }

  guesses
}

pub spec fn are_guesses_of<State: Key + Copy + Owned>(
  guesses: [Cost],
  space: Space<State>,
  estimate: Estimate<State>,
) -> Bool {
  guesses.size == space.states.size
    and every node, guess in guesses { guess == estimate.guess(space.states.key_at(node)) }
}

pub fn find_overestimates<State: Key + Copy + Owned>(
  survey: Frozen<Survey<State>>,
  guesses: [Cost],
) -> List<Overestimate<State>> {
  require guesses.size == survey.ways.size
  claim every over in result {
    identical(over.instance(), survey.space.instance)
      and survey.space.states.position(over.state) is some(node)
      and over.guess == guesses[node]
      and survey.ways[node]?.cost == over.cost
  }

  claim every node, guess in guesses {
    if survey.ways[node] is some(way) and way.cost < guess {
      any over in result { over.state == survey.space.states.key_at(node) }
    }
  }

  var found = List<Overestimate<State>>()
  for node, guess in guesses {
    // With no way to a goal, no guess is too high.
    way = survey.ways[node] else continue
    if guess <= way.cost { continue }
    state = survey.space.states.key_at(node)
    found.push(Overestimate { state, guess, cost: way.cost, survey, node })
  }

  found
}

pub fn find_inconsistencies<State: Key + Copy + Owned>(
  space: Space<State>,
  guesses: [Cost],
) -> List<Inconsistency<State>> {
  require guesses.size == space.states.size
  claim are_the_inconsistencies(result, space, guesses)

  var found = List<Inconsistency<State>>()
  for node, edges in space.graph.exits {
    for edge in edges {
      if guesses[node] - guesses[edge.to] <= edge.cost { continue }
      found.push(Inconsistency {
        from: space.states.key_at(node),
        move: Move { to: space.states.key_at(edge.to), cost: edge.cost },
        guess_before: guesses[node],
        guess_after: guesses[edge.to],
      })
    }
  }

  found
}

// Each step is an explored move across which the guess falls too far, and every such move is there.
pub spec fn are_the_inconsistencies<State: Key + Copy + Owned>(
  steps: [Inconsistency<State>],
  space: Space<State>,
  guesses: [Cost],
) -> Bool {
  require guesses.size == space.states.size

  are_real = every step in steps {
    space.instance.moves(step.from).has(step.move)
      and space.states.position(step.from) is some(from)
      and space.states.position(step.move.to) is some(to)
      and step.guess_before == guesses[from]
      and step.guess_after == guesses[to]
      and step.guess_before > step.move.cost + step.guess_after
  }

  are_real and every node, edges in space.graph.exits {
    every edge in edges {
      if guesses[node] > edge.cost + guesses[edge.to] {
        any step in steps {
          step.from == space.states.key_at(node)
            and step.move.to == space.states.key_at(edge.to)
            and step.move.cost == edge.cost
        }
      }
    }
  }
}
