// What the user supplies: a problem to search and estimates for it, and why they may be refused.
import ./decimals { Places }

// A cost may be 0, but not negative.
pub data Move<State> { to: State, cost: Int }

// One problem to audit an estimate on. Its states are the starts, and all that they lead to.
pub data Instance<State> {
  starts: List<State>,
  moves: fn(State) -> List<Move<State>>,
  is_goal: fn(State) -> Bool,
}

// A guess at the cost that remains from a state to the nearest goal. It can't be negative.
pub data Estimate<State> { name: Text, guess: fn(State) -> Int }

pub type Refusal<State> =
  | no_starts
  | negative_cost(from: State, move: Move<State>)
  | costs_too_large
  | negative_guess(estimate: Text, state: State, guess: Int)
  | duplicate_name(Text)

// A State needn't be printable, so the message leaves it out. The case holds it.
pub Refusal<State> is Shown {
  fn text(self) -> Text {
    match self {
      :no_starts => "the instance has no starts, so there is nothing to audit"
      :negative_cost(_, move) => "a move costs {move.cost}, and a cost can't be negative"
      :costs_too_large => "the moves cost so much that a route's total might not fit in an Int"
      :negative_guess(name, _, guess) => "\"{name}\" guesses {guess}, and a guess can't be negative"
      :duplicate_name(name) => "two estimates are named \"{name}\""
    }
  }
}

pub type Percent = Int where it >= 0

pub data Options {
  // The most states whose moves are listed. An instance with more isn't explored completely.
  // Exploring also stops once the states found, apart from the starts, are over four times this.
  max_states: Size = 1_000_000,

  // Whether a search expands a state again when it finds a cheaper way there. Turn this off if your
  // own search has a closed set, which an inconsistent estimate can mislead.
  reopens: Bool = true,

  // A search gives up rather than reopen states more often than this. An inconsistent estimate can
  // cause exponentially many reopenings, even among a few dozen states.
  max_reopenings: Size = 1_000_000,

  // How much longer than the cheapest a route may be. With one, each estimate gets a weight.
  tolerance: Percent? = none,

  // Rounds each weight to this many decimal places, which a weighted version's name then shows.
  weight_places: Places? = none,
}
