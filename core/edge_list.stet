// Makes an instance of a graph that's already written out, with numbers for its states.
//
// The proofs need this too. They're also checked for Int states in a program that uses another
// type, and get stuck if that program stores no `moves` or `is_goal` for Int.
import ./instance { Instance, Move }

pub fn instance_of(starts: [Int], goals: [Int], edges: [(Int, Int, Int)]) -> Instance<Int> {
  var moves = Map<Int, List<Move<Int>>>()
  for (from, to, cost) in edges { moves.get_or_insert(from, []).push(Move { to, cost }) }

  // Every report keeps a copy of the instance, so its data is shared.
  Instance {
    starts,
    moves: moves_from(_, Frozen.of(moves)),
    is_goal: is_among(_, Frozen.of(Set.of(goals))),
  }
}

fn moves_from(state: Int, moves: Frozen<Map<Int, List<Move<Int>>>>) -> List<Move<Int>> {
  moves.get(state) else []
}

fn is_among(state: Int, goals: Frozen<Set<Int>>) -> Bool { goals.has(state) }
