// Small instances for the tests, whose states are numbered towns.
import auditor { Estimate, Instance, Move, from_edges }
import /core/graph { Graph }
import /core/space { Space }

// From, to and cost. A road goes one way.
pub type Road = (Int, Int, Int)

// The cheapest route is 0, 1, 2 and the goal, whose true costs are 5, 4, 3 and 0. A guess of 4 at
// town 1 is admissible, but has a search reach town 2 the dear way first.
pub fn shortcut_roads(goal: Int = 3) -> List<Road> {
  [(0, 1, 1), (0, 2, 3), (1, 2, 1), (2, goal, 3)]
}

pub fn shortcut(starts: [Int] = [0], goal: Int = 3) -> Instance<Int> {
  from_edges(starts, [goal], shortcut_roads(goal))
}

pub const to_dead_end: Road = (0, 4, 1)

pub fn shortcut_and_dead_end() -> Instance<Int> {
  from_edges([0], [3], shortcut_roads() + [to_dead_end])
}

// The goal is 9, and a guess of 12 at town 1 has a search expand towns 2 and 3 twice.
pub const long_shortcut_roads: List<Road> = [(0, 1, 1), (0, 2, 3), (1, 2, 1), (2, 3, 1), (3, 9, 10)]

// The towns are all starts, so each one's node is its own number.
pub fn graph_of(town_count: Size, goals: [Int], roads: [Road], max_states: Size = 99) -> Graph {
  Space.explore(
    from_edges(List.filled_by(town_count, town => town), goals, roads),
    max_states,
  ).graph
}

// Counts up from 0 forever, at a cost of 1 a step.
pub fn endless_road(goal: Int) -> Instance<Int> {
  Instance { starts: [0], moves: next_town, is_goal: is_among(_, [goal]) }
}

// Looks each town's guess up in a list. Towns beyond its end get 0.
pub fn listed(name: Str, guesses: [Int]) -> Estimate<Int> {
  Estimate { name, guess: guess_in(_, guesses) }
}

fn guess_in(town: Int, guesses: [Int]) -> Int { guesses.get(town) else 0 }

fn next_town(town: Int) -> List<Move<Int>> { [Move { to: town + 1, cost: 1 }] }

fn is_among(town: Int, towns: [Int]) -> Bool { towns.has(town) }
