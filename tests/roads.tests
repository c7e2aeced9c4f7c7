// Small instances for the tests, whose states are numbered towns.
import /core/edge_list { instance_of }
import /core/graph { Graph }
import /core/instance { Estimate, Instance, Move }
import /core/space { Space }

// From, to and cost. A road goes one way.
pub type Road = (Int, Int, Int)

pub fn road_map(starts: [Int], goals: [Int], roads: [Road]) -> Instance<Int> {
  instance_of(starts, goals, roads)
}

// The towns are all starts, so each one's node is its own number.
pub fn graph_of(town_count: Size, goals: [Int], roads: [Road], max_states: Size = 99) -> Graph {
  Space.explore(road_map(List.filled_by(town_count, town => town), goals, roads), max_states).graph
}

// Counts up from 0 forever, at a cost of 1 a step.
pub fn endless_road(goal: Int) -> Instance<Int> {
  Instance { starts: [0], moves: next_town, is_goal: is_among(_, [goal]) }
}

// Looks each town's guess up in a list. Towns beyond its end get 0.
pub fn listed(name: Str, guesses: [Int]) -> Estimate<Int> {
  Estimate { name, guess: guess_in(_, guesses) }
}

fn guess_in(town: Int, guesses: [Int]) -> Int { guesses.get(town) else 0 }

fn next_town(town: Int) -> List<Move<Int>> { [Move { to: town + 1, cost: 1 }] }

fn is_among(town: Int, towns: [Int]) -> Bool { towns.has(town) }
