// Audits the whole 8-puzzle, whose answers are published.
import auditor { Estimate, Instance, Move }

// The tile in each square, row by row. The gap is 0.
type Board = [u8; 9]

const solved: Board = [1, 2, 3, 4, 5, 6, 7, 8, 0]

// The only two boards that take 31 moves, which is the most.
const hardest: List<Board> = [[8, 6, 7, 2, 5, 4, 3, 0, 1], [6, 4, 7, 8, 5, 0, 3, 2, 1]]

// Swapping two tiles makes a board that can't be solved.
const unsolvable: Board = [2, 1, 3, 4, 5, 6, 7, 8, 0]

fn squares_apart(a: Int, b: Int) -> Int { (a / 3 - b / 3).abs() + (a % 3 - b % 3).abs() }

fn slides(board: Board) -> List<Move<Board>> {
  gap = board.find(0) else panic("a board has a gap")
  var moves = List<Move<Board>>()
  for square in 0..9 {
    if squares_apart(square, gap) != 1 { continue }
    var to = board
    to.swap(square, gap)
    moves.push(Move { to, cost: 1 })
  }

  moves
}

fn is_solved(board: Board) -> Bool { board == solved }

// Counting the gap as a tile is a common mistake.
fn manhattan(board: Board, counts_gap: Bool) -> Int {
  var total = 0
  for square, tile in board {
    if tile != 0 or counts_gap { total += squares_apart(square, (Int(tile) + 8) % 9) }
  }

  total
}

fn tenfold(board: Board) -> Int { 10 * manhattan(board, false) }

fn check(holds: Bool, what: Str) {
  if not holds { panic("expected that {what}") }
}

fn main() {
  report = auditor.audit(Instance { starts: hardest, moves: slides, is_goal: is_solved }, [
    Estimate { name: "tiles", guess: manhattan(_, false) },
    Estimate { name: "tiles and gap", guess: manhattan(_, true) },
  ])

  Console.print(auditor.describe(report, board => board.map(tile => "{tile}").join("")))
  check(report.state_count() == 181_440 and report.move_count() == 483_840, "it finds every board")
  check(report.findings[0].verdict == :consistent, "the Manhattan distance is consistent")
  check(report.findings[0].searches.all(search => search.outcome == :found(31)), "31 is the least")
  check("{report.findings[1].scale}" == "1/2", "counting the gap can double the cost")

  stuck = Instance { starts: [unsolvable], moves: slides, is_goal: is_solved }
  untested = auditor.audit(stuck, [Estimate { name: "tenfold", guess: tenfold }]).findings[0]
  check(untested.verdict == :no_goal, "a board that can't be solved certifies nothing")
}
