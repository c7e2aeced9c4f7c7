// Asks for advice on the largest square map that the default limit allows.
import auditor { Estimate, Instance, Move, Options, Ratio }

const side = 1_000

data Cell { x: Int, y: Int }

const goal = Cell { x: side - 1, y: side - 1 }

// A step costs from 100 to 104, in no pattern that an estimate could follow. The step onto the
// goal costs 100, so the safe scale is exactly 1.
fn step_cost(cell: Cell) -> Int {
  (dx, dy) = (goal.x - cell.x, goal.y - cell.y)
  100 + (dx * dx + 7 * dx * dy + 13 * dy) % 101 % 5
}

fn steps(cell: Cell) -> List<Move<Cell>> {
  [(1, 0), (0, 1), (-1, 0), (0, -1)]
    .map(((dx, dy)) => Cell { x: cell.x + dx, y: cell.y + dy })
    .filter(to => 0 <= to.x < side and 0 <= to.y < side)
    .map(to => Move { to, cost: step_cost(to) })
}

fn is_goal(cell: Cell) -> Bool { cell == goal }
fn manhattan(cell: Cell) -> Int { 100 * (goal.x - cell.x + goal.y - cell.y) }

// Its exact weight is 35/3. That's rounded up, but only after every cell has been checked.
fn rough(cell: Cell) -> Int { 9 * manhattan(cell) / 100 }

fn check(holds: Bool, what: Str) {
  if not holds { panic("expected that {what}") }
}

fn main() {
  terrain = Instance {
    starts: [Cell { x: 0, y: 0 }, Cell { x: 500, y: 20 }],
    moves: steps,
    is_goal,
  }

  estimates = [Estimate { name: "manhattan", guess: manhattan }]
  for reopens in [true, false] {
    report = auditor.audit(terrain, estimates, Options { reopens, tolerance: 5 })
    Console.print(auditor.describe(report, cell => "{cell.x},{cell.y}"))
    best = report.recommended() else panic("expected a recommendation")
    check(best.name == "manhattan * 21/20", "the weighted version is recommended")
    check(best.promise == Ratio { numerator: 21, denominator: 20 }, "it promises the limit")
    check(best.lengths.percent_longer() is some(1..=5), "its routes are a little longer")
    check(10 * best.effort.expanded < report.findings[0].effort.expanded, "it searches far less")
  }

  for reopens in [true, false] {
    options = Options { reopens, tolerance: 5, weight_places: 4 }
    report = auditor.audit(terrain, [Estimate { name: "rough", guess: rough }], options)
    best = report.recommended() else panic("expected a recommendation")
    check(best.name == "rough * 11.6667", "the weight is rounded up")
    check(best.promise == Ratio { numerator: 21, denominator: 20 }, "it promises the limit")
  }
}
