// Audits three estimates on a map that has a tunnel, which the usual Manhattan distance forgets.
// Then it scales that estimate down to be safe, and audits it again.
import auditor { Estimate, Instance, Move, Ratio }

// A step onto . costs 2 and a step onto ~ costs 6. The tunnel leads from A to B, and costs 8.
const land: List<Text> = [
  "S...............",
  "..~~..#...~~~...",
  "A.~~......~~~..G",
  "..~~..#...~~~...",
  "S.....#.....S..B",
]

const step_cost = 2
const mud_cost = 6
const tunnel_cost = 8

data Cell { x: Int, y: Int }

const goal = Cell { x: 15, y: 2 }
const entrance = Cell { x: 0, y: 2 }
const exit = Cell { x: 15, y: 4 }

fn ground(cell: Cell) -> u8? { land.get(cell.y)?.get(cell.x) }

fn moves(cell: Cell) -> List<Move<Cell>> {
  var found = List<Move<Cell>>()
  for (dx, dy) in [(1, 0), (0, 1), (-1, 0), (0, -1)] {
    to = Cell { x: cell.x + dx, y: cell.y + dy }
    kind = ground(to) else continue
    if kind != '#' {
      found.push(Move { to, cost: if kind == '~' { mud_cost } else { step_cost } })
    }
  }

  if cell == entrance { found.push(Move { to: exit, cost: tunnel_cost }) }
  found
}

fn is_goal(cell: Cell) -> Bool { cell == goal }

fn starts() -> List<Cell> {
  var found = List<Cell>()
  for y, row in land {
    for x, kind in row.bytes {
      if kind == 'S' { found.push(Cell { x, y }) }
    }
  }

  found
}

fn walk(from: Cell, to: Cell) -> Int { step_cost * ((from.x - to.x).abs() + (from.y - to.y).abs()) }

fn manhattan(cell: Cell) -> Int { walk(cell, goal) }

fn rows_only(cell: Cell) -> Int { step_cost * (cell.y - goal.y).abs() }

fn columns_or_tunnel(cell: Cell) -> Int {
  min(step_cost * (goal.x - cell.x), walk(cell, entrance) + tunnel_cost)
}

fn scaled_manhattan(cell: Cell, ratio: Ratio) -> Int { ratio.times(manhattan(cell)) }

fn show(cell: Cell) -> Text { "{cell.x},{cell.y}" }

fn main() {
  instance = Instance { starts: starts(), moves, is_goal }
  report = auditor.audit(instance, [
    Estimate { name: "manhattan", guess: manhattan },
    Estimate { name: "rows", guess: rows_only },
    Estimate { name: "columns", guess: columns_or_tunnel },
  ])

  Console.print(auditor.describe(report, show))

  if report.findings_for("manhattan")?.scale is some(:safe(ratio)) {
    mended = Estimate { name: "manhattan * {ratio}", guess: scaled_manhattan(_, ratio) }
    Console.print("\n{auditor.describe(auditor.audit(instance, [mended]), show)}")
  }
}
