// Audits the longest corridor that the default limit allows.
import auditor { Estimate, Instance, Move }

const corridor_end = 999_999

fn along_corridor(place: Int) -> List<Move<Int>> {
  [place - 1, place + 1].filter(to => 0 <= to <= corridor_end).map(to => Move { to, cost: 1 })
}

fn is_end(place: Int) -> Bool { place == corridor_end }
fn twice_the_rest(place: Int) -> Int { 2 * (corridor_end - place) }

fn check(holds: Bool, what: Str) {
  if not holds { panic("expected that {what}") }
}

// Every state but the goal is overestimated, and their routes have 500 billion moves in all.
fn main() {
  corridor = Instance { starts: [0], moves: along_corridor, is_goal: is_end }
  report = auditor.audit(corridor, [Estimate { name: "twice", guess: twice_the_rest }])
  Console.print(auditor.describe(report, place => "{place}"))
  found = report.findings[0]
  check(report.is_complete() and found.overestimates.size == corridor_end, "all are listed")
  check(found.overestimates[0].route().moves.size == corridor_end, "the longest route is whole")
}
