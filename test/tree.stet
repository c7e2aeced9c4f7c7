// Audits an endless instance with the default options, as a user who forgot its bound would.
import auditor { Estimate, Instance, Move }

const width = 18

fn children(state: Int) -> List<Move<Int>> {
  List.filled_by(width, i => Move { to: state * width + 1 + i, cost: 1 })
}

fn is_one(state: Int) -> Bool { state == 1 }

fn two_away(state: Int) -> Int {
  if is_one(state) { 0 } else { 2 }
}

fn check(holds: Bool, what: Str) {
  if not holds { panic("expected that {what}") }
}

fn main() {
  tree = Instance { starts: [0], moves: children, is_goal: is_one }
  report = auditor.audit(tree, [Estimate { name: "two", guess: two_away }])
  Console.print(auditor.describe(report, state => "{state}"))
  check(report.state_count() == 4_000_015 and report.move_count() == 4_000_014, "it stops in time")
  check(not report.is_complete(), "it's cut short")
  caught = report.findings[0].overestimates.map(over => (over.state, over.route().cost))
  check(caught == [(0, 1)], "the overestimate is still caught")
}
