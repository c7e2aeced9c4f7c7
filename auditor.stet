// Compares a pathfinding estimate with the true remaining costs on a small instance. It finds
// overestimates, inconsistent steps and searches that return longer routes, and measures how much
// search effort the estimate saves. Given a tolerance for longer routes, it recommends an estimate
// and a factor to scale it by.
//
// A State is any type that can be a Map's key.

pub module

import ./core/combination
import ./core/decimals
import ./core/edge_list
import ./core/effort
import ./core/findings
import ./core/flaws
import ./core/graph
import ./core/instance as given
import ./core/lengths
import ./core/ratio
import ./core/report
import ./core/route
import ./core/scale
import ./core/searches
import ./core/summary
import ./core/weight
import ./core/wording

// What you supply.
pub type Instance<State> = given.Instance<State>
pub type Move<State> = given.Move<State>
pub type Estimate<State> = given.Estimate<State>
pub type Options = given.Options
pub type Percent = given.Percent
pub type Places = decimals.Places

// What you get back.
pub type Report<State: Key + Copy + Owned> = report.Report<State>
pub type Findings<State: Key + Copy + Owned> = findings.Findings<State>
pub type Verdict = findings.Verdict
pub type Overestimate<State: Key + Copy + Owned> = flaws.Overestimate<State>
pub type Inconsistency<State> = flaws.Inconsistency<State>
pub type Route<State> = route.Route<State>
pub type Scale = scale.Scale
pub type Ratio = ratio.Ratio
pub type Weight = weight.Weight
pub type Cost = graph.Cost
pub type Search<State> = searches.Search<State>
pub type Outcome<State> = searches.Outcome<State>
pub type Effort = effort.Effort
pub type Lengths = lengths.Lengths
pub type Combination<State: Key + Copy + Owned> = combination.Combination<State>
pub type Summary = summary.Summary
pub type Totals = summary.Totals
pub type Refusal<State> = given.Refusal<State>

// Explores the instance, checks each estimate on every state and move, and searches with it from
// every start.
pub fn audit<State: Key + Copy + Owned>(
  instance: Instance<State>,
  estimates: [Estimate<State>],
  options: Options = Options {},
) -> Report<State> fails Refusal<State> {
  claim if succeeds { report.is_about(result, instance, estimates, options) }

  report.compile(instance, estimates, options)
}

// Returns a table of the report for a person to read, with an example of each fault that was found.
pub fn describe<State: Key + Copy + Owned>(report: Report<State>, show: fn(State) -> Text) -> Text {
  wording.report_text(report, show)
}

// Makes an instance whose states are numbers. Each edge is `(from, to, cost)`, and goes one way.
pub fn from_edges(starts: [Int], goals: [Int], edges: [(Int, Int, Int)]) -> Instance<Int> {
  edge_list.instance_of(starts, goals, edges)
}
