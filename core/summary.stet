// Totals for each estimate over several instances.
import ./findings { Findings }
import ./report { Report }
import ./scale { Scale }
import ./searches { Effort }

// The scale is for all the instances at once, so one that was cut short leaves no factor safe.
pub data Totals {
  instances: Size = 0,
  certified_on: Size = 0,
  overestimated_on: Size = 0,
  detours: Size = 0,
  scale: Scale = :unlimited,
  effort: Effort = Effort {},
}

// Estimates are matched up by name. It keeps nothing of a report, which can be dropped once it's
// added.
pub type Summary { pub readonly by_name: Map<Text, Totals> = Map() }

pub fn Summary.new() -> Summary { Summary {} }

pub fn Summary.add<State: Key + Copy + Owned>(edit self, report: Report<State>) {
  for found in report.findings { @by_name.get_or_insert(found.name, Totals {}).add(found) }
}

fn Totals.add<State: Key + Copy + Owned>(edit self, found: Findings<State>) {
  @instances += 1
  if found.verdict.is_certified { @certified_on += 1 }
  if found.verdict == :overestimates { @overestimated_on += 1 }
  @detours += found.detours().size
  @scale = @scale.stricter(found.scale)
  @effort = @effort.plus(found.effort)
}
