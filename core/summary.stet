// Totals for each estimate over several instances.
import ./effort { Effort }
import ./findings { Findings }
import ./lengths { Lengths }
import ./promise { higher_promise, is_higher_of }
import ./ratio { Ratio }
import ./report { Report }
import ./scale { Scale }
import ./weight { Weight }

// The scale is for all the instances at once, so one that was cut short leaves no factor safe. One
// with no goal has no say in it, and if there are no others it's `:unknown`. The same goes
// for the promise, which is the highest of the instances', and the weight, which is the lowest.
pub data Totals {
  instances: Size = 0,
  certified_on: Size = 0,
  overestimated_on: Size = 0,
  no_goal_on: Size = 0,
  detours: Size = 0,
  scale: Scale = :unlimited,
  promise: Ratio? = none,
  weight: Weight = :unknown,
  effort: Effort = Effort {},
  lengths: Lengths = Lengths {},
}

// Estimates are matched up by name. It keeps nothing of a report, which can be dropped once it's
// added.
pub type Summary { pub readonly by_name: Map<Text, Totals> = Map() }

pub fn Summary.new() -> Summary { Summary {} }

pub fn Summary.add<State: Key + Copy + Owned>(edit self, report: Report<State>) {
  // Each estimate's findings go to its own totals, and the other totals are left alone.
  claim every found in report.findings {
    @by_name.get(found.name) is some(totals)
      and totals.are_sum_of((old @by_name).get(found.name) else Totals {}, found)
  }

  claim every name: Text {
    report.findings.any(found => found.name == name)
      or @by_name.get(name) == (old @by_name).get(name)
  }

  for done, found in report.findings {
    invariant every added in report.findings[..done] {
      @by_name.get(added.name) is some(totals)
        and totals.are_sum_of((old @by_name).get(added.name) else Totals {}, added)
    }

    invariant every name: Text {
      report.findings[..done].any(added => added.name == name)
        or @by_name.get(name) == (old @by_name).get(name)
    }

    prove @by_name.get(found.name) == (old @by_name).get(found.name)
    @by_name.get_or_insert(found.name, Totals {}).add(found)
  }
}

fn Totals.add<State: Key + Copy + Owned>(edit self, found: Findings<State>) {
  claim @are_sum_of(old self, found)

  if not @has_instance_with_a_say() {
    @scale = found.scale
    @promise = found.promise
    @weight = found.weight
  } else if found.verdict != :no_goal {
    @scale = @scale.stricter(found.scale)
    @promise = higher_promise(@promise, found.promise)
    @weight = @weight.lower(found.weight)
  }

  @instances += 1
  if found.verdict.is_certified { @certified_on += 1 }
  if found.verdict == :overestimates { @overestimated_on += 1 }
  if found.verdict == :no_goal { @no_goal_on += 1 }
  @detours += found.detours().size
  @effort = @effort.plus(found.effort)
  @lengths = @lengths.plus(found.lengths)
}

// Every instance has a say in the scale, the promise and the weight, unless its verdict is no_goal.
internal fn Totals.has_instance_with_a_say(self) -> Bool { @instances > @no_goal_on }

internal spec fn Totals.are_sum_of<State: Key + Copy + Owned>(
  self,
  before: Totals,
  found: Findings<State>,
) -> Bool {
  opaque

  @instances == before.instances + 1
    and @certified_on == before.certified_on + one_if(found.verdict is :consistent | :admissible)
    and @overestimated_on == before.overestimated_on + one_if(found.verdict is :overestimates)
    and @no_goal_on == before.no_goal_on + one_if(found.verdict is :no_goal)
    and @detours == before.detours + found.searches.count(search => search.outcome is :detour(_, _))
    and (if before.instances <= before.no_goal_on {
      @scale == found.scale and @promise == found.promise and @weight == found.weight
    } else if found.verdict is :no_goal {
      @scale == before.scale and @promise == before.promise and @weight == before.weight
    } else {
      @scale.is_stricter_of(before.scale, found.scale)
        and is_higher_of(@promise, before.promise, found.promise)
        and @weight.is_lower_of(before.weight, found.weight)
    })
    and @effort.expanded == before.effort.expanded + found.effort.expanded
    and @effort.rival_expanded == before.effort.rival_expanded + found.effort.rival_expanded
    and @effort.starts_compared == before.effort.starts_compared + found.effort.starts_compared
    and @effort.starts_left_out == before.effort.starts_left_out + found.effort.starts_left_out
    and @lengths.returned == before.lengths.returned + found.lengths.returned
    and @lengths.cheapest == before.lengths.cheapest + found.lengths.cheapest
}

spec fn one_if(holds: Bool) -> Int {
  if holds { 1 } else { 0 }
}
