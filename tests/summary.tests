import auditor { Effort, Options, Ratio, Report, Summary, Totals, audit }
import ./roads { endless_road, listed, road_map }

// One road leads to the goal, where the estimate "h" guesses 6.
fn one_road(cost: Int) -> Report<Int> {
  audit(road_map([0], [1], [(0, 1, cost)]), [listed("h", [6]), listed("zero", [])])
}

fn summary_of(reports: [Report<Int>]) -> Summary {
  var summary = Summary()
  for report in reports { summary.add(report) }
  summary
}

test "the strictest instance sets the scale, wherever it comes" {
  summary = summary_of(each([4, 5, 12], [12, 4, 5], [12, 5, 4]).map(one_road))
  expect summary.by_name["zero"].scale == :unlimited
  expect summary.by_name["h"] == Totals {
    instances: 3,
    certified_on: 1,
    overestimated_on: 2,
    scale: :safe(Ratio { numerator: 2, denominator: 3 }),
    effort: Effort { expanded: 3, rival_expanded: 3, starts_compared: 3 },
  }
}

test "an instance that was cut short is neither certified nor safe to scale for" {
  endless =
    audit(endless_road(99), [listed("h", []), listed("zero", [])], Options { max_states: 5 })
  summary = summary_of(each([endless, one_road(12)], [one_road(12), endless]))
  totals = summary.by_name["h"]
  expect (totals.instances, totals.certified_on, totals.effort.starts_left_out) == (2, 1, 1)
  expect "{totals.scale}" == "at most 2" and summary.by_name["zero"].scale == :unknown
}

test "an estimate is counted only for the instances that had it" {
  fork = road_map([0], [2], [(0, 1, 1), (1, 2, 1), (0, 2, 3)])
  summary = summary_of([one_road(6), audit(fork, [listed("new", [0, 9])])])
  expect summary.by_name.keys() == ["h", "zero", "new"]
  expect summary.by_name["new"].instances == 1 and summary.by_name["new"].detours == 1
}
