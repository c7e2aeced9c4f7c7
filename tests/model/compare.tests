// Compares a whole report with the plain model.
import auditor { Combination, Options, Report }
import ../helpers/reports { is_within_limit, last_line }
import ./compare_findings { expect_findings }
import ./rows {
  plain_best_member, plain_combination, plain_gain, plain_members, plain_recommendation,
  plain_versions,
}
import ./searching { View, is_real, plain_search, view_of }
import ./worlds { Row, Sample }

// Audits the sample, and returns its report once all of it has agreed with the model.
pub fn checked_report(sample: Sample, options: Options) -> Report<Int> {
  report = sample.report(options)
  view = view_of(sample.world, options)
  expect_exploring(view, report)

  var rows = copy sample.estimates, findings = copy report.findings
  combined = plain_combination(view, sample.estimates)
  expect (report.combination is none) == (combined is none)
  if (report.combination, combined) is (some(combination), some(row)) {
    expect_members(view, plain_members(view, sample.estimates), row, combination)
    rows.push(row)
    findings.push(combination.findings)
  }

  rows.append(plain_versions(view, rows, sample.estimates.size))
  findings.extend(report.weighted)
  expect report.findings.size == sample.estimates.size
  expect findings.map(found => found.name) == rows.map(row => row.name)
  for i, row in rows { expect_findings(view, row.guesses(), findings[i]) }
  for version in report.weighted { expect is_within_limit(version.promise, options) }

  expect report.recommended()?.name == plain_recommendation(view, rows)
  expect_advice_to_be_safe(view, rows, report)
  report
}

fn expect_exploring(view: View, report: Report<Int>) {
  expect report.is_complete() == view.is_complete()
  expect report.state_count() == view.towns.size and report.move_count() == view.roads.size
  expect report.stranded_count() == view.towns.count(town => view.costs[town] is none)

  // A town that wasn't found has no route, even if it's a goal.
  for town in 0..view.world.town_count {
    route = report.cheapest_route(town)
    expect route?.cost == if view.towns.has(town) { view.costs[town] } else { none }
    if route is some(cheapest) { expect is_real(view.world, cheapest, town) }
  }
}

fn expect_members(view: View, members: [Row], combined: Row, combination: Combination<Int>) {
  best = plain_best_member(view, members, combined)
  expect combination.members == members.map(member => member.name)
  expect combination.best_member == best.name
  expect (combination.rival, combination.gain) == plain_gain(view, members, combined, best)
}

// A user has only the last line to go by, and may round in any way that it leaves open.
fn expect_advice_to_be_safe(view: View, rows: [Row], report: Report<Int>) {
  tolerance = view.options.tolerance else return
  line = last_line(report)
  routes = "routes at most {tolerance}% longer"
  if report.recommended() is none {
    expect line
      == if view.is_settled() {
        "For {routes}, search with no estimate."
      } else {
        "Nothing can be recommended for {routes}."
      }

    return
  }

  advice = line.strip_prefix("For {routes}, use ") else panic("a row is recommended")
  rounded = advice.strip_suffix(", and round each guess down.")
  name = rounded else advice.trim_suffix(".")
  Row { unscaled, factor, .. } = rows.first_where(row => row.name == name) else panic("it's a row")
  expect (rounded is none) == (factor.denominator == 1)
  roundings: List<Round> = if rounded is none { [:floor, :half_up, :ceiling] } else { [:floor] }
  for rounding in roundings {
    used = unscaled.map(
      guess => guess.mul_div(factor.numerator, factor.denominator, rounding) else never
    )
    for town in view.towns {
      cheapest = view.costs[town] else continue
      expect plain_search(view.world, used, town, view.options.reopens).0 is some(returned)
        and 100 * returned <= (100 + tolerance) * cheapest
    }
  }
}
