// Compares one row's findings with the plain model.
import auditor { Findings }
import ./searching {
  Attempt, View, attempt, is_real, plain_effort, plain_search, repeats, trips_of,
}
import ./trading { plain_promise, plain_weight }

pub fn expect_findings(view: View, guesses: [Int], found: Findings<Int>) {
  expect_flaws(view, guesses, found)
  expect_scale(view, guesses, found)
  expect_searches(view, guesses, found)
  expect_lengths(view, guesses, found)
  expect_promise(view, guesses, found)
  expect found.weight == plain_weight(view, guesses)
}

fn expect_flaws(view: View, guesses: [Int], found: Findings<Int>) {
  too_high = view.towns.filter(town => view.costs[town] is some(cost) and guesses[town] > cost)
  expect found.overestimates.map(over => over.state) == too_high
  for over in found.overestimates {
    expect is_real(view.world, over.route(), over.state)
      and over.route().cost == view.costs[over.state]
    expect over.guess == guesses[over.state] and over.cost == over.route().cost
  }

  // The sort is stable, so a tie goes to the first.
  by_excess = too_high.sorted_by(town => view.costs[town].map(cost => cost - guesses[town]) else 0)
  expect found.worst_overestimate()?.state == by_excess.first()

  steep = view.roads.filter(((from, to, cost)) => guesses[from] > cost + guesses[to])
  expect found.inconsistencies.map(step => (step.from, step.move.to, step.move.cost)) == steep
  for step in found.inconsistencies {
    expect (step.guess_before, step.guess_after) == (guesses[step.from], guesses[step.move.to])
  }

  expect found.verdict.name
    == if not too_high.is_empty() {
      "overestimates"
    } else if not view.is_complete() {
      "undecided"
    } else if not view.is_settled() {
      "no_goal"
    } else if steep.is_empty() {
      "consistent"
    } else {
      "admissible"
    }
}

// These numbers are small enough for a float's quotient to be the same for equal fractions.
fn expect_scale(view: View, guesses: [Int], found: Findings<Int>) {
  lowest = view.towns
    .filter(town => guesses[town] > 0)
    .filter_map(town => view.costs[town].map(cost => F64(cost) / F64(guesses[town])))
    .min_by(ratio => ratio)

  expect (found.scale is :safe(_) | :unlimited) == view.is_settled()
  match found.scale {
    :safe(ratio) | :at_most(ratio) => {
      expect F64(ratio.numerator) / F64(ratio.denominator) == lowest
      expect ratio.numerator.gcd(ratio.denominator) == 1
    }
    :unlimited | :unknown => expect lowest is none
  }
}

fn expect_searches(view: View, guesses: [Int], found: Findings<Int>) {
  expect found.searches.map(search => search.start) == view.world.starts
  for search in found.searches {
    Attempt { cost, expanded, stop } = attempt(view, guesses, search.start)
    expect search.expanded == expanded.size and search.reopened == repeats(expanded)
    expect search.is_finished() == (stop is none)
    match search.outcome {
      :found(total) => expect total == cost and total == view.costs[search.start]
      :detour(returned, cheaper) => {
        expect is_real(view.world, returned, search.start) and returned.cost == cost
        expect is_real(view.world, cheaper, search.start)
          and cheaper.cost == view.costs[search.start]
        expect cheaper.cost < returned.cost
      }
      :no_route => expect cost is none
      :left_explored_states | :gave_up => expect search.outcome == stop
    }
  }

  expect found.effort == plain_effort(view, guesses, view.no_estimate(), view.world.starts)
}

fn expect_lengths(view: View, guesses: [Int], found: Findings<Int>) {
  trips = trips_of(view, guesses)
  (returned, cheapest) = (trips.sum(trip => trip.returned), trips.sum(trip => trip.cheapest))
  expect found.lengths.returned == returned and found.lengths.cheapest == cheapest
  expect (found.lengths.percent_longer() is none) == (cheapest == 0)
  if found.lengths.percent_longer() is some(percent) {
    expect (99 + percent) * cheapest < 100 * returned <= (100 + percent) * cheapest
  }

  // A float that's divided by 0 is infinite. The sort is stable, so a tie goes to the first.
  ranking = trips
    .filter(trip => trip.returned > trip.cheapest)
    .sorted_by(trip => -F64(trip.returned) / F64(trip.cheapest))

  expect found.worst_detour()?.start == ranking.first()?.start
}

fn expect_promise(view: View, guesses: [Int], found: Findings<Int>) {
  expect found.promise == plain_promise(view, guesses)

  // It's kept from every town, and not just from the starts.
  promise = found.promise else return
  for town in view.towns {
    returned = plain_search(view.world, guesses, town, view.options.reopens).0 else continue
    expect view.costs[town] is some(cheapest)
      and returned * promise.denominator <= cheapest * promise.numerator
  }
}
