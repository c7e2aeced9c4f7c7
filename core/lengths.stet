// How much longer the routes that some searches returned were than they had to be.
import ./searches { Search }

// What the returned routes cost in all, and what the cheapest explored ones from the same starts
// cost. One route's cost may be near the largest Int, so the totals are wider.
pub data Lengths { returned: i128 = 0, cheapest: i128 = 0 }

// A search that returned no route counts in neither total.
internal fn Lengths.of<State>(searches: [Search<State>]) -> Lengths {
  claim result.are_totals_of(searches)

  var lengths = Lengths {}
  for search in searches {
    (returned, cheapest) = match search.outcome {
      :found(cost) => (cost, cost)
      :detour(longer, cheaper) => (longer.cost, cheaper.cost)
      :no_route | :left_explored_states | :gave_up => continue
    }

    lengths.returned += returned
    lengths.cheapest += cheapest
  }

  lengths
}

internal fn Lengths.plus(self, other: Lengths) -> Lengths {
  Lengths { returned: @returned + other.returned, cheapest: @cheapest + other.cheapest }
}

// The excess as a share of the cheapest total, rounded up, or none if that total is 0.
pub fn Lengths.percent_longer(self) -> i128? {
  claim (result is none) == (@cheapest == 0)
  claim if result is some(percent) and @cheapest > 0 {
    (99 + percent) * @cheapest < 100 * @returned <= (100 + percent) * @cheapest
  }

  (100 * (@returned - @cheapest)).div_round(@cheapest, :ceiling)
}

internal spec fn Lengths.are_totals_of<State>(self, searches: [Search<State>]) -> Bool {
  opaque

  @returned == searches.sum(search => returned_cost(search))
    and @cheapest == searches.sum(search => cheapest_cost(search))
}

internal spec fn returned_cost<State>(search: Search<State>) -> Int {
  match search.outcome {
    :found(cost) => cost
    :detour(returned, _) => returned.cost
    :no_route | :left_explored_states | :gave_up => 0
  }
}

spec fn cheapest_cost<State>(search: Search<State>) -> Int {
  if search.outcome is :detour(_, cheaper) { cheaper.cost } else { returned_cost(search) }
}
