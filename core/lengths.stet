// How much longer the routes that some searches returned were than they had to be.
import ./searches { Search }

// What the returned routes cost in all, and what the cheapest explored ones from the same starts
// cost. One route's cost may be near the largest Int, so the totals are wider.
pub data Lengths { returned: i128 = 0, cheapest: i128 = 0 }

// A search that returned no route counts in neither total.
internal fn Lengths.of<State>(searches: [Search<State>]) -> Lengths {
  var lengths = Lengths {}
  for search in searches {
    (returned, cheapest) = match search.outcome {
      :found(cost) => (cost, cost)
      :detour(longer, cheaper) => (longer.cost, cheaper.cost)
      :no_route | :left_explored_states | :gave_up => continue
    }

    lengths.returned += returned
    lengths.cheapest += cheapest
  }

  lengths
}

internal fn Lengths.plus(self, other: Lengths) -> Lengths {
  Lengths { returned: @returned + other.returned, cheapest: @cheapest + other.cheapest }
}

// The excess as a share of the cheapest total, rounded up, or none if that total is 0.
pub fn Lengths.percent_longer(self) -> i128? {
  (100 * (@returned - @cheapest)).div_round(@cheapest, :ceiling)
}
