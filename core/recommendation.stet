// Chooses the estimate that searches least while it keeps routes within a tolerance.
import ./findings { Findings }
import ./fraction { Fraction }
import ./instance { Percent }
import ./lengths { Lengths, returned_cost }
import ./searches { Search }
import ./weight { limit_for }

// Returns the position of the best row, unless the `blind` searches, which had no estimate, beat
// it. A tie goes to the first.
pub fn recommend<State: Key + Copy + Owned>(
  rows: [read Findings<State>],
  blind: [Search<State>],
  tolerance: Percent,
) -> Size? {
  claim if result is some(best) {
    best < rows.size
      and is_eligible(rows[best], tolerance)
      and not beats(blind, rows[best].searches)
  }

  claim every i, row in rows {
    if is_eligible(row, tolerance) {
      if result is some(best) {
        not beats(row.searches, rows[best].searches)
          and (best <= i or beats(rows[best].searches, row.searches))
      } else {
        beats(blind, row.searches)
      }
    }
  }

  var best: Size? = none
  for i, found in rows {
    if not qualifies(found, tolerance) { continue }
    if best is some(known) and rank(rows[known].searches) <= rank(found.searches) { continue }
    best = i
  }

  if rank(blind) < rank(rows[try best].searches) { none } else { best }
}

// A search that didn't finish would make its row look cheaper than it is.
fn qualifies<State: Key + Copy + Owned>(found: Findings<State>, tolerance: Percent) -> Bool {
  claim result == is_eligible(found, tolerance)

  promise = found.promise else return false
  not limit_for(tolerance).is_below(Fraction.from_ratio(promise))
    and found.searches.all(search => search.is_finished())
}

// Lower is better.
fn rank<State>(searches: [Search<State>]) -> (Int, i128) {
  claim result.0 == searches.sum(search => search.expanded)
  claim result.1 == searches.sum(search => returned_cost(search))

  (searches.sum(search => search.expanded), Lengths.of(searches).returned)
}

// Whether the promise is within the limit, and every search finished.
internal spec fn is_eligible<State: Key + Copy + Owned>(
  found: Findings<State>,
  tolerance: Percent,
) -> Bool {
  found.promise is some(promise)
    and 100 * promise.numerator <= (100 + tolerance) * promise.denominator
    and every search in found.searches { search.outcome is not :left_explored_states | :gave_up }
}

// Whether these searches expand fewer states than the others, or as many for routes that cost less.
internal spec fn beats<State>(searches: [Search<State>], others: [Search<State>]) -> Bool {
  saved = others.sum(search => search.expanded) - searches.sum(search => search.expanded)
  saved > 0
    or (saved == 0
      and searches.sum(search => returned_cost(search))
        < others.sum(search => returned_cost(search)))
}
