// Chooses the estimate that searches least while it keeps routes within a tolerance.
import ./findings { Findings }
import ./fraction { Fraction }
import ./instance { Percent }
import ./weight { limit_for }

// Returns the position of the best row. A tie goes to the first.
pub fn recommend<State: Key + Copy + Owned>(
  rows: [read Findings<State>],
  tolerance: Percent,
) -> Size? {
  claim if result is some(best) { best < rows.size and is_eligible(rows[best], tolerance) }
  claim every i, row in rows {
    if is_eligible(row, tolerance) {
      result is some(best) and not beats(row, rows[best]) and (best <= i or beats(rows[best], row))
    }
  }

  var best: Size? = none
  for i, found in rows {
    if not qualifies(found, tolerance) { continue }
    if best is some(known) and rank(rows[known]) <= rank(found) { continue }
    best = i
  }

  best
}

// A search that didn't finish would make its row look cheaper than it is.
fn qualifies<State: Key + Copy + Owned>(found: Findings<State>, tolerance: Percent) -> Bool {
  claim result == is_eligible(found, tolerance)

  promise = found.promise else return false
  not limit_for(tolerance).is_below(Fraction.from_ratio(promise))
    and found.searches.all(search => search.is_finished())
}

// Lower is better.
fn rank<State: Key + Copy + Owned>(found: Findings<State>) -> (Int, i128) {
  (found.searches.sum(search => search.expanded), found.lengths.returned)
}

// Whether the promise is within the limit, and every search finished.
internal spec fn is_eligible<State: Key + Copy + Owned>(
  found: Findings<State>,
  tolerance: Percent,
) -> Bool {
  found.promise is some(promise)
    and 100 * promise.numerator <= (100 + tolerance) * promise.denominator
    and every search in found.searches { search.outcome is not :left_explored_states | :gave_up }
}

// Whether it expands fewer states than its rival, or as many for routes that cost less.
internal spec fn beats<State: Key + Copy + Owned>(
  found: Findings<State>,
  rival: Findings<State>,
) -> Bool {
  saved =
    rival.searches.sum(search => search.expanded) - found.searches.sum(search => search.expanded)
  saved > 0 or (saved == 0 and found.lengths.returned < rival.lengths.returned)
}
