// Chooses the estimate that searches least while it keeps routes within a tolerance.
import ./findings { Findings }
import ./fraction { Fraction }
import ./instance { Percent }
import ./weight { limit_for }

// Returns the position of the best row. A tie goes to the first.
pub fn recommend<State: Key + Copy + Owned>(
  rows: [read Findings<State>],
  tolerance: Percent,
) -> Size? {
  var best: Size? = none
  for i, found in rows {
    if not qualifies(found, tolerance) { continue }
    if best is some(known) and rank(rows[known]) <= rank(found) { continue }
    best = i
  }

  best
}

// A search that didn't finish would make its row look cheaper than it is.
fn qualifies<State: Key + Copy + Owned>(found: Findings<State>, tolerance: Percent) -> Bool {
  promise = found.promise else return false
  not limit_for(tolerance).is_below(Fraction.from_ratio(promise))
    and found.searches.all(search => search.is_finished())
}

// Lower is better.
fn rank<State: Key + Copy + Owned>(found: Findings<State>) -> (Int, i128) {
  (found.searches.sum(search => search.expanded), found.lengths.returned)
}
