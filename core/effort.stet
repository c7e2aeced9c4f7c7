// Compares how many states two sets of searches expanded, from the same starts.
import ./searches { Search }

// Both totals are over the same starts, and both searches from each of those finished.
// `rival_expanded` is the total to compare with, which is for no estimate in a row's `effort`, and
// for the combination's rival in its `gain`.
pub data Effort {
  expanded: Size = 0,
  rival_expanded: Size = 0,
  starts_compared: Size = 0,
  starts_left_out: Size = 0,
}

// Compares them from every start where that can be done. Every row needs this, and one pass is
// faster than listing the starts for `from_starts`.
internal fn Effort.between<State>(searches: [Search<State>], others: [Search<State>]) -> Effort {
  require searches.size == others.size
  claim result.starts_compared + result.starts_left_out == searches.size

  var effort = Effort {}
  for i, search in searches {
    if search.is_finished() and others[i].is_finished() {
      effort.expanded += search.expanded
      effort.rival_expanded += others[i].expanded
      effort.starts_compared += 1
    } else {
      effort.starts_left_out += 1
    }
  }

  effort
}

// Compares them from the starts at these positions, and leaves out the rest.
internal fn Effort.from_starts<State>(
  starts: [Int],
  searches: [Search<State>],
  others: [Search<State>],
) -> Effort {
  Effort {
    expanded: expanded_from(searches, starts),
    rival_expanded: expanded_from(others, starts),
    starts_compared: starts.size,
    starts_left_out: searches.size - starts.size,
  }
}

internal fn Effort.plus(self, other: Effort) -> Effort {
  Effort {
    expanded: @expanded + other.expanded,
    rival_expanded: @rival_expanded + other.rival_expanded,
    starts_compared: @starts_compared + other.starts_compared,
    starts_left_out: @starts_left_out + other.starts_left_out,
  }
}

// This is negative if the other searches took less.
pub fn Effort.saved(self) -> Int { @rival_expanded - @expanded }

// The saving as a share of the other searches' effort, rounded down, or none if they took none.
pub fn Effort.percent_saved(self) -> Int? { @saved().mul_div(100, @rival_expanded, :floor) }

pub fn expanded_from<State>(searches: [Search<State>], starts: [Int]) -> Int {
  claim result == effort_from(searches, starts)

  starts.sum(i => searches[i].expanded)
}

pub spec fn effort_from<State>(searches: [Search<State>], starts: [Int]) -> Int {
  starts.sum(i => searches.get(i)?.expanded else 0)
}
