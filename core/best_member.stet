// Picks the member of a combination that did best alone, over all the starts.
import ./findings { Findings }
import ./searches { Search }

// `combined` has the combination's searches. A tie goes to the first.
pub fn best_member_of<State: Key + Copy + Owned>(
  members: [Findings<State>],
  combined: [Search<State>],
) -> read Findings<State> {
  proved require every member in members { member.searches.size == combined.size }
  claim any member in members { identical(member, result) }
  claim every member in members { not outdoes(member.searches, result.searches) }

  best = members.min_by(member => rank(member.searches, combined)) else panic("there are members")

  // Members that finished from the same starts share a baseline, so their own efforts rank them.
  prove every member in members { not outdoes(member.searches, best.searches) } by {
    baselines_agree(member.searches, best.searches, combined, combined.size)
  }

  best
}

// Ranks a member by its own searches, and lower is better. Those that didn't finish count first, so
// that it can't look cheap for them. The rest count for what they expanded beyond the
// combination's, which is fair to members that finished from different starts.
fn rank<State>(searches: [Search<State>], combined: [Search<State>]) -> (Int, Int) {
  require searches.size == combined.size
  claim result.0 == searches.size - searches.count(search => search.is_finished())
  claim result.1 == finished_effort(searches) - baseline(searches, combined, searches.size)

  var unfinished = 0, excess = 0
  for i, search in searches {
    if search.is_finished() {
      excess += search.expanded - combined[i].expanded
    } else {
      unfinished += 1
    }
  }

  (unfinished, excess)
}

// Whether more of these searches finished than of the others, or the same ones did with less
// effort.
pub spec fn outdoes<State>(searches: [Search<State>], others: [Search<State>]) -> Bool {
  require searches.size == others.size

  searches.count(search => search.is_finished()) > others.count(search => search.is_finished())
    or ((every i, search in searches { search.is_finished() == others[i].is_finished() })
      and finished_effort(searches) < finished_effort(others))
}

spec fn finished_effort<State>(searches: [Search<State>]) -> Int {
  searches.sum(search => if search.is_finished() { search.expanded } else { 0 })
}

// What the combination expanded from those of the first `count` starts where these searches
// finished.
spec fn baseline<State>(searches: [Search<State>], combined: [Search<State>], count: Int) -> Int {
  require 0 <= count <= searches.size, searches.size == combined.size

  if count == 0 { return 0 }
  last = if searches[count - 1].is_finished() { combined[count - 1].expanded } else { 0 }
  baseline(searches, combined, count - 1) + last
}

proof fn baselines_agree<State>(
  a: [Search<State>],
  b: [Search<State>],
  combined: [Search<State>],
  count: Int,
) {
  require 0 <= count <= a.size, a.size == combined.size, b.size == combined.size
  claim if (every i, search in a { search.is_finished() == b[i].is_finished() }) {
    baseline(a, combined, count) == baseline(b, combined, count)
      and a[..count].count(search => search.is_finished())
        == b[..count].count(search => search.is_finished())
  }

  if count > 0 { baselines_agree(a, b, combined, count - 1) }
}
