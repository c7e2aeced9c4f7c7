// What a combination saves over its rival, which is the member that it has to beat to be of use.
import ./effort { Effort, effort_from, expanded_from }
import ./findings { Findings }
import ./searches { Search }

// Returns the rival's name, and the gain against it. That counts the starts from which both the
// `combined` searches and the best member's finished, even if the rival finished from others too.
pub fn gain_of<State: Key + Copy + Owned>(
  combined: [Search<State>],
  members: [Findings<State>],
  best: Findings<State>,
) -> (Text, Effort) {
  proved require any member in members { identical(member, best) }
  claim is_fair_gain(result.1, result.0, combined, members, counted_starts(combined, best.searches))

  counted = both_finished(combined, best.searches)
  rival = rival_among(members, best.name, counted)
  (rival.name, Effort.from_starts(counted, combined, rival.searches))
}

// The positions of the starts from which both searches finished.
fn both_finished<State>(searches: [Search<State>], others: [Search<State>]) -> List<Int> {
  require searches.size == others.size
  claim result == counted_starts(searches, others)

  List
    .filled_by(searches.size, i => i)
    .filter(i => searches[i].is_finished() and others[i].is_finished())
}

// The member that expanded least from these starts, of those that finished from them all. A tie
// goes to the best member, and then to the first.
fn rival_among<State: Key + Copy + Owned>(
  members: [Findings<State>],
  best_member: Str,
  starts: [Int],
) -> read Findings<State> {
  claim any member in members { identical(member, result) }
  claim every member in members {
    if finishes_from(member.searches, starts) {
      finishes_from(result.searches, starts)
        and effort_from(result.searches, starts) <= effort_from(member.searches, starts)
    }
  }

  members.min_by(member => {
    stops_short = starts.any(i => not member.searches[i].is_finished())
    (stops_short, expanded_from(member.searches, starts), member.name != best_member)
  }) else panic("there are members")
}

// Whether the gain gives the combination's and the rival's efforts from these starts. The rival
// finished from all of them, and no other member that did so took less.
pub spec fn is_fair_gain<State: Key + Copy + Owned>(
  gain: Effort,
  rival_name: Str,
  combined: [Search<State>],
  members: [Findings<State>],
  starts: [Int],
) -> Bool {
  gain.starts_compared == starts.size
    and gain.expanded == effort_from(combined, starts)
    and (any rival in members {
      rival.name == rival_name
        and finishes_from(rival.searches, starts)
        and gain.rival_expanded == effort_from(rival.searches, starts)
    })
    and every member in members {
      if finishes_from(member.searches, starts) {
        gain.rival_expanded <= effort_from(member.searches, starts)
      }
    }
}

pub spec fn counted_starts<State>(searches: [Search<State>], others: [Search<State>]) -> [Int] {
  range_list(0, searches.size)
    .filter(i => finishes_from(searches, [i]) and finishes_from(others, [i]))
}

spec fn finishes_from<State>(searches: [Search<State>], starts: [Int]) -> Bool {
  every i in starts { searches.get(i) is some(search) and search.is_finished() }
}
