// What's gained by taking the highest of several estimates' guesses.
import ./bench { Bench }
import ./effort { Effort, both_finished, counted_starts, effort_from, expanded_from, finishes_from }
import ./findings { Findings }
import ./graph { Cost }
import ./instance { Options }
import ./names { combination_name }
import ./searches { Search }
import ./survey { Survey }

pub data Combination<State: Key + Copy + Owned> {
  // The names of the estimates that were combined, in order.
  members: List<Text>,

  // The combined estimate is audited like any other, under a name such as "max(rows, columns)".
  findings: Findings<State>,

  // The member that did best alone, over all the starts.
  best_member: Text,

  // The gain counts the starts from which both the combination and the best member finished. It's
  // against the rival, which expanded least from those, of the members that finished from them all.
  rival: Text,
  gain: Effort,
}

// Combines the estimates that weren't caught overestimating, if there are at least two. One that
// was caught would pass each of its overestimates on.
pub fn combine<State: Key + Copy + Owned>(
  candidates: [Findings<State>],
  bench: Bench<State>,
) -> Combination<State>? {
  proved require every candidate in candidates { candidate.guesses.size == bench.survey.ways.size }
  proved require every candidate in candidates {
    candidate.searches.size == bench.survey.space.instance.starts.size
  }

  claim combines(result, candidates, bench.survey, bench.options)
  claim every candidate in candidates { result?.findings.name != candidate.name }

  members = candidates.filter(candidate => candidate.verdict != :overestimates)
  if members.size < 2 { return none }

  highest = highest_guesses(members, bench.survey.ways.size)
  names = members.map(member => member.name)
  taken = Set.of(candidates.map(candidate => candidate.name))
  name = combination_name(names, taken)
  findings = Findings.of(name, :combined, highest, bench)
  best = members.min_by(member => rank(member.searches, findings.searches))
    else panic("there are members")
  prove every member in members { not outdoes(member.searches, best.searches) } by {
    baselines_agree(member.searches, best.searches, findings.searches, findings.searches.size)
  }

  counted = both_finished(findings.searches, best.searches)
  rival = rival_among(members, best.name, counted)

  // The rival may have finished from other starts too, and those don't count.
  gain = Effort.from_starts(counted, findings.searches, rival.searches)
  Combination { members: names, findings, best_member: best.name, rival: rival.name, gain }
}

// The member that expanded least from these starts, of those that finished from them all. A tie
// goes to the best member, and then to the first.
fn rival_among<State: Key + Copy + Owned>(
  members: [Findings<State>],
  best_member: Str,
  starts: [Int],
) -> read Findings<State> {
  claim any member in members { identical(member, result) }
  claim every member in members {
    if finishes_from(member.searches, starts) {
      finishes_from(result.searches, starts)
        and effort_from(result.searches, starts) <= effort_from(member.searches, starts)
    }
  }

  members.min_by(member => {
    stops_short = starts.any(i => not member.searches[i].is_finished())
    (stops_short, expanded_from(member.searches, starts), member.name != best_member)
  }) else panic("there are members")
}

// Ranks a member by its own searches, and lower is better. Those that didn't finish count first, so
// that it can't look cheap for them. The rest count for what they expanded beyond the
// combination's, which is fair to members that finished from different starts.
fn rank<State>(searches: [Search<State>], combined: [Search<State>]) -> (Int, Int) {
  require searches.size == combined.size
  claim result.0 == searches.size - searches.count(search => search.is_finished())
  claim result.1 == finished_effort(searches) - baseline(searches, combined, searches.size)

  var unfinished = 0, excess = 0
  for i, search in searches {
    if search.is_finished() {
      excess += search.expanded - combined[i].expanded
    } else {
      unfinished += 1
    }
  }

  (unfinished, excess)
}

fn highest_guesses<State: Key + Copy + Owned>(
  members: [Findings<State>],
  node_count: Size,
) -> List<Cost> {
  proved require members.size > 0, every member in members { member.guesses.size == node_count }
  claim result.size == node_count
  claim every node, guess in result {
    (every member in members { member.guesses[node] <= guess })
      and any member in members { member.guesses[node] == guess }
  }

  List.filled_by(node_count, node => {
    highest = members.max_by(member => member.guesses[node]) else panic("there are members")
    highest.guesses[node]
  })
}

// There's a combination just if two or more candidates weren't caught overestimating. Its guess is
// the highest of theirs at every node, and it's audited like any other estimate. However its own
// searches went, no member did better alone than the best one, and the gain is fair.
internal spec fn combines<State: Key + Copy + Owned>(
  combination: Combination<State>?,
  candidates: [Findings<State>],
  survey: Survey<State>,
  options: Options,
) -> Bool {
  require every candidate in candidates { candidate.guesses.size == survey.ways.size }
  require every candidate in candidates {
    candidate.searches.size == survey.space.instance.starts.size
  }

  sound = candidates.filter(candidate => candidate.verdict != :overestimates)
  combined = combination else return sound.size < 2
  sound.size >= 2
    and combined.members == sound.map(member => member.name)
    and combined.findings.are_right(survey, options)
    and (any best in sound {
      best.name == combined.best_member
        and (every member in sound { not outdoes(member.searches, best.searches) })
        and is_fair_gain(combined, sound, counted_starts(combined.findings.searches, best.searches))
    })
    and every node, guess in combined.findings.guesses {
      (every member in candidates {
        member.verdict == :overestimates or member.guesses[node] <= guess
      })
        and any member in candidates {
          member.verdict != :overestimates and member.guesses[node] == guess
        }
    }
}

// Whether the gain gives the combination's and the rival's efforts from these starts. The rival
// finished from all of them, and no other member that did so took less.
spec fn is_fair_gain<State: Key + Copy + Owned>(
  combination: Combination<State>,
  members: [Findings<State>],
  starts: [Int],
) -> Bool {
  gain = combination.gain
  gain.starts_compared == starts.size
    and gain.expanded == effort_from(combination.findings.searches, starts)
    and (any rival in members {
      rival.name == combination.rival
        and finishes_from(rival.searches, starts)
        and gain.rival_expanded == effort_from(rival.searches, starts)
    })
    and every member in members {
      if finishes_from(member.searches, starts) {
        gain.rival_expanded <= effort_from(member.searches, starts)
      }
    }
}

// Whether more of these searches finished than of the rival's, or the same ones did with less
// effort.
spec fn outdoes<State>(searches: [Search<State>], rivals: [Search<State>]) -> Bool {
  require searches.size == rivals.size

  searches.count(search => search.is_finished()) > rivals.count(search => search.is_finished())
    or ((every i, search in searches { search.is_finished() == rivals[i].is_finished() })
      and finished_effort(searches) < finished_effort(rivals))
}

spec fn finished_effort<State>(searches: [Search<State>]) -> Int {
  searches.sum(search => if search.is_finished() { search.expanded } else { 0 })
}

// What the combination expanded from those of the first `count` starts where these searches
// finished.
spec fn baseline<State>(searches: [Search<State>], combined: [Search<State>], count: Int) -> Int {
  require 0 <= count <= searches.size, searches.size == combined.size

  if count == 0 { return 0 }
  last = if searches[count - 1].is_finished() { combined[count - 1].expanded } else { 0 }
  baseline(searches, combined, count - 1) + last
}

proof fn baselines_agree<State>(
  a: [Search<State>],
  b: [Search<State>],
  combined: [Search<State>],
  count: Int,
) {
  require 0 <= count <= a.size, a.size == combined.size, b.size == combined.size
  claim if (every i, search in a { search.is_finished() == b[i].is_finished() }) {
    baseline(a, combined, count) == baseline(b, combined, count)
      and a[..count].count(search => search.is_finished())
        == b[..count].count(search => search.is_finished())
  }

  if count > 0 { baselines_agree(a, b, combined, count - 1) }
}
