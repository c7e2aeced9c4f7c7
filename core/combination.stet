// What's gained by taking the highest of several estimates' guesses.
import ./findings { Findings }
import ./graph { Cost }
import ./instance { Options }
import ./searches { Effort, Search }
import ./survey { Survey }

pub data Combination<State: Key + Copy + Owned> {
  // The names of the estimates that were combined, in order.
  members: List<Text>,

  // The combined estimate is audited like any other, under a name such as "max(rows, columns)".
  findings: Findings<State>,

  // The member that did best alone, and the combination's effort with that member as its rival.
  best_member: Text,
  gain: Effort,
}

// Combines the estimates that weren't caught overestimating, if there are at least two. One that
// was caught would pass each of its overestimates on.
pub fn combine<State: Key + Copy + Owned>(
  candidates: [Findings<State>],
  survey: Frozen<Survey<State>>,
  blind: [Search<State>],
  options: Options,
) -> Combination<State>? {
  proved require every candidate in candidates { candidate.guesses.size == survey.ways.size }
  proved require every candidate in candidates {
    candidate.searches.size == survey.space.instance.starts.size
  }

  claim combines(result, candidates, survey, options)

  // However the combination's own searches went, no member did better alone than the best one.
  claim if result is some(combination) {
    any best in candidates {
      best.name == combination.best_member
        and best.verdict != :overestimates
        and every member in candidates {
          member.verdict == :overestimates or not outdoes(member.searches, best.searches)
        }
    }
  }

  members = candidates.filter(candidate => candidate.verdict != :overestimates)
  if members.size < 2 { return none }

  highest = highest_guesses(members, survey.ways.size)
  names = members.map(member => member.name)
  findings = Findings.of("max({names.join(", ")})", highest, survey, blind, options)
  gains = members.map(member => Effort.between(findings.searches, member.searches))

  // A member whose searches didn't finish mustn't look cheap for that.
  best =
    gains.find_min_by(gain => (gain.starts_left_out, gain.saved())) else panic("there are members")
  Combination { members: names, findings, best_member: names[best], gain: gains[best] }
}

fn highest_guesses<State: Key + Copy + Owned>(
  members: [Findings<State>],
  node_count: Size,
) -> List<Cost> {
  proved require members.size > 0, every member in members { member.guesses.size == node_count }
  claim result.size == node_count
  claim every node, guess in result {
    (every member in members { member.guesses[node] <= guess })
      and any member in members { member.guesses[node] == guess }
  }

  List.filled_by(node_count, node => {
    highest = members.max_by(member => member.guesses[node]) else panic("there are members")
    highest.guesses[node]
  })
}

// There's a combination just if two or more candidates weren't caught overestimating. Its guess is
// the highest of theirs at every node, and it's audited like any other estimate.
internal spec fn combines<State: Key + Copy + Owned>(
  combination: Combination<State>?,
  candidates: [Findings<State>],
  survey: Survey<State>,
  options: Options,
) -> Bool {
  require every candidate in candidates { candidate.guesses.size == survey.ways.size }

  sound = candidates.filter(candidate => candidate.verdict != :overestimates)
  combined = combination else return sound.size < 2
  sound.size >= 2
    and combined.members == sound.map(member => member.name)
    and combined.findings.are_right(survey, options)
    and every node, guess in combined.findings.guesses {
      (every member in candidates {
        member.verdict == :overestimates or member.guesses[node] <= guess
      })
        and any member in candidates {
          member.verdict != :overestimates and member.guesses[node] == guess
        }
    }
}

// Whether more of these searches finished than of the rival's, or the same ones did with less
// effort.
spec fn outdoes<State>(searches: [Search<State>], rivals: [Search<State>]) -> Bool {
  require searches.size == rivals.size

  searches.count(search => search.is_finished()) > rivals.count(search => search.is_finished())
    or ((every i, search in searches { search.is_finished() == rivals[i].is_finished() })
      and finished_effort(searches) < finished_effort(rivals))
}

spec fn finished_effort<State>(searches: [Search<State>]) -> Int {
  searches.sum(search => if search.is_finished() { search.expanded } else { 0 })
}
