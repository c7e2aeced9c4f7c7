// Combines several estimates, by taking the highest of their guesses.
import ./bench { Bench }
import ./best_member { best_member_of, outdoes }
import ./effort { Effort }
import ./findings { Findings }
import ./gain { counted_starts, gain_of, is_fair_gain }
import ./graph { Cost }
import ./instance { Options }
import ./names { combination_name }
import ./survey { Survey }

pub data Combination<State: Key + Copy + Owned> {
  // The names of the estimates that were combined, in order.
  members: List<Text>,

  // The combined estimate is audited like any other, under a name such as "max(rows, columns)".
  findings: Findings<State>,

  // The member that did best alone, over all the starts.
  best_member: Text,

  // The gain counts the starts from which both the combination and the best member finished. It's
  // against the rival, which expanded least from those, of the members that finished from them all.
  rival: Text,
  gain: Effort,
}

// Combines the estimates that weren't caught overestimating, if there are at least two. One that
// was caught would pass each of its overestimates on.
pub fn combine<State: Key + Copy + Owned>(
  candidates: [Findings<State>],
  bench: Bench<State>,
) -> Combination<State>? {
  proved require every candidate in candidates { candidate.guesses.size == bench.survey.ways.size }
  proved require every candidate in candidates {
    candidate.searches.size == bench.survey.space.instance.starts.size
  }

  claim combines(result, candidates, bench.survey, bench.options)
  claim every candidate in candidates { result?.findings.name != candidate.name }

  members = candidates.filter(candidate => candidate.verdict != :overestimates)
  if members.size < 2 { return none }

  names = members.map(member => member.name)
  name = combination_name(names, Set.of(candidates.map(candidate => candidate.name)))
  findings = Findings.of(name, :combined, highest_guesses(members, bench.survey.ways.size), bench)
  best = best_member_of(members, findings.searches)
  (rival, gain) = gain_of(findings.searches, members, best)

  // `best` borrows from the findings, which would be copied if they came before it.
  Combination { members: names, best_member: best.name, rival, gain, findings }
}

fn highest_guesses<State: Key + Copy + Owned>(
  members: [Findings<State>],
  node_count: Size,
) -> List<Cost> {
  proved require members.size > 0, every member in members { member.guesses.size == node_count }
  claim result.size == node_count
  claim every node, guess in result {
    (every member in members { member.guesses[node] <= guess })
      and any member in members { member.guesses[node] == guess }
  }

  List.filled_by(node_count, node => {
    highest = members.max_by(member => member.guesses[node]) else panic("there are members")
    highest.guesses[node]
  })
}

// There's a combination just if two or more candidates weren't caught overestimating. Its guess is
// the highest of theirs at every node, and it's audited like any other estimate. However its own
// searches went, no member did better alone than the best one, and the gain is fair.
internal spec fn combines<State: Key + Copy + Owned>(
  combination: Combination<State>?,
  candidates: [Findings<State>],
  survey: Survey<State>,
  options: Options,
) -> Bool {
  require every candidate in candidates { candidate.guesses.size == survey.ways.size }
  require every candidate in candidates {
    candidate.searches.size == survey.space.instance.starts.size
  }

  sound = candidates.filter(candidate => candidate.verdict != :overestimates)
  combined = combination else return sound.size < 2
  searches = combined.findings.searches
  sound.size >= 2
    and combined.members == sound.map(member => member.name)
    and combined.findings.are_right(survey, options)
    and (any best in sound {
      best.name == combined.best_member
        and (every member in sound { not outdoes(member.searches, best.searches) })
        and is_fair_gain(
          combined.gain,
          combined.rival,
          searches,
          sound,
          counted_starts(searches, best.searches),
        )
    })
    and every node, guess in combined.findings.guesses {
      (every member in candidates {
        member.verdict == :overestimates or member.guesses[node] <= guess
      })
        and any member in candidates {
          member.verdict != :overestimates and member.guesses[node] == guess
        }
    }
}
