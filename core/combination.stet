// What's gained by taking the highest of several estimates' guesses.
import ./findings { Findings }
import ./graph { Cost }
import ./instance { Options }
import ./searches { Effort, Search }
import ./survey { Survey }

pub data Combination<State: Key + Copy + Owned> {
  // The names of the estimates that were combined, in order.
  members: List<Text>,

  // The combined estimate is audited like any other, under a name such as "max(rows, columns)".
  findings: Findings<State>,

  // The member that did best alone, and the combination's effort with that member as its rival.
  best_member: Text,
  gain: Effort,
}

// Combines the estimates that weren't caught overestimating, if there are at least two. One that
// was caught would pass each of its overestimates on.
pub fn combine<State: Key + Copy + Owned>(
  candidates: [Findings<State>],
  survey: Frozen<Survey<State>>,
  blind: [Search<State>],
  options: Options,
) -> Combination<State>? {
  members = candidates.filter(candidate => candidate.verdict != :overestimates)
  if members.size < 2 { return none }

  var highest = List<Cost>.filled(survey.ways.size, 0)
  for member in members {
    for node, guess in member.guesses { highest[node] = max(highest[node], guess) }
  }

  names = members.map(member => member.name)
  findings = Findings.of("max({names.join(", ")})", highest, survey, blind, options)
  gains = members.map(member => Effort.between(findings.searches, member.searches))

  // A member whose searches didn't finish mustn't look cheap for that.
  best =
    gains.find_min_by(gain => (gain.starts_left_out, gain.saved())) else panic("there are members")
  Combination { members: names, findings, best_member: names[best], gain: gains[best] }
}
