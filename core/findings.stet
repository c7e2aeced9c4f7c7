// All that an audit finds out about one estimate on one instance.
import ./flaws {
  Inconsistency, Overestimate, are_guesses_of, find_inconsistencies, find_overestimates, guesses_of,
}
import ./instance { Estimate, Instance, Options, Refusal }
import ./scale { Scale, tightest_ratio }
import ./searches { Effort, Search, is_fairly_judged, search_all }
import ./survey { Survey }

// An estimate that's `admissible` never overestimates, but it has inconsistent steps, so A* needs
// to reopen states to be sure of a cheapest route. With one that's `consistent`, it doesn't.
// `undecided` means that no overestimate was found, but some states weren't explored.
pub table Verdict | is_certified: Bool {
  consistent      | true
  admissible      | true
  overestimates   | false
  undecided       | false
}

table verdict_for(has_overestimate: Bool, is_complete: Bool, has_inconsistency: Bool) -> Verdict {
  true  | _     | _     => :overestimates
  false | false | _     => :undecided
  false | true  | true  => :admissible
  false | true  | false => :consistent
}

pub data Findings<State: Key + Copy + Owned> {
  name: Text,
  verdict: Verdict,

  // Both of these are in the order that their states were found, so nearest to the starts first.
  overestimates: List<Overestimate<State>>,
  inconsistencies: List<Inconsistency<State>>,
  scale: Scale,

  // There's a search for each start, in order. Their rival is the same search with no estimate.
  searches: List<Search<State>>,
  effort: Effort,
}

// `blind` has the searches that were made with no estimate.
internal fn Findings.of(
  survey: Frozen<Survey<State>>,
  estimate: Estimate<State>,
  blind: [Search<State>],
  options: Options,
) -> Findings<State> fails Refusal<State> {
  claim if succeeds { result.are_right(survey, estimate) }

  guesses = guesses_of(survey.space, estimate)
  is_complete = survey.space.graph.is_complete()
  overestimates = find_overestimates(survey, guesses)
  inconsistencies = find_inconsistencies(survey.space, guesses)
  searches = search_all(survey, guesses, options)
  effort = Effort.between(searches, blind)
  Findings {
    name: estimate.name,
    verdict: verdict_for(not overestimates.is_empty(), is_complete, not inconsistencies.is_empty()),
    overestimates,
    inconsistencies,
    scale: Scale.of(tightest_ratio(survey.ways, guesses), is_complete),
    searches,
    effort,
  }
}

// The overestimate that's furthest above its route's cost. A tie goes to the first.
pub fn Findings.worst_overestimate(self) -> Overestimate<State>? {
  @overestimates.min_by(over => over.cost - over.guess)
}

// The searches that returned a longer route than they could have.
pub fn Findings.detours(self) -> List<Search<State>> {
  @searches.filter(search => search.outcome is :detour(_, _))
}

// What the findings promise about the survey. proved.stet turns it into promises about the
// instance.
internal spec fn Findings.are_right(
  self,
  survey: Survey<State>,
  estimate: Estimate<State>,
) -> Bool {
  space = survey.space
  is_complete = space.graph.is_complete()
  (every over in @overestimates {
    identical(over.instance(), space.instance) and over.guess == estimate.guess(over.state)
  })
    and (every node, known in survey.ways {
      if known is some(way) and way.cost < estimate.guess(space.states.key_at(node)) {
        any over in @overestimates { over.state == space.states.key_at(node) }
      }
    })
    and @verdict.is_certified == (is_complete and @overestimates.is_empty())
    and (if @verdict == :consistent {
      every node, edges in space.graph.exits {
        every edge in edges {
          estimate.guess(space.states.key_at(node))
            <= edge.cost + estimate.guess(space.states.key_at(edge.to))
        }
      }
    })
    and (if @scale is :safe(ratio) {
      is_complete and every node, known in survey.ways {
        if known is some(way) {
          estimate.guess(space.states.key_at(node)) * ratio.numerator
            <= way.cost * ratio.denominator
        }
      }
    })
    and every search in @searches { is_fairly_judged(search, space.instance) }
}
