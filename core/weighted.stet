// Audits each estimate again, scaled by its weight.
import ./combination { Combination }
import ./findings { Findings }
import ./graph { Cost }
import ./instance { Options }
import ./searches { Search }
import ./survey { Survey }

// The versions are in their originals' order, so the combination's comes last.
pub fn weighted_versions<State: Key + Copy + Owned>(
  supplied: [Findings<State>],
  combination: Combination<State>?,
  survey: Frozen<Survey<State>>,
  blind: [Search<State>],
  options: Options,
) -> List<Findings<State>> {
  var versions = supplied.filter_map(original => version_of(original, survey, blind, options))
  combined = combination else return versions
  if version_of(combined.findings, survey, blind, options) is some(version) {
    versions.push(version)
  }

  versions
}

// There's none unless the weight is a ratio other than 1.
fn version_of<State: Key + Copy + Owned>(
  original: Findings<State>,
  survey: Frozen<Survey<State>>,
  blind: [Search<State>],
  options: Options,
) -> Findings<State>? {
  :factor(weight) = original.weight else return none
  if weight.numerator == weight.denominator { return none }

  guesses: List<Cost> = original.guesses.map(guess => weight.times(guess))
  Findings.of("{original.name} * {weight}", guesses, survey, blind, options)
}
