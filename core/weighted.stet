// Audits each estimate again, scaled by its weight.
import ./combination { Combination }
import ./decimals { Places, decimal_text, has_places, spells }
import ./findings { Findings }
import ./graph { Cost }
import ./instance { Options }
import ./scale { Ratio }
import ./searches { Search }
import ./survey { Survey }
import ./weight { are_scaled }

// The versions are in their originals' order, so the combination's comes last.
pub fn weighted_versions<State: Key + Copy + Owned>(
  supplied: [Findings<State>],
  combination: Combination<State>?,
  survey: Frozen<Survey<State>>,
  blind: [Search<State>],
  options: Options,
) -> List<Findings<State>> {
  claim are_the_versions(result, supplied, combination, survey, options)

  var versions = supplied.filter_map(original => version_of(original, survey, blind, options))
  combined = combination else return versions
  if version_of(combined.findings, survey, blind, options) is some(version) {
    versions.push(version)
  }

  versions
}

// There's none unless the weight is a ratio other than 1.
fn version_of<State: Key + Copy + Owned>(
  original: Findings<State>,
  survey: Frozen<Survey<State>>,
  blind: [Search<State>],
  options: Options,
) -> Findings<State>? {
  claim (result is not none) == needs_version(original)
  claim if result is some(version) { is_version_of(version, original, survey, options) }

  :factor(weight) = original.weight else return none
  if weight.numerator == weight.denominator { return none }

  guesses: List<Cost> = original.guesses.map(guess => weight.times(guess))
  factor = if options.weight_places is some(places) {
    decimal_text(weight, places)
  } else {
    "{weight}"
  }

  Findings.of("{original.name} * {factor}", guesses, survey, blind, options)
}

// Each version comes from one of the originals, and each original that needs a version has one.
internal spec fn are_the_versions<State: Key + Copy + Owned>(
  versions: [Findings<State>],
  supplied: [Findings<State>],
  combination: Combination<State>?,
  survey: Survey<State>,
  options: Options,
) -> Bool {
  opaque

  (every version in versions {
    (any original in supplied { is_version_of(version, original, survey, options) })
      or (combination is some(combined)
        and is_version_of(version, combined.findings, survey, options))
  })
    and (every original in supplied {
      if needs_version(original) {
        any version in versions { is_version_of(version, original, survey, options) }
      }
    })
    and if combination is some(combined) and needs_version(combined.findings) {
      any version in versions { is_version_of(version, combined.findings, survey, options) }
    }
}

spec fn needs_version<State: Key + Copy + Owned>(original: Findings<State>) -> Bool {
  original.weight is :factor(weight) and weight.numerator != weight.denominator
}

// The version has the original's guesses times its weight, and is audited like any other estimate.
internal spec fn is_version_of<State: Key + Copy + Owned>(
  version: Findings<State>,
  original: Findings<State>,
  survey: Survey<State>,
  options: Options,
) -> Bool {
  opaque

  needs_version(original)
    and original.weight is :factor(weight)
    and are_scaled(version.guesses, original.guesses, weight)
    and version.are_right(survey, options)
    and if options.weight_places is some(places) and has_places(weight, places) {
      names_factor(version.name, original.name, weight, places)
    }
}

// Whether the name is the original's, then " * ", and then the factor as a decimal.
internal spec fn names_factor(name: [u8], original: [u8], factor: Ratio, places: Places) -> Bool {
  prefix = original + " * "
  prefix.is_prefix_of(name) and spells(name[prefix.size..], factor, places)
}
