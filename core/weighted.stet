// Audits each estimate and the combination again, scaled by its weight.
import ./bench { Bench }
import ./decimals { has_places }
import ./findings { Findings }
import ./graph { Cost }
import ./instance { Options }
import ./names { names_factor, version_name }
import ./survey { Survey }
import ./weight { are_scaled }

// The versions are in their originals' order.
pub fn weighted_versions<State: Key + Copy + Owned>(
  originals: [read Findings<State>],
  bench: Bench<State>,
) -> List<Findings<State>> {
  claim are_the_versions(result, originals, bench.survey, bench.options)
  claim every i, version in result {
    (every original in originals { original.name != version.name })
      and every j in 0..i { result[j].name != version.name }
  }

  var taken = Set.of(originals.map(original => original.name))
  var versions = List<Findings<State>>()
  for original in originals {
    invariant every row in originals { taken.has(row.name) }
    invariant every row in versions { taken.has(row.name) }

    version = version_of(original, taken, bench) else continue
    taken.add(version.name)
    versions.push(version)
  }

  versions
}

// There's none unless the weight is a ratio other than 1.
fn version_of<State: Key + Copy + Owned>(
  original: Findings<State>,
  taken: Set<Text>,
  bench: Bench<State>,
) -> Findings<State>? {
  claim (result is not none) == needs_version(original)
  claim if result is some(version) {
    is_version_of(version, original, bench.survey, bench.options) and not taken.has(version.name)
  }

  :factor(weight) = original.weight else return none
  if weight.numerator == weight.denominator { return none }

  guesses: List<Cost> = original.guesses.map(guess => weight.times(guess))
  is_combination = original.origin == :combined
  name = version_name(original.name, is_combination, weight, bench.options.weight_places, taken)
  Findings.of(name, :weighted(weight), guesses, bench)
}

// Each version comes from one of the originals, and each original that needs a version has one.
internal spec fn are_the_versions<State: Key + Copy + Owned>(
  versions: [Findings<State>],
  originals: [read Findings<State>],
  survey: Survey<State>,
  options: Options,
) -> Bool {
  opaque

  (every version in versions {
    any original in originals { is_version_of(version, original, survey, options) }
  })
    and every original in originals {
      if needs_version(original) {
        any version in versions { is_version_of(version, original, survey, options) }
      }
    }
}

spec fn needs_version<State: Key + Copy + Owned>(original: Findings<State>) -> Bool {
  original.weight is :factor(weight) and weight.numerator != weight.denominator
}

// The version has the original's guesses times its weight, and is audited like any other estimate.
internal spec fn is_version_of<State: Key + Copy + Owned>(
  version: Findings<State>,
  original: Findings<State>,
  survey: Survey<State>,
  options: Options,
) -> Bool {
  opaque

  needs_version(original)
    and original.weight is :factor(weight)
    and are_scaled(version.guesses, original.guesses, weight)
    and version.are_right(survey, options)
    and if options.weight_places is some(places) and has_places(weight, places) {
      names_factor(version.name, original.name, weight, places)
    }
}
