// The plain model of promises and weights.
import auditor { Options, Ratio, Weight }
import ../helpers/reports { is_within_limit }
import ./searching { View, is_settled }
import ./worlds { World }

pub fn plain_promise(world: World, view: View, reopens: Bool) -> Ratio? {
  if not is_settled(world, view) { return none }
  pairs = demands(world, view, reopens) + [(1, 1)]
  ratios_that(
    ratio => pairs.all(((amount, cost)) => amount * ratio.denominator <= cost * ratio.numerator),
    pairs,
  ).first()
}

pub fn plain_weight(world: World, view: View, options: Options) -> Weight {
  weight = plain_exact_weight(world, view, options)
  places = options.weight_places else return weight
  :factor(exact) = weight else return weight

  per_one = 10.pow(places)
  below = exact.numerator * per_one / exact.denominator
  is_nearer_above = 2 * exact.numerator * per_one >= (2 * below + 1) * exact.denominator
  goes_up = is_nearer_above
    and factors_between(world, exact, Ratio { numerator: below + 1, denominator: per_one }).all(
      factor => is_within_limit(
        plain_promise(scaled_by(world, factor), view, options.reopens),
        options,
      )
    )

  units = if goes_up { below + 1 } else { below }
  :factor(Ratio {
    numerator: units / units.gcd(per_one),
    denominator: per_one / units.gcd(per_one),
  })
}

fn plain_exact_weight(world: World, view: View, options: Options) -> Weight {
  tolerance = options.tolerance else return :unknown
  if not is_settled(world, view) { return :unknown }

  // These are in hundredths.
  pairs = demands(world, view, options.reopens).map(((amount, cost)) => {
    allowed = cost * (100 + tolerance)
    (if options.reopens { allowed } else { allowed - allowed % 100 }, 100 * amount)
  })

  largest = ratios_that(
    ratio => pairs.all(
      ((allowed, amount)) => amount * ratio.numerator <= allowed * ratio.denominator
    ),
    pairs,
  ).last()

  if largest is some(ratio) { :factor(ratio) } else { :unlimited }
}

// Each pair is an amount that's guessed, and the cost that it's measured against. A goal's guess is
// measured against 0.
fn demands(world: World, view: View, reopens: Bool) -> List<(Int, Int)> {
  guesses = world.guesses
  if reopens {
    return view.towns.filter_map(town => (guesses[town], try view.costs[town]))
  }

  at_goals = view.towns.filter(town => world.goals.has(town)).map(town => (guesses[town], 0))
  into_live = view.roads.filter(road => view.costs[road.1] is not none)
  at_goals + into_live.map(((from, to, cost)) => (guesses[from] - guesses[to], cost))
}

// Of the fractions that could be the answer, returns those that pass a test, from the smallest up.
fn ratios_that(passes: fn(Ratio) -> Bool, fractions: [(Int, Int)]) -> List<Ratio> {
  fractions
    .filter(((over, under)) => over >= 0 and under > 0)
    .map(((over, under)) => Ratio {
      numerator: over / over.gcd(under),
      denominator: under / over.gcd(under),
    })
    .filter(passes)
    .sorted_by(ratio => F64(ratio.numerator) / F64(ratio.denominator))
}

// Each factor above `low`, and up to `high`, at which some scaled guess changes.
fn factors_between(world: World, low: Ratio, high: Ratio) -> List<Ratio> {
  var factors = List<Ratio>()
  for guess in world.guesses {
    for scaled in scaled_guess(guess, low) + 1..=scaled_guess(guess, high) {
      factors.push(Ratio { numerator: scaled, denominator: guess })
    }
  }

  factors
}

pub fn scaled_guess(guess: Int, factor: Ratio) -> Int {
  guess * factor.numerator / factor.denominator
}

fn scaled_by(world: World, factor: Ratio) -> World {
  World { ..world, guesses: world.guesses.map(guess => scaled_guess(guess, factor)) }
}
