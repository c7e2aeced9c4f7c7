// The plain model of promises and weights.
import auditor { Ratio, Weight }
import ../helpers/reports { is_within_limit }
import ./searching { View }
import ./worlds { scaled_guess }

pub fn plain_promise(view: View, guesses: [Int]) -> Ratio? {
  if not view.is_settled() { return none }
  pairs = demands(view, guesses) + [(1, 1)]
  ratios_that(
    ratio => pairs.all(((amount, cost)) => amount * ratio.denominator <= cost * ratio.numerator),
    pairs,
  ).first()
}

pub fn plain_weight(view: View, guesses: [Int]) -> Weight {
  weight = plain_exact_weight(view, guesses)
  places = view.options.weight_places else return weight
  :factor(exact) = weight else return weight

  per_one = 10.pow(places)
  below = exact.numerator * per_one / exact.denominator
  is_nearer_above = 2 * exact.numerator * per_one >= (2 * below + 1) * exact.denominator
  above = Ratio { numerator: below + 1, denominator: per_one }
  goes_up = is_nearer_above and factors_between(guesses, exact, above).all(factor => {
    scaled = guesses.map(guess => scaled_guess(guess, factor))
    is_within_limit(plain_promise(view, scaled), view.options)
  })

  units = if goes_up { below + 1 } else { below }
  :factor(Ratio {
    numerator: units / units.gcd(per_one),
    denominator: per_one / units.gcd(per_one),
  })
}

fn plain_exact_weight(view: View, guesses: [Int]) -> Weight {
  tolerance = view.options.tolerance else return :unknown
  if not view.is_settled() { return :unknown }

  // These are in hundredths.
  pairs = demands(view, guesses).map(((amount, cost)) => {
    allowed = cost * (100 + tolerance)
    (if view.options.reopens { allowed } else { allowed - allowed % 100 }, 100 * amount)
  })

  largest = ratios_that(
    ratio => pairs.all(
      ((allowed, amount)) => amount * ratio.numerator <= allowed * ratio.denominator
    ),
    pairs,
  ).last()

  if largest is some(ratio) { :factor(ratio) } else { :unlimited }
}

// Each pair is an amount that's guessed, and the cost that it's measured against. A goal's guess is
// measured against 0.
fn demands(view: View, guesses: [Int]) -> List<(Int, Int)> {
  if view.options.reopens {
    return view.towns.filter_map(town => (guesses[town], try view.costs[town]))
  }

  at_goals = view.towns.filter(town => view.world.goals.has(town)).map(town => (guesses[town], 0))
  into_live = view.roads.filter(road => view.costs[road.1] is not none)
  at_goals + into_live.map(((from, to, cost)) => (guesses[from] - guesses[to], cost))
}

// Of the fractions that could be the answer, returns those that pass a test, from the smallest up.
fn ratios_that(passes: fn(Ratio) -> Bool, fractions: [(Int, Int)]) -> List<Ratio> {
  fractions
    .filter(((over, under)) => over >= 0 and under > 0)
    .map(((over, under)) => Ratio {
      numerator: over / over.gcd(under),
      denominator: under / over.gcd(under),
    })
    .filter(passes)
    .sorted_by(ratio => F64(ratio.numerator) / F64(ratio.denominator))
}

// Each factor above `low`, and up to `high`, at which some scaled guess changes.
fn factors_between(guesses: [Int], low: Ratio, high: Ratio) -> List<Ratio> {
  var factors = List<Ratio>()
  for guess in guesses {
    for scaled in scaled_guess(guess, low) + 1..=scaled_guess(guess, high) {
      factors.push(Ratio { numerator: scaled, denominator: guess })
    }
  }

  factors
}
