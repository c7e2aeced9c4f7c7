// The largest factor that an estimate can be multiplied by without overestimating.
import ./distances { Way }
import ./graph { Cost }
import ./ratio { Ratio }

// Only an instance that was explored completely, and has a goal, can show that a factor is safe.
pub type Scale =
  // This factor is safe, and no larger one is. Above 1, the estimate has room to grow.
  | safe(Ratio)
  // Every factor is safe, since the guess is 0 wherever a goal can be reached.
  | unlimited
  // No larger factor is safe, and the states that weren't explored may need a smaller one.
  | at_most(Ratio)
  // The states that were explored set no limit, but the rest may. Or there's no goal to set one.
  | unknown

pub Scale is Shown {
  fn text(self) -> Text {
    match self {
      :safe(ratio) => "{ratio}"
      :unlimited => "any"
      :at_most(ratio) => "at most {ratio}"
      :unknown => "unknown"
    }
  }
}

internal table Scale.of(limit: Ratio?, is_safe: Bool) -> Scale {
  some(ratio) | true  => :safe(ratio)
  none        | true  => :unlimited
  some(ratio) | false => :at_most(ratio)
  none        | false => :unknown
}

// The scale for two instances together.
internal fn Scale.stricter(self, other: Scale) -> Scale {
  claim result.is_stricter_of(self, other)

  limits = [self, other].filter_map(scale => scale.limit())
  lowest = if limits is [a, b] and b.is_below(a) { some(b) } else { limits.first() }
  Scale.of(lowest, @is_safe() and other.is_safe())
}

// Whether it has the lower of two scales' limits, and calls a factor safe only if they both do.
internal spec fn Scale.is_stricter_of(self, a: Scale, b: Scale) -> Bool {
  @is_within(a)
    and @is_within(b)
    and (@limit() == a.limit() or @limit() == b.limit())
    and @is_safe() == (a.is_safe() and b.is_safe())
}

// Whether every factor that this scale calls safe is safe by the other too.
internal spec fn Scale.is_within(self, other: Scale) -> Bool {
  opaque

  (if @is_safe() { other.is_safe() })
    and if other.limit() is some(theirs) {
      @limit() is some(ours)
        and ours.numerator * theirs.denominator <= theirs.numerator * ours.denominator
    }
}

internal table Scale.limit(self) -> Ratio? {
  :safe(ratio) or :at_most(ratio) => ratio
  :unlimited or :unknown          => none
}

// Whether it calls any factor safe.
internal table Scale.is_safe(self) -> Bool {
  :safe(_) or :unlimited  => true
  :at_most(_) or :unknown => false
}

// The lowest ratio of cost to guess, among the nodes that have a way to a goal and a guess above 0.
pub fn tightest_ratio(ways: [Way?], guesses: [Cost]) -> Ratio? {
  require ways.size == guesses.size
  claim is_tightest(result, ways, guesses)

  var tightest: Ratio? = none
  for node, guess in guesses {
    // A lower ratio is still safe for the earlier nodes, and is exact for this one.
    invariant is_tightest(tightest, ways, guesses[..node])

    way = ways[node] else continue
    if guess == 0 { continue }
    ratio = Ratio { numerator: way.cost, denominator: guess }
    if tightest is some(known) and not ratio.is_below(known) { continue }
    tightest = ratio.in_lowest_terms()
  }

  tightest
}

// Scaled by the limit, no guess is above its cost, and at least one is exactly its cost.
pub spec fn is_tightest(limit: Ratio?, ways: [Way?], guesses: [Cost]) -> Bool {
  ratio = limit else return every node, guess in guesses { guess == 0 or ways[node] is none }
  (every node, guess in guesses {
    if ways[node] is some(way) { guess * ratio.numerator <= way.cost * ratio.denominator }
  })
    and any node, guess in guesses {
      guess > 0
        and ways[node] is some(way)
        and guess * ratio.numerator == way.cost * ratio.denominator
    }
}
