// The plain model of the rows that an audit makes, and of how they're ranked.
import auditor { Effort }
import ../helpers/reports { is_within_limit }
import ./searching { View, attempt, plain_effort }
import ./trading { plain_promise, plain_weight }
import ./worlds { Row }

pub fn plain_members(view: View, estimates: [Row]) -> List<Row> {
  estimates.filter(row => {
    guesses = row.guesses()
    view.towns.all(town => guesses[town] <= (view.costs[town] else guesses[town]))
  })
}

pub fn plain_combination(view: View, estimates: [Row]) -> Row? {
  members = plain_members(view, estimates)
  if members.size < 2 { return none }

  all = members.map(member => member.guesses())
  Row {
    name: first_free("max({members.map(member => member.name).join(", ")})", "", 0, estimates),
    unscaled: List.filled_by(view.world.town_count, town => {
      all.map(guesses => guesses[town]).max() else panic("there are members")
    }),
  }
}

pub fn plain_best_member(view: View, members: [Row], combined: Row) -> Row {
  // The sort is stable, so a tie goes to the first.
  members.sorted_by(member => {
    finished = view.world.starts
      .map(start => [member, combined].map(row => attempt(view, row.guesses(), start)))
      .filter(pair => pair[0].stop is none)

    (-finished.size, finished.sum(pair => pair[0].expanded.size - pair[1].expanded.size))
  })[0]
}

// Returns the rival's name, and the gain against it.
pub fn plain_gain(view: View, members: [Row], combined: Row, best: Row) -> (Text, Effort) {
  counted = view.world.starts.filter(start => {
    [combined, best].all(row => attempt(view, row.guesses(), start).stop is none)
  })

  // The best member is put first, so that it wins a tie.
  (rival, gain) = ([best] + members)
    .map(member => (member.name, plain_effort(view, combined.guesses(), member.guesses(), counted)))
    .filter(((_, effort)) => effort.starts_left_out == 0)
    .sorted_by(((_, effort)) => effort.rival_expanded)[0]

  (rival, Effort { ..gain, starts_left_out: view.world.starts.size - counted.size })
}

// The originals are the supplied estimates, and then any combination.
pub fn plain_versions(view: View, originals: [Row], supplied_count: Size) -> List<Row> {
  var versions = List<Row>()
  for i, original in originals {
    :factor(factor) = plain_weight(view, original.guesses()) else continue
    if "{factor}" == "1" { continue }

    // These numbers are small enough for a float to be right to nine places.
    quotient = F64(factor.numerator) / F64(factor.denominator)
    number = view.options.weight_places.map(places => quotient.to_fixed(places)) else "{factor}"
    is_combination = i == supplied_count
    brackets = if is_combination or is_one_word(original.name) { 0 } else { 1 }
    name = first_free(original.name, " * {number}", brackets, originals + versions)
    versions.push(Row { name, unscaled: original.guesses(), factor })
  }

  versions
}

// The name with the fewest pairs of brackets round `inner`, from `fewest` up, that no row has.
fn first_free(inner: Str, ending: Str, fewest: Size, rows: [Row]) -> Text {
  names = List.filled_by(rows.size + 1, extra => {
    "{"(".repeat(fewest + extra)}{inner}{")".repeat(fewest + extra)}{ending}"
  })

  names.first_where(name => rows.all(row => row.name != name))
    else panic("there are more names than rows")
}

fn is_one_word(name: Str) -> Bool {
  letters = "abcdefghijklmnopqrstuvwxyz0123456789_"
  name != "" and name.lower_ascii().bytes.all(byte => letters.bytes.has(byte))
}

pub fn plain_recommendation(view: View, rows: [Row]) -> Text? {
  var ranking = List<(Int, Int, Int)>()
  for i, row in rows {
    promise = plain_promise(view, row.guesses())
    attempts = view.world.starts.map(start => attempt(view, row.guesses(), start))
    if is_within_limit(promise, view.options) and attempts.all(each => each.stop is none) {
      ranking.push(
        (attempts.sum(each => each.expanded.size), attempts.sum(each => each.cost else 0), i)
      )
    }
  }

  // The search with no estimate comes after every row, and has no name.
  if view.is_settled() {
    attempts = view.world.starts.map(start => attempt(view, view.no_estimate(), start))
    expect attempts.all(each => each.stop is none)
    ranking.push(
      (attempts.sum(each => each.expanded.size), attempts.sum(each => each.cost else 0), rows.size)
    )
  }

  rows.get(try ranking.sorted().first()?.2)?.name
}
