// The plain model of the rows that an audit makes, and of how they're ranked.
import auditor { Options }
import ../helpers/reports { is_within_limit }
import ./searching { View, attempt, is_settled }
import ./trading { plain_promise }
import ./worlds { World }

pub fn highest_guesses(world: World, members: [(Text, List<Int>)]) -> List<Int> {
  List.filled_by(world.town_count, town => {
    members.map(member => member.1[town]).max() else panic("there are members")
  })
}

// The name with the fewest pairs of brackets round `inner`, from `fewest` up, that no row has.
pub fn first_free(inner: Str, ending: Str, fewest: Size, rows: [(Text, List<Int>)]) -> Text {
  List
      .filled_by(rows.size + 1, extra => {
        "{"(".repeat(fewest + extra)}{inner}{")".repeat(fewest + extra)}{ending}"
      })
      .first_where(name => rows.all(row => row.0 != name))
    else panic("there are more names than rows")
}

pub fn is_one_word(name: Str) -> Bool {
  letters = "abcdefghijklmnopqrstuvwxyz0123456789_"
  name != "" and name.lower_ascii().bytes.all(byte => letters.bytes.has(byte))
}

pub fn plain_recommendation(
  world: World,
  view: View,
  rows: [(Text, List<Int>)],
  options: Options,
) -> Text? {
  var ranking = List<(Int, Int, Int)>()
  for i, (_, guesses) in rows {
    promise = plain_promise(World { ..world, guesses }, view, options.reopens)
    attempts = world.starts.map(start => attempt(world, view, guesses, start, options))
    if is_within_limit(promise, options) and attempts.all(each => each.stop is none) {
      ranking.push(
        (attempts.sum(each => each.expanded.size), attempts.sum(each => each.cost else 0), i)
      )
    }
  }

  // The search with no estimate comes after every row, and has no name.
  if is_settled(world, view) {
    zeros = List.filled(world.town_count, 0)
    attempts = world.starts.map(start => attempt(world, view, zeros, start, options))
    expect attempts.all(each => each.stop is none)
    ranking.push(
      (attempts.sum(each => each.expanded.size), attempts.sum(each => each.cost else 0), rows.size)
    )
  }

  rows.get(try ranking.sorted().first()?.2)?.0
}
