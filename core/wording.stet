// Puts a report into words.
import unicode
import ./combination { Combination }
import ./effort { Effort }
import ./findings { Findings }
import ./report { Report }
import ./route { Route }

// A long route is printed with this many moves at each end, and without its middle.
const end_moves = 5

pub fn report_text<State: Key + Copy + Owned>(
  report: Report<State>,
  show: fn(State) -> Text,
) -> Text {
  var rows: List<List<Text>> = [
    [
      "estimate", "verdict", "too high", "inconsistent", "detours", "longer", "promise",
      "safe scale", "expanded", "saved",
    ],
  ]

  for found in report.rows() { rows.push(row(found, report.is_complete())) }

  var notes = List<Text>()
  for found in report.findings { notes.append(notes_on(found, evidence(found, show))) }
  if report.combination is some(combination) {
    notes.append(notes_on(combination.findings, evidence(combination.findings, show)))
    notes.push(gain_text(combination))
  }

  for found in report.weighted { notes.append(notes_on(found, [])) }

  overview = unicode.format_table(rows, [:left, :left] + List<unicode.Align>.filled(8, :right))
  var parts: List<Text> = [headline(report), overview.trim_end()]
  if not notes.is_empty() { parts.push(notes.join("\n")) }
  if advice(report) is some(words) { parts.push(words) }
  parts.join("\n\n")
}

fn advice<State: Key + Copy + Owned>(report: Report<State>) -> Text? {
  routes = "routes at most {try report.tolerance()}% longer"
  if report.coverage() != :settled { return "Nothing can be recommended for {routes}." }
  best = report.recommended() else return "For {routes}, search with no estimate."

  // The promise is for guesses that are rounded down, and any other rounding can break it.
  if best.origin is :weighted(factor) and factor.numerator % factor.denominator != 0 {
    return "For {routes}, use {best.name}, and round each guess down."
  }

  "For {routes}, use {best.name}."
}

fn headline<State: Key + Copy + Owned>(report: Report<State>) -> Text {
  size = "{report.state_count().with_noun("state", "states")} and {report.move_count().with_noun("move", "moves")}"
  match report.coverage() {
    :cut_short => "Stopped at max_states, with {size} found, so nothing is certified."
    :no_goal => "Explored completely: {size}. No goal was reached, so nothing is certified."
    :settled => {
      dead_ends = report.stranded_count().with_noun("dead end", "dead ends")
      "Explored completely: {size}, with {dead_ends}."
    }
  }
}

fn row<State: Key + Copy + Owned>(found: Findings<State>, is_complete: Bool) -> List<Text> {
  // A cheaper route may go through states that weren't explored.
  bound = if is_complete { "" } else { "at least " }
  [
    found.name,
    found.verdict.name,
    found.overestimates.size.with_commas(),
    found.inconsistencies.size.with_commas(),
    found.detours().size.with_commas(),
    if found.lengths.percent_longer() is some(percent) { "{bound}{percent}%" } else { "-" },
    if found.promise is some(promise) { "{promise}" } else { "-" },
    "{found.scale}",
    if found.effort.starts_compared == 0 { "-" } else { found.effort.expanded.with_commas() },
    if found.effort.percent_saved() is some(percent) { "{percent}%" } else { "-" },
  ]
}

// One example of each kind of fault that was found.
fn evidence<State: Key + Copy + Owned>(
  found: Findings<State>,
  show: fn(State) -> Text,
) -> List<Text> {
  var lines = List<Text>()
  if found.worst_overestimate() is some(over) {
    lines.push("  It guesses {over.guess} at {show(over.state)}, but this route costs {over.cost}:")
    lines.push("    {route_text(over.route(), show)}")
  }

  if found.inconsistencies.first() is some(step) {
    fall = "{step.guess_before} at {show(step.from)} to {step.guess_after} at {show(step.move.to)}"
    lines.push("  It falls from {fall}, on a move that costs {step.move.cost}.")
  }

  if found.worst_detour()?.outcome is some(:detour(returned, cheaper)) {
    lines.push(
      "  A search returned the first of these routes, which costs {returned.cost} and not {cheaper.cost}:"
    )
    parting = moves_in_common(returned, cheaper)
    lines.push("    {route_text(returned, show, parting)}")
    lines.push("    {route_text(cheaper, show, parting)}")
  }

  lines
}

// Puts the examples under the estimate's name, and warns of any searches that its row leaves out.
fn notes_on<State: Key + Copy + Owned>(
  found: Findings<State>,
  take examples: List<Text>,
) -> List<Text> {
  var lines = examples
  gave_up = found.searches.count(search => search.outcome is :gave_up)
  if gave_up > 0 {
    lines.push("  {gave_up.with_noun("search", "searches")} gave up at max_reopenings.")
  }

  if omission(found.effort) is some(words) { lines.push("  The effort {words}.") }

  if not lines.is_empty() { lines.insert(0, "{found.name}:") }
  lines
}

// How many moves two routes make before they part.
fn moves_in_common<State: Equal>(a: Route<State>, b: Route<State>) -> Size {
  shorter = min(a.moves.size, b.moves.size)
  for i in 0..shorter {
    if a.moves[i] != b.moves[i] { return i }
  }

  shorter
}

// Both ends of the move at position `kept` are shown, even if it's in the middle.
fn route_text<State: Copy>(route: Route<State>, show: fn(State) -> Text, kept: Size = 0) -> Text {
  var stops: List<Text> = [show(route.start)], hidden = 0
  if route.moves.is_empty() { return "{stops[0]} is a goal" }
  for i, move in route.moves {
    if end_moves <= i < route.moves.size - end_moves and i != kept - 1 and i != kept {
      hidden += 1
      continue
    }

    if hidden > 0 { stops.push("({hidden.with_commas()} more)") }
    hidden = 0
    stops.push(show(move.to))
  }

  stops.join(" > ")
}

fn gain_text<State: Key + Copy + Owned>(combination: Combination<State>) -> Text {
  gain = combination.gain
  if gain.starts_compared == 0 {
    return "Too few searches finished to say what combining saves."
  }

  combined = gain.expanded.with_noun("expansion", "expansions")
  alone = gain.rival_expanded.with_commas()
  totals = "Combined, they take {combined}. The best alone, {combination.rival}, takes {alone}."
  if omission(gain) is some(words) { "{totals} That {words}." } else { totals }
}

fn omission(effort: Effort) -> Text? {
  if effort.starts_left_out == 0 { return none }
  "leaves out {effort.starts_left_out.with_noun("start", "starts")}, where a search didn't finish"
}
