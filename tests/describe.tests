import auditor { Findings, Lengths, Options, Report, audit, from_edges }
import ./helpers/maps { endless_road, listed, shortcut, shortcut_and_dead_end, shortcut_roads }
import ./helpers/reports { cells_of, first_line, last_line, text_of }
import ./model/compare { checked_report }
import ./model/worlds { mixed_sample }

test "a report has a row for each estimate, and an example of each fault" {
  estimates = [listed("exact", [5, 4, 3, 0, 99]), listed("zero", []), listed("wild", [6, 8])]
  expect text_of(audit(shortcut_and_dead_end(), estimates), prefix: "T") == """
    Explored completely: 5 states and 5 moves, with 1 dead end.

    estimate          verdict        too high  inconsistent  detours  longer  promise  safe scale  expanded  saved
    exact             consistent            0             0        0      0%        1           1         3    25%
    zero              consistent            0             0        0      0%        1         any         4     0%
    wild              overestimates         2             3        1     20%        2         1/2         3    25%
    max(exact, zero)  consistent            0             0        0      0%        1           1         3    25%

    wild:
      It guesses 8 at T1, but this route costs 4:
        T1 > T2 > T3
      It falls from 6 at T0 to 0 at T2, on a move that costs 3.
      A search returned the first of these routes, which costs 6 and not 5:
        T0 > T2 > T3
        T0 > T1 > T2 > T3
    Combined, they take 3 expansions. The best alone, exact, takes 3.
    """
}

test "it says when the instance was cut short, and claims no saving" {
  report = audit(endless_road(9), [listed("a", []), listed("b", [])], Options { max_states: 3 })
  expect text_of(report) == """
    Stopped at max_states, with 4 states and 3 moves found, so nothing is certified.

    estimate   verdict    too high  inconsistent  detours  longer  promise  safe scale  expanded  saved
    a          undecided         0             0        0       -        -     unknown         -      -
    b          undecided         0             0        0       -        -     unknown         -      -
    max(a, b)  undecided         0             0        0       -        -     unknown         -      -

    a:
      The effort leaves out 1 start, where a search didn't finish.
    b:
      The effort leaves out 1 start, where a search didn't finish.
    max(a, b):
      The effort leaves out 1 start, where a search didn't finish.
    Too few searches finished to say what combining saves.
    """
}

// The cells under "longer", from the top.
fn longer_column(report: Report<Int>) -> List<Text> { cells_of(report).map(cells => cells[5]) }

test "a route may be longer than it looks on an instance that was cut short" {
  roads = from_edges([0], [9], [(0, 9, 10), (0, 1, 1), (1, 9, 1)])
  estimates = [listed("a", [0, 100]), listed("z", [])]
  expect longer_column(audit(roads, estimates)) == ["400%", "0%"]
  expect longer_column(audit(roads, estimates, Options { max_states: 1 }))
    == ["at least 0%", "-", "at least 0%"]
  expect audit(roads, estimates, Options { max_states: 1 }).findings[0].lengths.percent_longer()
    == 0
}

test "at least is about the routes that were returned, and not the starts that were left out" {
  roads = from_edges([0, 1, 2], [9], [(0, 9, 10), (0, 1, 1), (1, 9, 1), (2, 9, 1_000)])
  estimates = [listed("a", [0, 100])]
  expect longer_column(audit(roads, estimates, Options { max_states: 2 })) == ["at least 267%"]
  expect longer_column(audit(roads, estimates)) == ["1%"]
}

// How much longer the routes that were returned really are. `whole` is from a complete audit.
fn true_percent(found: Findings<Int>, whole: Findings<Int>) -> i128? {
  var lengths = Lengths {}
  for i, search in found.searches {
    if search.outcome is not :found(_) | :detour(_, _) { continue }
    (returned, cheapest) = match whole.searches[i].outcome {
      :found(cost) => (cost, cost)
      :detour(longer, cheaper) => (longer.cost, cheaper.cost)
      else => panic("exploring more doesn't change a search that finished")
    }

    lengths.returned += returned
    lengths.cheapest += cheapest
  }

  lengths.percent_longer()
}

// Returns how many of the estimates' percents are below the truth.
fn expect_true_percents(report: Report<Int>, whole: Report<Int>) -> Int {
  var understated = 0
  cells = longer_column(report)
  for i, found in report.findings {
    shown = found.lengths.percent_longer() else {
      expect cells[i] == "-"
      continue
    }

    expect cells[i].starts_with("at least ") == not report.is_complete()

    // There's no true percent if the cheapest routes turn out to be free.
    truth = true_percent(found, whole.findings[i]) else continue
    expect cells[i] == "{truth}%" or (cells[i] == "at least {shown}%" and shown <= truth)
    if shown < truth { understated += 1 }
  }

  understated
}

test "each percent under longer is true of the whole instance, however little was explored" {
  var understated = 0
  for seed in 0..1_000 {
    whole = checked_report(mixed_sample(u64(seed)), Options {})
    for max_states in 1..=whole.state_count() {
      report = checked_report(mixed_sample(u64(seed)), Options { max_states })
      understated += expect_true_percents(report, whole)
    }
  }

  expect understated >= 10
}

test "it says when a search gave up, or there was no goal to reach" {
  expect text_of(audit(shortcut_and_dead_end(), [listed("patchy", [0, 4])], Options {
    max_reopenings: 0,
  })).contains("  1 search gave up at max_reopenings.\n")

  expect text_of(audit(from_edges([0], [], []), [])).contains("No goal was reached")
}

// The lines under a row's name, without their indent.
fn notes_under(name: Str, report: Report<Int>) -> List<Text> {
  lines = text_of(report).lines()
  heading = lines.find("{name}:") else panic("the row has notes")
  var notes = List<Text>()
  for line in lines[heading + 1..] {
    if not line.starts_with(" ") { break }
    notes.push(line.trim())
  }

  notes
}

test "a start at the goal has no percents, and its estimate can still be advised" {
  report = audit(from_edges([9], [9], []), [listed("a", [])], Options { tolerance: 5 })
  expect first_line(report) == "Explored completely: 1 state and 0 moves, with 0 dead ends."
  expect cells_of(report) == [["a", "consistent", "0", "0", "0", "-", "1", "any", "0", "-"]]
  expect last_line(report) == "For routes at most 5% longer, use a."
}

fn repeated_start(times: Size, options: Options) -> Report<Int> {
  audit(shortcut(List.filled(times, 0), goal: 9), [listed("a", [0, 4]), listed("z", [])], options)
}

test "a start that's listed twice counts twice among the searches that gave up" {
  report = repeated_start(2, Options { max_reopenings: 0 })
  expect notes_under(each("a", "max(a, z)"), report) == [
    "It falls from 4 at 1 to 0 at 2, on a move that costs 1.",
    "2 searches gave up at max_reopenings.",
    "The effort leaves out 2 starts, where a search didn't finish.",
  ]

  expect last_line(report) == "Too few searches finished to say what combining saves."
}

test "a start that's listed three times makes three detours, and one is shown" {
  report = repeated_start(3, Options { reopens: false })
  name = each("a", "max(a, z)")
  expect cells_of(report).has([name, "admissible", "0", "1", "3", "20%", "4", "1", "9", "0%"])
  expect notes_under(name, report) == [
    "It falls from 4 at 1 to 0 at 2, on a move that costs 1.",
    "A search returned the first of these routes, which costs 6 and not 5:",
    "0 > 2 > 9",
    "0 > 1 > 2 > 9",
  ]

  expect last_line(report) == "Combined, they take 9 expansions. The best alone, a, takes 9."
}

test "counts have commas, and costs and guesses don't" {
  roads = List.filled_by(1_200, town => (town, town + 1, 1))
  report = audit(from_edges([0], [1_200], roads), [listed("a", [5_000])])
  expect first_line(report)
    == "Explored completely: 1,201 states and 1,200 moves, with 0 dead ends."
  expect cells_of(report)
    == [["a", "overestimates", "1", "1", "0", "0%", "25/6", "6/25", "1,200", "0%"]]
  expect notes_under("a", report) == [
    "It guesses 5000 at 0, but this route costs 1200:",
    "0 > 1 > 2 > 3 > 4 > 5 > (1,190 more) > 1196 > 1197 > 1198 > 1199 > 1200",
    "It falls from 5000 at 0 to 0 at 1, on a move that costs 1.",
  ]
}

test "with no goal, a row still shows its steps and its effort" {
  roads = from_edges([0], [9], [(0, 1, 1), (1, 2, 1)])
  report = audit(roads, [listed("a", [100])], Options { tolerance: 5 })
  expect cells_of(report) == [["a", "no_goal", "0", "1", "0", "-", "-", "unknown", "3", "0%"]]
  expect notes_under("a", report) == ["It falls from 100 at 0 to 0 at 1, on a move that costs 1."]
  expect last_line(report) == "Nothing can be recommended for routes at most 5% longer."
}

fn route_shown(length: Int) -> Text {
  text_of(audit(endless_road(length), [listed("h", [99])], Options { max_states: 50 }), prefix: "T")
    .lines()[7]
    .trim()
}

test "only a long route loses its middle" {
  expect route_shown(0) == "T0 is a goal"
  expect route_shown(10) == "T0 > T1 > T2 > T3 > T4 > T5 > T6 > T7 > T8 > T9 > T10"
  expect route_shown(11) == "T0 > T1 > T2 > T3 > T4 > T5 > (1 more) > T7 > T8 > T9 > T10 > T11"
  expect route_shown(12) == "T0 > T1 > T2 > T3 > T4 > T5 > (2 more) > T8 > T9 > T10 > T11 > T12"
}

test "it shows the worst overestimate, and only one detour" {
  instance = from_edges([0, 4], [3], shortcut_roads() + [(4, 0, 1)])
  text = text_of(audit(instance, [listed("h", [7, 9, 0, 1, 0])]), prefix: "T")
  expect text.count("It guesses") == 1 and text.contains("It guesses 9 at T1")
  expect text.count("A search returned") == 1 and text.contains("costs 6 and not 5")
}

test "it says what combining saves over the best member" {
  lures = from_edges([0], [1], [(0, 1, 5), (0, 2, 1), (0, 3, 1)])
  expect text_of(audit(lures, [listed("a", [0, 0, 9]), listed("b", [0, 0, 0, 9])]))
    .ends_with("Combined, they take 1 expansion. The best alone, a, takes 2.")
}

test "it says when a start is left out of what combining saves" {
  // From town 0 the combination goes straight to the goal, and each member is lured out of sight.
  lures = from_edges([0, 9], [1], [(9, 1, 1), (0, 1, 5), (0, 2, 1), (0, 3, 1)])
  estimates = [listed("a", [0, 0, 9]), listed("b", [0, 0, 0, 9])]
  expect last_line(audit(lures, estimates, Options { max_states: 2 }))
    == "Combined, they take 1 expansion. The best alone, a, takes 1. That leaves out 1 start, where a search didn't finish."
}

// The number that follows "leaves out", on each line that has those words.
fn counts_left_out(text: Str) -> List<Int> {
  text.lines().filter_map(line => line.cut_text("leaves out ").1?.cut(' ').0.to_int())
}

test "every effort that leaves starts out says how many" {
  for seed in 0..2_000 {
    options = Options { max_states: 4 + seed % 29, max_reopenings: seed % 3 }
    report = checked_report(mixed_sample(u64(seed)), options)
    var efforts = report.findings.map(found => found.effort)
    if report.combination is some(combination) {
      efforts.push(combination.findings.effort)

      // With no start to compare, the text gives no gain at all.
      if combination.gain.starts_compared > 0 { efforts.push(combination.gain) }
    }

    expect counts_left_out(text_of(report))
      == efforts.map(effort => effort.starts_left_out).filter(count => count > 0)
  }
}

// The towns along a route that has one branch of its own, which are numbered from `first`.
fn towns_via(first: Int, before: Size, branch: Size, after: Size) -> List<Int> {
  List.filled_by(before + 1, i => i)
    + List.filled_by(branch, i => first + i)
    + List.filled_by(after + 1, i => 300 + i)
}

// A road to the goal splits into two branches that join again. The estimate scares a search away
// from the cheap one. The dear one's toll is on the move into it, or else on the move out of it, so
// that the routes part on moves that cost the same. Returns the lines that show the two routes.
fn detour_lines(
  before: Size,
  dear: Size,
  cheap: Size,
  after: Size,
  pays_to_enter: Bool = true,
) -> List<Text> {
  var roads = List<(Int, Int, Int)>()
  for (first, branch, toll) in [(100, dear, 99), (200, cheap, 1)] {
    towns = towns_via(first, before, branch, after)
    toll_town = if pays_to_enter { first } else { 300 }
    for i in 1..towns.size {
      roads.push((towns[i - 1], towns[i], if towns[i] == toll_town { toll } else { 1 }))
    }
  }

  text = text_of(
    audit(from_edges([0], [300 + after], roads), [listed("h", List.filled(200, 0) + [999])]),
    prefix: "T",
  )
  text.lines().last_items(2).map(line => line.trim())
}

test "a detour's routes are shown where they part, even in the middle" {
  expect detour_lines(9, 1, 1, 9) == [
    "T0 > T1 > T2 > T3 > T4 > T5 > (3 more) > T9 > T100 > (5 more) > T305 > T306 > T307 > T308 > T309",
    "T0 > T1 > T2 > T3 > T4 > T5 > (3 more) > T9 > T200 > (5 more) > T305 > T306 > T307 > T308 > T309",
  ]
}

test "a detour's routes are shown where they part, even if every move costs the same" {
  roads = List.filled_by(14, town => (town, town + 1, 1)) + [(6, 15, 1), (15, 16, 1), (16, 8, 1)]
  report = audit(from_edges([0], [14], roads), [listed("h", List.filled(7, 0) + [50])])
  expect text_of(report).lines().last_items(3).map(line => line.trim()) == [
    "A search returned the first of these routes, which costs 15 and not 14:",
    "0 > 1 > 2 > 3 > 4 > 5 > 6 > 15 > (3 more) > 10 > 11 > 12 > 13 > 14",
    "0 > 1 > 2 > 3 > 4 > 5 > 6 > 7 > (2 more) > 10 > 11 > 12 > 13 > 14",
  ]
}

// Reads a printed route back, with none for each town that it leaves out.
fn towns_shown(line: Str) -> List<Int?> {
  var towns = List<Int?>()
  for stop in line.split_text(" > ") {
    if stop.strip_prefix("(")?.strip_suffix(" more)")?.to_int() is some(hidden) {
      towns.grow_by(hidden, none)
    } else {
      towns.push(stop.trim_prefix("T").to_int() else panic("a stop is a town"))
    }
  }

  towns
}

type Stretch = Int where 0 <= it <= 14
type Branch = Int where 1 <= it <= 14

test "a detour's routes are short and true, and can be told apart wherever they part" (
  before: Stretch,
  dear: Branch,
  cheap: Branch,
  after: Stretch,
) {
  lines = detour_lines(before, dear, cheap, after, pays_to_enter: each(true, false))
  for i, (first, branch) in [(100, dear), (200, cheap)] {
    towns = towns_via(first, before, branch, after)
    shown = towns_shown(lines[i])
    expect shown.size == towns.size and shown.count(town => town is not none) <= 13
    for at, town in shown { expect town is none or town == towns[at] }
    expect shown[before] == before and shown[before + 1] == first
  }
}
