import auditor { Estimate, Instance, Move, Options, Ratio, audit, from_edges }
import ./roads { endless_road, listed, road_map }

// The true costs are 5, 4, 3 and 0. Town 4 is a dead end.
fn shortcut() -> Instance<Int> {
  road_map([0], [3], [(0, 1, 1), (0, 2, 3), (1, 2, 1), (2, 3, 3), (0, 4, 1)])
}

test "each estimate gets its own verdict, scale and effort" {
  report = audit(shortcut(), [
    listed("exact", [5, 4, 3, 0, 99]),
    listed("patchy", [0, 4, 0, 0, 0]),
    listed("wild", [6, 8, 0, 0, 0]),
  ])

  expect report.is_complete() and report.state_count() == 5 and report.move_count() == 5
  expect report.stranded_count() == 1
  expect report.findings.map(found => found.verdict) == [:consistent, :admissible, :overestimates]
  expect report.findings.map(found => "{found.scale}") == ["1", "1", "1/2"]
  expect report.findings.map(found => found.effort.saved()) == [1, -1, 1]
  expect report.findings.map(found => found.detours().size) == [0, 0, 1]
  expect report.findings_for("wild")?.worst_overestimate()?.state == 1
  expect report.findings_for("tame") is none
}

test "an admissible estimate can mislead a search that doesn't reopen" {
  found = audit(shortcut(), [listed("patchy", [0, 4])], Options { reopens: false }).findings[0]
  expect found.verdict == :admissible
  expect found.searches[0].outcome is :detour(returned, cheaper)
    and returned.cost == 6
    and cheaper.cost == 5
}

test "even a perfect estimate isn't certified on an instance that was cut short" {
  report = audit(endless_road(2), [listed("exact", [2, 1])], Options { max_states: each(0, 1, 50) })
  expect not report.is_complete() and report.findings[0].verdict == :undecided
  expect report.findings[0].scale is :at_most(_) | :unknown
}

test "an overestimate is still caught on an instance that was cut short" {
  found = audit(endless_road(2), [listed("high", [3, 1])], Options { max_states: 50 }).findings[0]
  expect found.verdict == :overestimates
    and found.overestimates.map(over => over.route().cost) == [2]
  expect found.scale == :at_most(Ratio { numerator: 2, denominator: 3 })
}

test "where no goal can be reached, nothing is overestimated" {
  found = audit(road_map([0], [], [(0, 1, 1)]), [listed("high", [9, 9])]).findings[0]
  expect found.verdict == :consistent and found.scale == :unlimited
  expect found.searches[0].outcome == :no_route
}

test "the report gives the cheapest route from any state that it found" {
  report = audit(shortcut(), [])
  expect report.cheapest_route(1)?.cost == 4
  expect report.cheapest_route(each(4, 77)) is none
}

test "a refusal says what's wrong" {
  expect audit(shortcut(), [listed("h", []), listed("h", [1])]) fails :duplicate_name("h")
  message = {
    _ = audit(shortcut(), [listed("h", [-2])])
    ""
  } catch e {
    "{e}"
  }

  expect message == "\"h\" guesses -2, and a guess can't be negative"
}

test "an instance can be made from a list of one-way edges" {
  instance = from_edges([7], [-1], [(7, 9, 2), (9, -1, 4), (7, -1, 8)])
  expect instance.moves(7) == [Move { to: 9, cost: 2 }, Move { to: -1, cost: 8 }]
  expect instance.moves(-1).is_empty() and instance.is_goal(-1) and not instance.is_goal(9)
  expect audit(instance, []).cheapest_route(7)?.cost == 6
}

fn drop_a_letter(word: Text) -> List<Move<Text>> {
  List.filled_by(word.size, at => Move { to: word[..at] + word[at + 1..], cost: 1 })
}

fn is_cat(word: Text) -> Bool { word == "cat" }
fn length(word: Text) -> Int { word.size }

test "a state can be a type that owns memory" {
  words = Instance<Text> { starts: ["coat"], moves: drop_a_letter, is_goal: is_cat }
  found = audit(words, [Estimate { name: "length", guess: length }]).findings[0]
  expect found.overestimates.map(over => over.state) == ["coat", "cat"]
}
