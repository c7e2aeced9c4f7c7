# auditor

A Stet package that compares a pathfinding estimate with the true remaining costs on small instances. You give it moves, goals, sample starts and candidate estimates. It explores every state that the starts lead to, computes true distances backward from the goals, and checks each estimate on every state and move. It reports overestimates, inconsistent steps, searches that really returned a longer route, a safe scaling factor, and the effort that each estimate and their combination save. If slightly longer routes will do, it says how far to scale each estimate up, and which to use.

## Using it
Add it to your program with `stet add PATH/TO/THIS/FOLDER me/auditor`.

```stet
import me/auditor { Estimate, Instance, Move }

// Get from 1 to 20 by adding one, which costs 1, or by doubling, which costs 2.
fn moves(n: Int) -> List<Move<Int>> {
  [Move { to: n + 1, cost: 1 }, Move { to: n * 2, cost: 2 }].filter(move => move.to <= 24)
}

fn is_goal(n: Int) -> Bool { n == 20 }
fn gap(n: Int, goal: Int) -> Int { (goal - n).abs() }
fn at_least_one(n: Int) -> Int { if n == 20 { 0 } else { 1 } }

fn main() {
  report = auditor.audit(Instance { starts: [1, 3], moves, is_goal }, [
    Estimate { name: "gap", guess: gap(_, 20) },
    Estimate { name: "one", guess: at_least_one },
  ])

  Console.print(auditor.describe(report, n => "{n}"))
}
```
```text
Explored completely: 24 states and 35 moves, with 4 dead ends.

estimate  verdict        too high  inconsistent  detours  longer  promise  safe scale  expanded  saved
gap       overestimates        10            10        2     65%        5         1/5        19    36%
one       consistent            0             0        0      0%        1           1        20    33%

gap:
  It guesses 19 at 1, but this route costs 8:
    1 > 2 > 4 > 5 > 10 > 20
  It falls from 17 at 3 to 14 at 6, on a move that costs 2.
  A search returned the first of these routes, which costs 12 and not 6:
    3 > 6 > 12 > 13 > 14 > 15 > 16 > 17 > 18 > 19 > 20
    3 > 4 > 5 > 10 > 20
```

A state can be any type that can be a Map's key. `moves`, `is_goal` and `guess` are named functions, and `gap(_, 20)` shows how to pass one your own data. For a graph that's already written out, `from_edges(starts, goals, [(from, to, cost), …])` makes the instance. demo/main.stet audits a map with a tunnel, and then mends the estimate by its safe factor.

## Reading a report
`report.findings` has an entry for each estimate, which `report.findings_for(name)` also finds. It finds only the estimates that you supplied, whose names never change.

| Field | What it holds |
|-|-|
| `verdict` | `:consistent` and `:admissible` are certified (`verdict.is_certified`). An admissible estimate has inconsistent steps, so a search has to reopen states to be sure of a cheapest route. `:overestimates` was caught. `:undecided` wasn't, but the instance wasn't explored completely. `:no_goal` means that it was, and none of its states is a goal, as with an unsolvable puzzle or a mistyped goal. One goal is enough to avoid that, even if some starts can't reach it. |
| `overestimates` | Each has a `state`, its `guess`, and a `route()` to a goal whose `cost` is less. `worst_overestimate()` picks the largest excess. |
| `inconsistencies` | Each move across which the guess falls by more than the move costs. |
| `searches` | An A* search from each start. `detours()` picks those whose outcome is `:detour(returned, cheaper)`, and `worst_detour()` the one with the highest ratio of those two costs. |
| `lengths` | Over the searches that returned a route, what those routes cost (`returned`) and what the cheapest explored ones cost (`cheapest`). `percent_longer()` is rounded up, and is none if `cheapest` is 0. All three are i128s, so they're exact. If the instance was cut short, cheaper routes may be unexplored, so the text says "at least" of that percent. That bounds only the routes that were returned, and not those from starts whose searches didn't finish. |
| `promise` | How many times the cheapest cost a search's route may cost, from any state that the starts lead to. It depends on `reopens`. It's none if the guesses allow no such promise, as when one is above 0 at a goal, or if the instance was cut short or has no goal. |
| `weight` | With a `tolerance`, `:factor(ratio)` is the factor to scale the estimate by, and `:unlimited` means that any will do. It's `:unknown` with no tolerance, on an instance that was cut short or has no goal, or if the factor doesn't fit in a `Ratio`, before or after `weight_places` rounds it. |
| `scale` | `:safe(ratio)` is the largest factor that never overestimates, and `ratio.times(guess)` applies it. It may be above 1, and it doesn't promise consistency. `:unlimited` means that any factor will do. An instance that was cut short gives only `:at_most(ratio)` or `:unknown`, and one with no goal gives `:unknown`. |
| `effort` | The states that those searches expanded, against the same searches with no estimate: `saved()` and `percent_saved()`. A start is left out if either search from it didn't finish, and `starts_left_out` counts those. |

`report.combination` audits the highest of the guesses that weren't caught overestimating, if there are two or more, and `best_member` names the one that did best alone. Its `gain` counts the starts from which both of those finished. That's measured against the `rival`, which is the member that expanded least from those starts, of the members that finished from all of them. `report.cheapest_route(state)` is a cheapest route along explored moves. To audit several instances, make `var summary = auditor.Summary()` and call `summary.add(report)` for each. `summary.by_name` then has each estimate's totals, with one scale, the highest promise and the lowest weight for all of them. An instance whose verdict is `:no_goal` counts in `instances`, `no_goal_on` and the effort, but has no say in those three. If there are no others, the scale and the weight are `:unknown`, and there's no promise. One other instance that lacks a promise or a weight leaves the summary without it too.

## Trading route length for effort
If routes may be up to 5% longer than the cheapest, pass `Options { tolerance: 5 }`. The limit is then 21/20. Each estimate, and the combination, gets a `weight` that keeps its routes within that limit. Where that's a ratio other than 1, the estimate is audited again with each guess scaled by `ratio.times(guess)`, and those findings are in `report.weighted`. They join neither the combination nor a summary.

A version of `crow` has a name like `crow * 21/20`, and one of `dx + dy` has brackets, as in `(dx + dy) * 21/20`. No two rows share a name: if you supply both `a` and `a * 2`, then `a` doubled is `(a) * 2`. The combination gets brackets in the same way if its name is taken.

`report.recommended()` gives the findings with the fewest expansions, of all those whose promise is within the limit and whose searches all finished. It's none if searching with no estimate does better than all of those, and the text then says "search with no estimate". It's also none if the instance was cut short or has no goal, where nothing can be recommended. This is from test/terrain.stet:

```text
estimate           verdict        too high  inconsistent  detours  longer  promise  safe scale   expanded  saved
manhattan          consistent            0             0        0      0%        1           1  1,401,798    29%
manhattan * 21/20  overestimates   999,999     1,998,000        2      2%    21/20       20/21      3,476    99%

For routes at most 5% longer, use manhattan * 21/20, and round each guess down.
```

`longer` and `expanded` are measured from your starts, while `promise` holds from every state that they lead to. NOTES.md has the exact conditions for a promise and a weight.

If your route finder reads its weight as a decimal, add `weight_places`. With `Options { tolerance: 5, weight_places: 4 }`, a weight of 504691/377020 is rounded to 1.3386. The version is audited with just that factor, and is named `crow * 1.3386`. Its original's `weight` is the same number as a ratio, 6693/5000. Safe scales and promises aren't rounded. Have your route finder round each scaled guess down, as the audit does.

A weight goes to the nearest number, and a half goes up, **unless going up would break the limit.** Then it goes down. So 2/3 with one place is 0.7 if the scaled guesses keep within the limit at 0.7 and at every smaller factor, and is otherwise 0.6.

## Options and refusals
`audit` takes an `Options { … }` as its third argument.

| Option | Default | Meaning |
|-|-|-|
| `max_states` | 1,000,000 | The most states whose moves are explored. Every state that those moves lead to is kept too, so exploring also stops once the states found, not counting the starts, number more than four times `max_states`. That's checked before each state's moves are asked for, and a state's moves are always kept whole. If either limit cuts an instance short, nothing is certified, but the overestimates and detours that were found are still real. |
| `reopens` | true | Set it to false if your own search never expands a state twice. |
| `max_reopenings` | 1,000,000 | A search gives up beyond this, since an inconsistent estimate can make A* exponential. |
| `tolerance` | none | A whole percent, 0 or more, by which a route may be longer than the cheapest. |
| `weight_places` | none | How many decimal places, from 0 to 9, each weight is rounded to. It does nothing without a `tolerance`. |

It fails with a `Refusal` if there are no starts, a cost or a guess is negative, two estimates share a name, or the dearest moves of all the states add up to more than an Int holds. The 8-puzzle's 181,440 states take about 0.3 s and 50 MB with two starts and two estimates. Each start adds a search for each estimate, and one with none, so keep the starts to a sample. A weighted version takes as much time and memory as another estimate, and usually lists many overestimates. At the default `max_states`, an endless instance whose moves all lead to new states stops at about four million states and 700 MB. Moves aren't limited, and each takes about 60 bytes, so lower `max_states` if a state has dozens of moves to states that were already found. A search can take far more if it often reopens a state that has thousands of moves.

## What's proved
The rules below are proved for any moves, goals and guesses on Int states, whenever `audit` returns a report. They hold for each estimate, the combination and each weighted version. They share these limits:
- They cover only the states that your starts lead to, so even a certified or safely scaled estimate may be too high elsewhere.
- A search means the package's A*, with the options of that audit. Nothing is proved about your own route finder.
- Scaling means `ratio.times(guess)`, which rounds down. A guess that's rounded to the nearest, or up, can break the limit.
- They're about the report, and not the text that `describe` makes of it.
- They don't say that an audit ends, or that it never panics or refuses. For other types of state, they aren't stated.

**Verdicts and faults** (core/laws.stet)
- Every overestimate has a route of your own moves that ends at a goal and costs less than your guess. So a state that can't reach a goal is never listed.
- An estimate is certified, or a factor is called safe, only if every state was explored and one of them is a goal.
- The verdict depends only on the faults that are listed, on whether every state was explored, and on whether one is a goal.
- On an instance that was explored completely, no overestimate is missed. So a certified estimate never exceeds the cost of any route to a goal, and a consistent one never falls by more than a move costs.
- Every explored move that's inconsistent is listed, and every listed move is real and inconsistent.
- An estimate that's scaled by its safe factor never overestimates. Any factor above a `:safe` or `:at_most` one makes it overestimate somewhere, unless rounding down hides that.

**Exploring and routes** (core/laws.stet, core/space.stet, core/report.stet, core/lengths.stet)
- An instance with no more than `max_states` states is always explored completely. A larger one is explored to `max_states`, unless more than four times that many are found first, not counting the starts.
- A report keeps no more states than its starts, four times `max_states`, and those that one state's moves lead to. That bounds the states, and not the memory.
- `cheapest_route` returns a real route whenever explored moves lead to a goal from a state that was found, and no explored route is cheaper. On a complete instance, no route at all is.
- `:found(cost)` gives the cost of the route that the search returned, and no explored route is cheaper. A detour has the returned route and a cheaper one, and both are real and begin at the search's start.
- The route lengths are the exact totals of those costs, and the percent is rounded up.

**The combination** (core/combination.stet, core/laws.stet)
- There's a combination just when two or more estimates weren't caught overestimating. Its guess is the highest of theirs, and it's certified whenever the instance was explored completely and has a goal.
- No member's searches finish from more starts than those of `best_member`, or from the same starts with fewer expansions.
- The gain gives what the combination and the `rival` expanded from the starts where both the combination and `best_member` finished. The rival finished from all of those, and no member that did so expanded less.

**Names** (core/report.stet)
- No two rows of a report have the same name, and each supplied estimate keeps its own.

**Promises and weights** (core/trade_laws.stet, core/promise.stet, core/weight.stet, core/rounding.stet, core/weighted.stet)
- From any state, a search never returns a route that costs more than the promise times the cheapest.
- On a complete instance with a goal, the promise is the smallest ratio that meets the conditions in NOTES.md, and is missing only if none does.
- Scaled by its weight or less, with or without `weight_places`, an estimate keeps its routes within the limit from any state.
- Without `weight_places`, a weight that isn't `:unknown` is the largest factor that meets the conditions in NOTES.md.
- With `weight_places`, a weight that's a ratio is the nearest decimal to that factor. It's the decimal below instead just if the nearest, or some smaller factor, couldn't promise the limit. Either way, it's off by less than one in its last place.
- If the weight of an estimate or the combination is a ratio other than 1, there's a weighted version whose guesses are scaled by it. There are no other versions, and each one's promise is within the limit.
- With `weight_places`, a version's name is its original's, perhaps in brackets, then " * ", and then a decimal with exactly that many places. That decimal is exactly the factor that its guesses were scaled by.
- With a tolerance, a row qualifies if its promise is within the limit and its searches all finished. One search beats another if it takes fewer expansions in all from your starts, or as many for a lower total cost. There's a recommendation just if some row qualifies and isn't beaten by the search with no estimate. It's one of those rows, so its routes keep within the limit from any state, and no row that qualifies beats it.
- What's recommended never takes more expansions in all than searching with no estimate. On a complete instance, any route that's returned with no estimate is a cheapest one.

**Summaries** (core/summary.stet, core/summary_laws.stet)
- Adding a report adds each estimate's findings to its own totals, and leaves the others alone.
- A summary's `:safe` factor never overestimates on any instance that the estimate was audited on, and it's the factor of one of them.
- An instance whose verdict is `:no_goal` never changes the scale that the others give, wherever it comes, and with no others the scale is `:unknown`. One that was cut short does count, even if it has no goal, and leaves no factor safe.
- A summary's promise holds on every instance that the estimate was audited on. Scaled by the summary's weight or less, the estimate keeps within each of those instances' limits.

**Checked on every call.** The algorithm for the distances isn't proved. Its answer is checked, by a check that is proved. It's also checked that a search's route ends at a goal, and that a search says `:no_route` only if no explored route leads to one. A failed check would panic.

**Only tested.** A plain model, on thousands of random graphs with up to five estimates and every option, covers:
- that valid input is accepted
- that the search really is A*: which route it returns, what it expands, and when it stops short
- the effort saved, how many starts the gain leaves out, which member is best if they tie or finish from different starts, which is the rival if they tie, and the worst overestimate and detour
- the combination's name, and how many brackets a name gets
- when a weight is unknown, the order of the weighted versions, their names without `weight_places`, that a decimal has no extra zeros in front, and that a full tie for the recommendation goes to the earlier row
- that a search with no estimate always finishes on a complete instance, and when the text advises it
- that following the text's last line keeps routes within the limit, with any rounding that it leaves open
- the exact state at which exploring stops, the order of the lists, the report's counts, and that a ratio is in lowest terms
- that no overestimate along explored moves is missed on an instance that was cut short
- that a percent which the text calls "at least" is no higher than the true one for the same routes
- a summary's totals from start to end

Generated cases cover costs, guesses and tolerances up to the largest Int, how a detour is printed, and that the text says how many starts an effort leaves out. Examples cover a weight that doesn't fit, the other refusals, `percent_saved`, `findings_for`, `from_edges` and the rest of the text.
