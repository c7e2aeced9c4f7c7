# auditor

Route finders and puzzle solvers such as A* rely on an *estimate*, which guesses the cost that remains from a state to a goal. A bad estimate makes them return longer routes, and nothing tells you so. This Stet package tries your estimates on a problem that's small enough to explore. It works out the true costs, shows where each estimate is wrong, and measures how much searching it saves.

## Running an audit
Add the package to your program with `stet add PATH/TO/THIS/FOLDER me/auditor`. Then describe your problem as an *instance*, which has some starts, the moves from each state, and a test for a goal. Put this in src/main.stet, and `stet run` prints the text below it.

```stet
import me/auditor { Estimate, Instance, Move }

// Get from 1 to 20 by adding one, which costs 1, or by doubling, which costs 2.
fn moves(n: Int) -> List<Move<Int>> {
  [Move { to: n + 1, cost: 1 }, Move { to: n * 2, cost: 2 }].filter(move => move.to <= 24)
}

fn is_goal(n: Int) -> Bool { n == 20 }
fn gap(n: Int, goal: Int) -> Int { (goal - n).abs() }
fn at_least_one(n: Int) -> Int { if n == 20 { 0 } else { 1 } }

fn main() {
  report = auditor.audit(Instance { starts: [1, 3], moves, is_goal }, [
    Estimate { name: "gap", guess: gap(_, 20) },
    Estimate { name: "one", guess: at_least_one },
  ])

  Console.print(auditor.describe(report, n => "{n}"))
}
```
```text
Explored completely: 24 states and 35 moves, with 4 dead ends.

estimate  verdict        too high  inconsistent  detours  longer  promise  safe scale  expanded  saved
gap       overestimates        10            10        2     65%        5         1/5        19    36%
one       consistent            0             0        0      0%        1           1        20    33%

gap:
  It guesses 19 at 1, but this route costs 8:
    1 > 2 > 4 > 5 > 10 > 20
  It falls from 17 at 3 to 14 at 6, on a move that costs 2.
  A search returned the first of these routes, which costs 12 and not 6:
    3 > 6 > 12 > 13 > 14 > 15 > 16 > 17 > 18 > 19 > 20
    3 > 4 > 5 > 10 > 20
```

A state can be any type that can be a Map's key. `moves`, `is_goal` and `guess` have to be named functions, and `gap(_, 20)` shows how to pass one your own data. If your graph is already a list of edges, `from_edges` makes the instance. There's a longer example in demo/main.stet.

`audit` fails with a `Refusal` if there are no starts, a cost or a guess is negative, two estimates share a name, or the dearest moves of all the states add up to more than an Int holds.

## Reading the report
The audit explores the states that your starts lead to. If it has to stop before it has explored them all, the instance is *cut short*. The faults that it found are still real, but it vouches for nothing.

Each *row* of the table is about one estimate. The audit runs an A* search with that estimate from each start, and the columns say what it found.

| Column | Meaning |
|-|-|
| verdict | A `consistent` or `admissible` estimate is *certified*, which means that it's never too high. An admissible one has inconsistent steps, so a search has to *reopen* states, or expand them again, to be sure of a cheapest route. `overestimates` means that it was caught guessing too high. Otherwise it's `undecided` if the instance was cut short, and `no_goal` if none of the states is a goal. |
| too high | This counts the states whose guess is more than a real route to a goal costs. |
| inconsistent | This counts the moves across which the guess falls by more than the move costs. |
| detours | This counts the searches that returned a longer route than they could have. |
| longer | The routes that were returned cost this much more, in all, than the cheapest. If the instance was cut short, it says "at least". That bounds only the routes that were returned, so the percent may be lower once the other searches can finish. |
| promise | From any state, a search's route costs at most this many times the cheapest. |
| safe scale | This is the largest factor that you can multiply the estimate by without overestimating. It doesn't make the estimate consistent. |
| expanded, saved | The searches expanded this many states, and saved this share of what they'd expand with no estimate. A start is left out if either search from it didn't finish. |

In code, each row is a `Findings`. `report.findings` has those for the estimates that you supplied, and `report.findings_for(name)` looks one of those up. `stet doc auditor.stet` lists their fields and methods.

If two or more estimates weren't caught overestimating, they become the *members* of `report.combination`, which guesses the highest of their guesses and gets a row of its own. Its `best_member` did best alone. Its `gain` is what it saves over the `rival`, which is the member that did best from the starts that could be compared.

To audit several instances, make an `auditor.Summary()` and `add` each report to it. Its `by_name` has each estimate's totals.

## Trading route length for effort
Scaling an estimate up often saves searching, at the price of longer routes. If yours may be up to 5% longer than the cheapest, pass `Options { tolerance: 5 }` as the third argument of `audit`. The *limit* is 1 plus that tolerance, so here a route may cost 21/20 times the cheapest.

Each estimate, and the combination, then gets a *weight*, which is a factor that it can be scaled by while its routes stay within the limit. If that's a ratio other than 1, the scaled estimate is audited too. This *weighted version* has a row with a name such as `gap * 21/100`, and is in `report.weighted`.

The text then ends with advice. A row *qualifies* if its promise is within the limit and its searches all finished. The advice names the one of those that expanded least, and `report.recommended()` returns that row. There's none if searching with no estimate does better, or if the instance was cut short or has no goal.

Your own route finder has to round each scaled guess down, as `ratio.times(guess)` does. Any other rounding can break the limit.

## Options

| Option | Default | Meaning |
|-|-|-|
| `max_states` | 1,000,000 | The audit explores the moves of at most this many states. It also stops once it has found over four times this many, not counting the starts. |
| `reopens` | true | Turn this off if your own search never expands a state twice. |
| `max_reopenings` | 1,000,000 | A search gives up rather than reopen states more often than this. |
| `tolerance` | none | A route may be longer than the cheapest by this whole percent. |
| `weight_places` | none | Each weight is rounded to this many decimal places, from 0 to 9. It goes to the nearest number, unless going up could break the limit. |

## What to watch for
- Too few `weight_places` can round a weight to 0 or 1, and lose the whole saving.
- With `reopens` off, a guess may fall across a move by the limit times the move's cost, and that allowance is rounded down. So a finer unit of cost lets a tolerance buy more. If every move costs 1, no tolerance under 100 buys anything.
- A search that often reopens a state with thousands of moves can take gigabytes, and a lower `max_reopenings` curbs that.
- Every explored move is kept, at about 60 bytes each, so lower `max_states` if your states have dozens of moves. Every start adds a search for each row, so keep the starts to a sample. The 8-puzzle's 181,440 states take under a second, and an endless tree stops at about four million states and under 1 GB.

## What's proved
These statements are proved for any instance whose states are Ints, whenever `audit` returns a report. They cover only the states that your starts lead to. They're about the package's own A* with the audit's options, and not about your route finder or the text. It isn't proved that an audit ends, or that it never panics or refuses.

- **The faults are real, and none is missed.** Every overestimate comes with a cheaper route of your own moves to a goal. The inconsistent steps are exactly those among the explored moves. If the instance was explored completely, every overestimate is listed.
- **The verdicts can be trusted.** An estimate is certified just if the instance was explored completely, has a goal and shows no overestimate. Scaled by its safe factor it never overestimates, and before rounding no larger factor is safe.
- **Exploring is bounded.** An instance with no more than `max_states` states is explored completely. A report never keeps more states than its starts, four times `max_states`, and those that one state's moves lead to.
- **Routes are reported truly.** A search is called a detour just if an explored route is cheaper than the one that it returned. The totals under "longer" are exact, and `report.cheapest_route(state)` returns a cheapest explored route.
- **The combination is sound.** It guesses the highest of its members' guesses, and has no overestimates. No member finishes from more starts than the best member, or from the same starts with fewer expansions. Of the members that finished from all the starts that the gain counts, none expanded less there than the rival.
- **Promises and weights hold from every state.** A search keeps its row's promise, and an estimate that's scaled by its weight or less keeps within the limit. Promises, and weights that aren't unknown, are just what NOTES.md defines.
- **The recommendation is safe.** It keeps within the limit, and in all it expands no more than any other row that qualifies, or than searching with no estimate. It's missing only if no row qualifies, or if searching with no estimate does better.
- **Names are unambiguous.** No two rows share a name, and the decimal in a weighted version's name is exactly the factor that it was audited with.
- **A summary holds on every instance.** Its counts add up each report's, and its safe factor, promise and weight hold on every instance that the estimate was audited on.

The algorithm that finds the true costs isn't proved. Its answer is checked on every call, by a check that is proved. It's also checked on every call that a search's route ends at a goal, and that a search reports no route only if none was explored. A failed check would panic.

The claims are in core/laws.stet, core/trade_laws.stet and core/summary_laws.stet, and on the functions that those rely on. `stet prove` proves them.

## What's only tested
The tests compare thousands of random audits with a slow, plain model in tests/model/. That's what shows that valid input is accepted, and that the search really is A*. It also covers the effort saved, how ties are broken, the order of the lists, how rows are named, when a weight is unknown, and the overestimates on an instance that was cut short.

Other tests cover the text and its advice, the refusals, `from_edges`, states that aren't Ints, and numbers up to the largest Int. `stet test --scripts` runs them all, along with four large audits in test/.

NOTES.md has the rules that must always hold, and the finer ones that this page leaves out.
