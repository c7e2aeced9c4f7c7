# Notes

## Open questions about the spec
- **Does "no examples beneath" a weighted version also drop its warnings?** Taken as no. If one of its searches gave up, the text still says so, and how many starts its effort leaves out. Otherwise its row would look cheaper than it is.

## Rules that must always hold
These are about the states that the starts lead to.

1. Every overestimate comes with a real path to a goal that costs less than the estimate.
2. A state that can't reach a goal never counts as an overestimate.
3. An estimate is certified for an instance only when that instance was explored completely and has a goal among its states.
4. Nothing is missed: a certified estimate never exceeds the cost of any route to a goal, and every explored step that is inconsistent is listed.
5. An estimate that is scaled by its safe factor never overestimates, and before rounding no larger factor is safe.
6. A search is said to have returned a longer route only if it really did, and a cheaper route from the same start is shown. A search that returned a longer route than an explored one is always said to have.
7. The combination guesses the highest of the estimates that weren't caught overestimating, and rules 1 to 6 hold for it too. No member does better alone than the one that's called the best.
8. `cheapest_route` has a cheapest explored route whenever there is one.
9. A summary's safe factor is safe on every instance that was added with that estimate, and an instance with no goal never changes a factor that the others gave.
10. An instance with no more than `max_states` states is always explored completely. However large it is, a report keeps no more states than its starts, four times `max_states`, and those that one state's moves lead to.
11. From any state, a search with the audit's options never returns a route that costs more than the promise times the cheapest.
12. A weighted version's promise is always within the limit, and so is the recommended one's.
13. A summary's promise holds, and its weight keeps within each instance's limit, on every instance that was added with that estimate.

## Other rules
- An instance is one set of moves and goals, with all its starts. To have each start certified or not by itself, make an instance of each.
- States that no start leads to aren't checked. The way to cover them is to make them starts.
- Combining takes the highest guess of the estimates that weren't caught overestimating, whether `reopens` is on or off. With it off, the combination or its best member can return a longer route where another member wouldn't. That detour is reported, but effort doesn't count it against them.
- The search is A*. It reopens a state when it finds a cheaper way there, unless the user turns that off.
- A negative guess, even at a dead end, refuses the whole audit, and the refusal holds the state. At a goal, such a guess could end a search on a longer route without overestimating.
- A move may cost 0, lead back to its own state, or run beside another move to the same state.
- Moves out of a goal are explored like any others. An instance that goes on forever beyond its goals is never complete, unless `moves` returns nothing there.
- Exploring is breadth first. Where it's cut short, the states that were only found are counted, and tested as goals and for overestimates, though their moves aren't asked for.
- An inconsistent step is listed even among states that can't reach a goal.
- A search ends when it takes a goal from its queue, which isn't counted as an expansion. Among equal priorities it takes the state with the higher cost so far, and then the one that was queued first.
- A start that's listed twice is searched from, and counted, twice.
- The best member of a combination is the one whose own searches finished from the most starts, and then the one whose finished searches expanded the least beyond the combination's from the same starts. A tie goes to the first.
- A detour whose cheapest route costs 0 is worst of all, and a tie goes to the first.
- A promise is the smallest ratio, at least 1, that meets a condition on the live states, which are those that can reach a goal. With `reopens` on, no live state's guess exceeds the ratio times its true cost. With it off, every goal's guess is 0, and across no move into a live state does the guess fall by more than the ratio times the move's cost. There's none if no ratio will do, or the instance was cut short or has no goal.
- The limit is 1 plus the tolerance. With `reopens` on, a weight is the safe scale times the limit. With it off, it's the largest factor that, before the guess is rounded, keeps every goal's guess 0 and each such fall within the limit times the move's cost, rounded down. It's unknown for its size only if its lowest terms don't fit in a ratio.
- A weighted version's guesses are rounded down, and stop at the largest Int. It has a `weight` like any other findings, but no version is made from that.
- A weighted version may have the same name as an estimate that was supplied. `findings_for` finds only the supplied one.
- Among rows that tie on expansions, the recommendation goes to the lower total cost, and then to the earlier row.
- A summary covers the estimates that were supplied, and not their weighted versions or their combination, whose members may differ between instances.
- `describe` puts weighted versions last, in their originals' order, with no examples beneath. With a tolerance, it ends with the recommendation, or says that there's none.
- `describe` shows the worst overestimate, the first inconsistent step and the worst detour of each estimate and the combination, and leaves out the middle of a route of more than ten moves. It keeps the move where a detour's two routes first part.
