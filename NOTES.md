# Notes
README.md explains the words that are used here.

## Rules that must always hold
These are about the states that the starts lead to. Comments in core/ cite them by number.

1. Every overestimate comes with a real path to a goal that costs less than the estimate, so a state that can't reach a goal never counts as one.
2. An estimate is certified for an instance only when that instance was explored completely and has a goal among its states.
3. Nothing is missed: a certified estimate never exceeds the cost of any route to a goal, and every explored step that is inconsistent is listed.
4. An estimate that is scaled by its safe factor never overestimates, and before rounding no larger factor is safe.
5. A search is said to have returned a longer route only if it really did, and a cheaper route from the same start is shown. A search that returned a longer route than an explored one is always said to have.
6. The combination guesses the highest of the estimates that weren't caught overestimating, and rules 1 to 5 hold for it too.
7. Over all the starts, no member of the combination does better alone than its `best_member`. From the starts that the gain counts, no member that finished from all of them expanded less than the rival.
8. `cheapest_route` has a cheapest explored route whenever there is one.
9. On every instance that was added with an estimate, a summary's safe factor is safe, its promise holds, and its weight keeps within that instance's limit. An instance whose verdict is `no_goal` never changes a factor that the others gave.
10. An instance with no more than `max_states` states is always explored completely. However large it is, a report keeps no more states than its starts, four times `max_states`, and those that one state's moves lead to.
11. From any state, a search with the audit's options never returns a route that costs more than the promise times the cheapest.
12. A weighted version's promise is always within the limit, and so is the recommended row's. That row never expands more states than searching with no estimate, in all from the starts.
13. A rounded weight differs from the exact one by less than one in its last place, and the decimal in a weighted version's name is exactly the factor that it was audited with.
14. No two rows of a report have the same name.

## Other rules

### Exploring and searching
- An instance's starts are certified together. One goal is enough for that, even if some starts can't reach it. To have each start certified or not by itself, make an instance of each.
- A move may cost 0, lead back to its own state, or run beside another move to the same state.
- A negative guess, even at a dead end, refuses the whole audit, and the refusal holds the state.
- Moves out of a goal are explored like any others. An instance that goes on forever beyond its goals is never complete, unless `moves` returns nothing there.
- Exploring is breadth first. It checks `max_states` before it asks for a state's moves, and then keeps all of them. Where it's cut short, the states that were only found are counted, and tested as goals and for overestimates, though their moves aren't asked for.
- An inconsistent step is listed even among states that can't reach a goal.
- A search ends when it takes a goal from its queue, which isn't counted as an expansion. Among equal priorities it takes the state with the higher cost so far, and then the one that was queued first.
- A start that's listed twice is searched from, and counted, twice.
- The worst overestimate has the largest excess, and the worst detour has the highest ratio of returned to cheapest cost. A detour whose cheapest route costs 0 is worst of all, and a tie goes to the first.
- The percent longer is rounded up, and there's none if the cheapest routes cost 0. The percent saved is rounded down.

### The combination
- With `reopens` off, the combination or its best member can return a longer route where another member wouldn't. That detour is reported, but effort doesn't count it against them.
- Members are ranked by how many starts their own searches finished from, and then by how little those searches expanded beyond the combination's from the same starts. A tie for the best member goes to the first.
- The gain counts the starts from which both the combination and its best member finished. A tie for the rival goes to the best member, and then to the first. It's the rival that the text calls "the best alone".

### Scales, promises and weights
- A safe scale is `:unlimited` if any factor will do, and so is a weight. An instance that was cut short has a scale of `:at_most` or `:unknown`, and one whose verdict is `no_goal` has `:unknown`. Neither has a promise, and their weights are unknown, as every weight is without a tolerance.
- A promise is the smallest ratio, at least 1, that meets a condition on the live states, which are those that can reach a goal. With `reopens` on, no live state's guess exceeds the ratio times its true cost. With it off, every goal's guess is 0, and across no move into a live state does the guess fall by more than the ratio times the move's cost. There's none if no ratio will do.
- With `reopens` on, an exact weight is the safe scale times the limit. With it off, it's the largest factor that, before the guess is rounded, keeps every goal's guess 0 and each such fall within the limit times the move's cost, rounded down. It's unknown for its size only if its lowest terms don't fit in a ratio.
- With `weight_places`, an exact weight that's a ratio goes to the nearest number with that many places, and a half goes up. It's rounded down instead just if the guesses, scaled by that number or by some smaller factor, would have no promise within the limit. It's unknown if the lowest terms of the nearest number, or of the one that replaces it, don't fit.
- A weighted version is scaled by the rounded weight, and its guesses stop at the largest Int. It has a `weight` like any other row, but no version is made from that, and it joins no combination.
- Among rows that tie on expansions, the recommendation goes to the lower total cost, and then to the earlier row. The search with no estimate is ranked in the same way, as if it came after every row.

### Summaries
- A summary covers only the estimates that were supplied. Each has the strictest scale, the highest promise and the lowest weight of its instances, even if those were given different places.
- An instance whose verdict is `no_goal` is counted, but has no say in those three. If there are no others, the scale and the weight are unknown, and there's no promise. Any other instance that lacks a safe factor, a promise or a weight leaves the summary without one too.

### Names
- A weighted version's name has its original's in brackets, as in "(dx + dy) * 0.7". There are none if the original is the combination, or its name is one word of ASCII letters, digits and underscores. An empty name isn't a word.
- With `weight_places`, the factor has exactly that many places, as in "a * 1.20", and no point if that's 0.
- While the combination's name is that of an earlier row, another pair of brackets goes round it. The same goes for a version, whose brackets go round the part before its own " * ".

### The text
- `describe` puts weighted versions last, in their originals' order, with no examples beneath. For any row, it warns if a search gave up, and says how many starts the effort leaves out.
- It shows the worst overestimate, the first inconsistent step and the worst detour of each estimate and the combination, and leaves out the middle of a route of more than ten moves. It keeps the move where a detour's two routes first part.
- The advice is to search with no estimate if that wins, and that nothing can be recommended if the instance was cut short or has no goal. It says to round each guess down just if it names a weighted version whose factor isn't a whole number.
