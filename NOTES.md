# Notes

## Open questions about the spec
- **Should "at least" also cover the starts whose searches didn't finish?** Taken as no: it's a lower bound for the routes that were returned. Exploring more can let other searches finish, and their routes can lower the total's percent. Take the moves 0 to 9 (10), 0 to 1 (1), 1 to 9 (1) and 2 to 9 (1,000), the starts 0, 1 and 2, and a guess of 100 at 1. With `max_states` 2, "longer" shows "at least 267%", and the text says that 1 start is left out. Explored completely, it shows 1%.

## Rules that must always hold
These are about the states that the starts lead to.

1. Every overestimate comes with a real path to a goal that costs less than the estimate.
2. A state that can't reach a goal never counts as an overestimate.
3. An estimate is certified for an instance only when that instance was explored completely and has a goal among its states.
4. Nothing is missed: a certified estimate never exceeds the cost of any route to a goal, and every explored step that is inconsistent is listed.
5. An estimate that is scaled by its safe factor never overestimates, and before rounding no larger factor is safe.
6. A search is said to have returned a longer route only if it really did, and a cheaper route from the same start is shown. A search that returned a longer route than an explored one is always said to have.
7. The combination guesses the highest of the estimates that weren't caught overestimating, and rules 1 to 6 hold for it too. Over all the starts, no member does better alone than its `best_member`.
8. `cheapest_route` has a cheapest explored route whenever there is one.
9. A summary's safe factor is safe on every instance that was added with that estimate, and an instance with no goal never changes a factor that the others gave.
10. An instance with no more than `max_states` states is always explored completely. However large it is, a report keeps no more states than its starts, four times `max_states`, and those that one state's moves lead to.
11. From any state, a search with the audit's options never returns a route that costs more than the promise times the cheapest.
12. A weighted version's promise is always within the limit, and so is the recommended one's.
13. A summary's promise holds, and its weight keeps within each instance's limit, on every instance that was added with that estimate.
14. The decimal in a weighted version's name is exactly the factor that it was audited with.
15. A rounded weight differs from the exact one by less than one in its last place.
16. No two rows of a report have the same name.
17. What's recommended never expands more states than searching with no estimate, in all from the starts.
18. From the starts that the gain counts, no member that finished from all of them expanded less than the rival.

## Other rules
- An instance is one set of moves and goals, with all its starts. To have each start certified or not by itself, make an instance of each.
- States that no start leads to aren't checked. The way to cover them is to make them starts.
- Combining takes the highest guess of the estimates that weren't caught overestimating, whether `reopens` is on or off. With it off, the combination or its best member can return a longer route where another member wouldn't. That detour is reported, but effort doesn't count it against them.
- The search is A*. It reopens a state when it finds a cheaper way there, unless the user turns that off.
- A negative guess, even at a dead end, refuses the whole audit, and the refusal holds the state. At a goal, such a guess could end a search on a longer route without overestimating.
- A move may cost 0, lead back to its own state, or run beside another move to the same state.
- Moves out of a goal are explored like any others. An instance that goes on forever beyond its goals is never complete, unless `moves` returns nothing there.
- Exploring is breadth first. Where it's cut short, the states that were only found are counted, and tested as goals and for overestimates, though their moves aren't asked for.
- An inconsistent step is listed even among states that can't reach a goal.
- A search ends when it takes a goal from its queue, which isn't counted as an expansion. Among equal priorities it takes the state with the higher cost so far, and then the one that was queued first.
- A start that's listed twice is searched from, and counted, twice.
- The best member of a combination is the one whose own searches finished from the most starts, and then the one whose finished searches expanded the least beyond the combination's from the same starts. A tie goes to the first.
- The gain counts the starts from which both the combination and its best member finished. The rival is the member that expanded least from those, of the members that finished from all of them. A tie goes to the best member, and then to the first. It's the rival that the text calls "the best alone".
- A detour whose cheapest route costs 0 is worst of all, and a tie goes to the first.
- A promise is the smallest ratio, at least 1, that meets a condition on the live states, which are those that can reach a goal. With `reopens` on, no live state's guess exceeds the ratio times its true cost. With it off, every goal's guess is 0, and across no move into a live state does the guess fall by more than the ratio times the move's cost. There's none if no ratio will do, or the instance was cut short or has no goal.
- The limit is 1 plus the tolerance. With `reopens` on, an exact weight is the safe scale times the limit. With it off, it's the largest factor that, before the guess is rounded, keeps every goal's guess 0 and each such fall within the limit times the move's cost, rounded down. It's unknown for its size only if its lowest terms don't fit in a ratio.
- With `weight_places`, from 0 to 9, each exact weight that's a ratio is rounded to the nearest number with that many places, and a half goes up. It's rounded down instead just if the guesses, scaled by that number or by some smaller factor, would have no promise within the limit. It's still a ratio in lowest terms, and is unknown if the nearest number, or the one that replaces it, doesn't fit. A weight that's "any" or unknown stays so, and safe scales and promises stay exact.
- A weighted version is scaled by the rounded weight, and there's none if that's 1. Its name has exactly `weight_places` places, as in "a * 1.20", and no point if that's 0.
- A weighted version's guesses are rounded down, and stop at the largest Int. It has a `weight` like any other findings, but no version is made from that.
- A weighted version's name has its original's in brackets, as in "(dx + dy) * 0.7". There are none if the original is the combination, or its name is one word of ASCII letters, digits and underscores. An empty name isn't a word.
- While the combination's name is that of an earlier row, another pair of brackets goes round it. The same goes for a version, whose brackets go round the part before its own " * ".
- Among rows that tie on expansions, the recommendation goes to the lower total cost, and then to the earlier row. On an instance that was explored completely and has a goal, the search with no estimate is ranked too, after every row. It has no row itself, and if it wins, no findings are recommended.
- A summary covers the estimates that were supplied, and not their weighted versions or their combination, whose members may differ between instances. It takes the lowest weight, even if the instances were given different places.
- `describe` puts weighted versions last, in their originals' order, with no examples beneath. It still warns if one of their searches gave up, and says how many starts that leaves out. With a tolerance, it ends with the recommended row, or says to search with no estimate, or on an instance that was cut short or has no goal, that nothing can be recommended. It says to round each guess down just if it recommends a weighted version whose factor isn't a whole number.
- On an instance that was cut short, `describe` writes each percent under "longer" as in "at least 0%". A "-" stays as it is.
- `describe` shows the worst overestimate, the first inconsistent step and the worst detour of each estimate and the combination, and leaves out the middle of a route of more than ten moves. It keeps the move where a detour's two routes first part.
