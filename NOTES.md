# Notes

## Open questions about the spec
- **What is an instance?** Taken to be one set of moves and goals with its sample starts, and every state that those starts lead to. To have each start certified or not by itself, make an instance of each.
- **What is combining?** Taken to be the highest of the guesses, among the estimates that weren't caught overestimating. Adding estimates up is safe only for some problems, so a user who wants that offers the sum as one more candidate.
- **Which search?** A*. It reopens a state when it finds a cheaper way there, unless the user turns that off.
- **May an estimate be negative?** Taken as no. A negative guess at a goal never overestimates, yet it can end a search on a longer route, so a certificate would mislead. The audit is refused, and names the state.

## Rules that must always hold
1. Every overestimate comes with a real path to a goal that costs less than the estimate.
2. A state that can't reach a goal never counts as an overestimate.
3. An estimate is certified for an instance only when that instance was explored completely.
4. Nothing is missed: a certified estimate never exceeds the cost of any route to a goal, and every explored step that is inconsistent is listed.
5. An estimate that is scaled by its safe factor never overestimates, and no larger factor is safe.
6. A search is said to have returned a longer route only if it really did, and a cheaper route from the same start is shown.
