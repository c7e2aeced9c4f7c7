# Reviews

## 2027-01-09, at e99183a
**No bug found.**

### What was tried
All of it was from programs outside the project, which added the package with `stet add`.
- 100,000 random instances of up to 10 states, against a separate model with exact fractions. They had every option, ties, free moves, no goal, no estimates, and costs, guesses and tolerances up to the largest Int. Verdicts, overestimates, searches, scales, promises, weights, names, recommendations and summaries all agreed.
- On those, a search from every live state with each weight that's a ratio. It kept within the limit, whether the scaled guesses were rounded down or left as exact fractions.
- Road maps of up to 490,000 states, a corridor of a million, a map whose moves are all free, 1,200 states that all lead to each other, 40 estimates at once, and an endless instance. None took more than a few seconds or about 550 MB.
- Text and list states, empty and look-alike names, README.md's example, and a release of a calling program.

### For the owner to decide
Each of these follows the rules as they're written, but could hurt a user. The start is 0, the goal is 9, and a guess that isn't given is 0.

1. **A weight that was rounded up can fail in a route finder that rounds its guesses to the nearest.** Moves: 0 to 1 (1), 1 to 9 (9), 0 to 9 (11). `a` guesses 16 at 1, with tolerance 0 and 1 place. The exact weight is 9/16, and the text says "use a * 0.6", since 9.6 rounds down to 9. With a guess of 10 there, the search returns 11 and not 10. Both 9/16 and 0.5 would be safe however the guess was rounded. The text doesn't say to round down. Should it, or should a weight never go up?
2. **With 0 places, a nearly right estimate can be thrown away without a word.** Moves: 0 to 1 (10), 1 to 9 (10), 0 to 2 (1), 2 to 3 (1), 3 to 9 (100). `a` guesses 11 at 1, and 100 at 2 and 3, with tolerance 5. With no places, `a * 21/22` is recommended, and saves 50%. With 0 places, the text says "use a * 0", which saves nothing. Should it say that more places would help?
3. **A recommendation's name can be misread.** An estimate named "dx + dy" gives "use dx + dy * 0.70", which reads as if only dy were scaled. And if the user also supplies an estimate named "a * 2", "use a * 2" can mean either of two rows. `findings_for` with the recommended name then returned the supplied one, which overestimated, while the recommended one was consistent. Should such a name be bracketed, and a clash be marked or refused?
4. **Neither `max_states` nor `max_reopenings` keeps a search's memory small.** This input was built for the purpose, and its goal is a state of its own. For each i from 1 to k, the start leads to a state at cost i, which leads to one hub at cost 2(k − i) + 1. The hub leads to k more states at cost 1, and each of those to the goal at cost 10k. The estimate guesses 3k at the first k states and 10k at the last k, so it's admissible. With default options, k = 5,000 takes 790 MB. k = 10,000, which is 20,003 states and 40,000 moves, takes 3.1 GB and 5 s, against 13 MB with `reopens` off. README.md leads a user to expect about 60 bytes a move.

## 2027-01-09, at dff3c05
**No bug found.** This review looked where the one above didn't: at the text, at other types of state, and at the ways that a caller builds and runs the package.

### What was tried
All of it was from programs outside the project, which added the package with `stet add`.
- The text of `describe` on 6,000 random instances of up to 144 states, against a separate model: every cell of the table, every sentence, and the routes with their middles left out. 1,277 of the instances were cut short, and some searches gave up. All agreed.
- One map of 160,000 states in 17 encodings, including tuples, optionals, variants, a recursive type, nested lists, `Frozen`, i128, and Ints that differ only in their high bits. Each gave the same text and summary, in under 2 s.
- Releases of callers with five of those types, `stet prove deps`, and audits inside a caller's own tests. As JavaScript and as Wasm, the text was the same, and so were numbers too wide for a float.
- 2,000 audits in tasks, a report shared by tasks, an estimate that reads an earlier report, and a summary of a million reports.
- Moves and guesses that carry tables of 500,000 entries, names with wide or control characters, and the messages for no starts and for extreme costs and guesses.
- The 15-puzzle as a `List<Int>`, with the default `max_states`. It stopped in 3 s, at 1.1 GB.

### For the owner to decide
These follow the rules as they're written, and the four above are still open. The start is 0, the goal is 9, and a guess that isn't given is 0, unless it says otherwise.

5. **The recommendation can be worse than using no estimate.** Moves: 0 to 1 (1), 0 to 2 (3), 1 to 2 (1), 2 to 3 (1), 3 to 9 (10). `a` guesses 12 at 1, with tolerance 0. The text says "use a", which expands 6 states, against 4 with no estimate. The table does show a saving of -50%, but a caller of `recommended()` has to look for that. It happened in 95 of the 2,611 random instances that had a recommendation. Should the search with no estimate be a candidate too?
6. **With `reopens` off, the advice depends on the unit of cost.** Take the 8-puzzle from 867254301, with the Manhattan distance and tolerance 50. If a move costs 1, there's no weighted version, and the recommendation expands 6,744 states. If every cost and guess is doubled, the weight is 3/2, and it expands 566. Each move's allowance is rounded down, so where moves cost 1, no tolerance under 100 buys anything. Should the text or README.md suggest a finer unit?
7. **On an instance that was cut short, "longer" can show 0% for a route that's five times too long.** Moves: 0 to 9 (10), 0 to 1 (1), 1 to 9 (1). `a` guesses 100 at 1. With `max_states` 1, the outcome is `:found(10)`, and the row shows 0 detours and 0% longer. Explored completely, it shows 400%. The text says that nothing is certified, but not that this column counts only explored routes. Should it show "at least 0%", as the scale shows "at most"?
8. **Combining can be credited with a saving that one member makes alone.** Take the moves of 5, and add 4 to 9 (5), 4 to 5 (1) and 5 to 6 (1). The starts are 0 and 4, and `max_reopenings` is 0. `a` guesses 12 at 1 and 100 at 5, and `z` guesses 0 everywhere, so their combination is just `a`. The text says "Combined, they take 1 expansion. The best alone, z, takes 3.", and that this leaves out 1 start. On the start that it does count, `a` alone takes 1 too. `z` is best because it finished from the start that's left out. Should the gain be against the best member on the starts that it counts?
