# Reviews

## 2027-01-09, at e99183a
**No bug found.**

### What was tried
All of it was from programs outside the project, which added the package with `stet add`.
- 100,000 random instances of up to 10 states, against a separate model with exact fractions. They had every option, ties, free moves, no goal, no estimates, and costs, guesses and tolerances up to the largest Int. Verdicts, overestimates, searches, scales, promises, weights, names, recommendations and summaries all agreed.
- On those, a search from every live state with each weight that's a ratio. It kept within the limit, whether the scaled guesses were rounded down or left as exact fractions.
- Road maps of up to 490,000 states, a corridor of a million, a map whose moves are all free, 1,200 states that all lead to each other, 40 estimates at once, and an endless instance. None took more than a few seconds or about 550 MB.
- Text and list states, empty and look-alike names, README.md's example, and a release of a calling program.

### For the owner to decide
Each of these follows the rules as they're written, but could hurt a user. The start is 0, the goal is 9, and a guess that isn't given is 0.

1. **A weight that was rounded up can fail in a route finder that rounds its guesses to the nearest.** Moves: 0 to 1 (1), 1 to 9 (9), 0 to 9 (11). `a` guesses 16 at 1, with tolerance 0 and 1 place. The exact weight is 9/16, and the text says "use a * 0.6", since 9.6 rounds down to 9. With a guess of 10 there, the search returns 11 and not 10. Both 9/16 and 0.5 would be safe however the guess was rounded. The text doesn't say to round down. Should it, or should a weight never go up?
2. **With 0 places, a nearly right estimate can be thrown away without a word.** Moves: 0 to 1 (10), 1 to 9 (10), 0 to 2 (1), 2 to 3 (1), 3 to 9 (100). `a` guesses 11 at 1, and 100 at 2 and 3, with tolerance 5. With no places, `a * 21/22` is recommended, and saves 50%. With 0 places, the text says "use a * 0", which saves nothing. Should it say that more places would help?
3. **A recommendation's name can be misread.** An estimate named "dx + dy" gives "use dx + dy * 0.70", which reads as if only dy were scaled. And if the user also supplies an estimate named "a * 2", "use a * 2" can mean either of two rows. `findings_for` with the recommended name then returned the supplied one, which overestimated, while the recommended one was consistent. Should such a name be bracketed, and a clash be marked or refused?
4. **Neither `max_states` nor `max_reopenings` keeps a search's memory small.** This input was built for the purpose, and its goal is a state of its own. For each i from 1 to k, the start leads to a state at cost i, which leads to one hub at cost 2(k − i) + 1. The hub leads to k more states at cost 1, and each of those to the goal at cost 10k. The estimate guesses 3k at the first k states and 10k at the last k, so it's admissible. With default options, k = 5,000 takes 790 MB. k = 10,000, which is 20,003 states and 40,000 moves, takes 3.1 GB and 5 s, against 13 MB with `reopens` off. README.md leads a user to expect about 60 bytes a move.
