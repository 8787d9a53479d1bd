# Notes

## Rules that must always hold
1. An inner state's enabled transition always takes priority over its parent's.
2. Exits run from the inside out, and entries from the outside in. Every step ends in a legal
   combination, whatever it resumes.
3. States are merged only when their guards, actions and destinations are equivalent for every
   event, and the same tags are true in them. States that are equivalent in that way are always
   merged.
4. The generated functions run just the actions that the chart asks for, in its order, whatever
   events arrive and whatever the guards answer.
5. The table lists every reachable combination once, with what its inactive states remember, under
   the number that the generated code holds while the chart is in it.
6. A chart with a mistake is refused with its line, and no code is written. The slips that README.md
   lists are mistakes.
7. No event runs the chart's own entry or exit actions, in any state, whatever the guards answer.
8. A state with history that's entered with no target inside it resumes just what was active at its
   last exit, whatever events came between, unless it was told to forget.
9. After the start and after every event, a tag's function is true just when some active state has
   that tag. During an event, it answers as it did before that event.
10. Adding a tag never changes which actions run, or their order.

## Other rules
- Sibling states need different names. `entry` and `exit` may be repeated, and add up.
- A line may be broken after a comma or inside a condition, but not before `deep` or `afresh`.
- In a condition, `not` binds tightest, and `or` loosest.
- The target of the chart's own transition is looked for among the top-level states first.
- A state remembers even when it's exited along with a state around it, and keeps that when an outer
  state's history goes unused. If both have history, each has its own clause in the table.
- Guards are taken to be independent. A combination counts as reachable if any answers lead to it.
- Merging goes by meaning. `[not (a or b)]` matches `[not b and not a]`, and an exit action matches a
  transition's action of the same name. Only which tags are true counts, and not which states have
  them, in what order or how often.
- The same chart always gets the same numbers.
- The state variable is the smallest unsigned type that fits.
- A case whose `if`s would be nested more than 62 deep, past what C99 promises, uses jumps instead.
- A tag that's never true gets its function, and no warning of its own.
- Only the first mistake that's found is reported. A state's closing brace is where `history` with
  no states inside is found, and then where `initial` is looked up. Targets are looked up after the
  whole chart has been read.
- Warnings don't change the exit code.
- To `-o`, a file with just the chart's bytes counts as the chart, since that's all that a pipe
  can show.
