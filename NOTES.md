# Notes

## Open questions about the spec
- Does the rule for forgotten braces look past a closing brace, which "isn't an item"? It's taken
  not to. A state that's the last in its parent has no next item, however the lines after the
  parent's brace are indented.
- Does an item still begin its line if a `;` stands before it there? For the item after a state
  without braces it's taken to, since a `;` between them "makes no difference". Its indentation is
  what comes before the `;`. A state with a `;` before it doesn't begin its line.

## Rules that must always hold
1. An inner state's enabled transition always takes priority over its parent's.
2. Exits run from the inside out, and entries from the outside in. Every step ends in a legal
   combination, whatever it resumes.
3. States are merged only when their guards, actions and destinations are equivalent for every
   event, and the same tags are true in them. States that are equivalent in that way are always
   merged.
4. The generated functions run just the actions that the chart asks for, in its order, whatever
   events arrive and whatever the guards answer.
5. The table lists every reachable combination once, with what its inactive states remember, under
   the number that the generated code holds while the chart is in it.
6. A chart with a mistake is refused with its line, and no code is written. The slips that README.md
   lists are mistakes.
7. No event runs the chart's own entry or exit actions, in any state, whatever the guards answer.
8. A state with history that's entered with no target inside it resumes just what was active at its
   last exit, whatever events came between, unless it was told to forget.
9. After the start and after every event, a tag's function is true just when some active state has
   that tag. During an event, it answers as it did before that event.
10. Adding a tag never changes which actions run, or their order.

## Other rules
- Guards are asked in the order in which they first appear, even where another order would give far
  less code. The owner has decided that the promise matters more.
- The output language is a small subset of C, so that a device's own compiler takes it.
- An enabled transition in any one region silences the parallel state's own, even if it has no
  target or loses a clash.
- If two regions react to one event, and one of them leaves the other, the region that's written
  first wins, and the other transition is dropped. One with no target never clashes.
- A transition between a state and its own child or parent exits and enters the outer state again.
  The chart itself is no such state.
- Guards are taken to be independent. A combination counts as reachable if any answers lead to it.
- Equivalence goes by meaning: `[not (a or b)]` matches `[not b and not a]`, and an exit action
  matches a transition's action of the same name.
- A case whose `if`s would be nested more than 62 deep, past what C99 promises, uses jumps instead.
- State 0 is the start. The same chart always gets the same numbers, but an edit may change them.
- The state variable is the smallest unsigned type that fits, and is set after the actions have run.
- The chart itself may have transitions, which apply in every state, and entry actions, which run
  at the start. It's never exited, so exit actions of its own never run.
- Sibling states need different names. `entry` and `exit` may be repeated, and add up.
- A state remembers even when it's exited along with a state around it, and keeps that when an outer
  state's history goes unused. If both have history, each has its own clause in the table.
- A tag may cost state numbers. The owner has decided that combinations whose tags differ, now or
  after any events, stay apart.
- Only which tags are true counts for merging, and not which states have them, in what order or how
  often. A tag that's never true gets its function, and no warning of its own.
- `deep` and `afresh` stand on the same line as the word before them.
- A line may be broken after a comma or inside a condition. `not` binds tightest, and `or` loosest.
- Only the first mistake that's found is reported. A state's closing brace is where `history` with
  no states inside is found, and then where `initial` is looked up. Targets are looked up after the
  whole chart has been read. Warnings don't change the exit code.
- The target of the chart's own transition is looked for among the top-level states first.
- The file that `--out` names is replaced whole or not at all, and may not be the chart. A file
  with just the chart's bytes counts as the chart, since that's all that a pipe can show.
