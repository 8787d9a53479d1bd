# Notes

## Open questions about the spec
SPEC.md is silent on these. Each line says what the program does today.
- **Which tiny procedural language?** A small subset of C, so that a device's own compiler takes it.
- **Does an inner state outrank its parent across parallel regions?** Yes. An enabled transition in
  any one region silences the parallel state's own, even if it has no target or loses a clash.
- **What if two regions react to one event, and one of them leaves the other?** The region that's
  written first wins, and the other transition is dropped. One with no target never clashes.
- **Is a transition to the state's own child, or to its parent, local?** No. The outer of the two
  is exited and entered again.

## Rules that must always hold
1. An inner state's enabled transition always takes priority over its parent's.
2. Exits run from the inside out, and entries from the outside in.
3. States are merged only when their guards, actions and destinations are equivalent for every
   event, and states that are equivalent are always merged.
4. The generated functions run just the actions that the chart asks for, in its order, whatever
   events arrive and whatever the guards answer.
5. The table lists every reachable combination of states once, under the number that the generated
   code holds while the chart is in it.
6. A chart with a mistake is refused with its line, and no code is written.
