// Decides which of an event's enabled transitions are taken.
import ./chart { Transition }

// The decision so far, as the enabled transitions are offered one by one in `in_turn`'s order.
pub data Choice {
  taken: List<Size> = [],
  // States with a lower number than this can't react any more. Any of them that's still to be
  // offered has had an enabled transition already, either of its own or inside it.
  silenced_below: Size = 0,
}

// Inner states come before the states around them, and earlier regions before later ones. One
// state's transitions keep their order.
pub fn in_turn(transitions: [Transition], candidates: [Size]) -> List<Size> {
  candidates.sorted_by(candidate => {
    source = transitions[candidate].source
    (source.end, -source.first)
  })
}

pub fn Choice.offer(edit self, transitions: [Transition], enabled: Size) {
  offered = transitions[enabled]
  if offered.source.first < @silenced_below { return }

  // Even if it loses a clash, an enabled transition keeps its parents from reacting.
  @silenced_below = offered.source.first + 1
  if not @taken.any(earlier => clash(transitions[earlier], offered)) { @taken.push(enabled) }
}

// Two transitions can't both be taken if they would exit the same state.
fn clash(a: Transition, b: Transition) -> Bool {
  a.route is some(first)
    and b.route is some(second)
    and (first.leaves.covers(second.leaves) or second.leaves.covers(first.leaves))
}
