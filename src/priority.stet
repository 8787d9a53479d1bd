// Decides which of an event's enabled transitions are taken.
import ./chart { Transition }

// The decision so far, as the enabled transitions are offered one by one in `in_turn`'s order.
pub data Choice {
  taken: List<Size> = [],
  // States with a lower number than this can't react any more. Any of them that's still to be
  // offered has had an enabled transition already, either of its own or inside it.
  silenced_below: Size = 0,
}

// Inner states come before the states around them, and earlier regions before later ones. One
// state's transitions keep their order.
pub fn in_turn(transitions: [Transition], candidates: [Size]) -> List<Size> {
  candidates.sorted_by(candidate => {
    source = transitions[candidate].source
    (source.end, -source.first)
  })
}

pub fn Choice.offer(edit self, transitions: [Transition], enabled: Size) {
  offered = transitions[enabled]
  if offered.source.first < @silenced_below { return }

  // Even if it loses a clash, an enabled transition keeps its parents from reacting.
  @silenced_below = offered.source.first + 1
  if not @taken.any(earlier => clash(transitions[earlier], offered)) { @taken.push(enabled) }
}

// Two transitions can't both be taken if they would exit the same state.
fn clash(a: Transition, b: Transition) -> Bool {
  a.route is some(first)
    and b.route is some(second)
    and (first.leaves.covers(second.leaves) or second.leaves.covers(first.leaves))
}

spec fn is_inner(inner: Transition, outer: Transition) -> Bool {
  outer.source.first < inner.source.first and inner.source.end <= outer.source.end
}

// The transitions that are taken when it's known which are enabled. flatten.stet makes these same
// calls for all answers of the guards at once, and this is where they're proved.
pub fn choose(transitions: [Transition], candidates: [Size], enabled: Set<Size>) -> List<Size> {
  claim every taken in result { candidates.has(taken) and enabled.has(taken) }

  // An inner state's enabled transition always takes priority over its parent's.
  claim every taken in result {
    every other in candidates {
      if enabled.has(other) { not is_inner(transitions[other], transitions[taken]) }
    }
  }

  // An event isn't lost while a transition is enabled for it.
  claim every candidate in candidates {
    if enabled.has(candidate) { result.size > 0 }
  }

  var choice = Choice {}
  turns = in_turn(transitions, candidates)
  for at, candidate in turns {
    invariant every done in turns[..at] {
      if enabled.has(done) {
        transitions[done].source.first < choice.silenced_below and choice.taken.size > 0
      }
    }

    invariant choice.silenced_below == 0 or choice.taken.size > 0

    if enabled.has(candidate) { choice.offer(transitions, candidate) }
  }

  choice.taken
}
