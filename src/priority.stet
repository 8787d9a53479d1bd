// Decides which of an event's transitions are taken, for all answers of the guards at once.
part proofs/priority

import ./chart { Answers, Transition, holds }
import ./diagram { Diagram, result_at }

// `taken` is what an event takes, if the active states have `candidates` for it.
pub spec fn is_right_choice(
  transitions: [Transition],
  candidates: [Size],
  answers: Answers,
  taken: [Size],
) -> Bool {
  (every number in taken { is_picked(transitions, candidates, answers, number) })
    // They're in the order of their regions, and no two clash.
    and (every later in 0..taken.size {
      every earlier in 0..later {
        is_written_first(transitions, taken[earlier], taken[later])
          and not do_clash(transitions, taken[earlier], taken[later])
      }
    })
    // A pick is only dropped if it clashes with what an earlier region takes.
    and (every number in candidates {
      if is_picked(transitions, candidates, answers, number) {
        taken.has(number) or any winner in taken {
          is_written_first(transitions, winner, number) and do_clash(transitions, winner, number)
        }
      }
    })
}

// A state picks its first enabled transition, unless a state inside it has an enabled one.
pub spec fn is_picked(
  transitions: [Transition],
  candidates: [Size],
  answers: Answers,
  number: Size,
) -> Bool {
  candidates.has(number)
    and is_enabled(transitions, answers, number)
    and every other in candidates {
      if is_enabled(transitions, answers, other) { not outranks(transitions, other, number) }
    }
}

pub spec fn is_enabled(transitions: [Transition], answers: Answers, number: Size) -> Bool {
  number < transitions.size and holds(transitions[number].condition, answers)
}

pub spec fn outranks(transitions: [Transition], one: Size, other: Size) -> Bool {
  if one >= transitions.size or other >= transitions.size { return false }

  (inner, outer) = (transitions[one].source, transitions[other].source)
  if inner == outer { one < other } else { outer.first <= inner.first and inner.end <= outer.end }
}

pub spec fn is_written_first(transitions: [Transition], one: Size, other: Size) -> Bool {
  one < transitions.size
    and other < transitions.size
    and transitions[one].source.first < transitions[other].source.first
}

// Two transitions clash if some state is among those that each of them leaves.
pub spec fn do_clash(transitions: [Transition], one: Size, other: Size) -> Bool {
  one < transitions.size
    and other < transitions.size
    and transitions[one].route is some(first)
    and transitions[other].route is some(second)
    and max(first.leaves.first, second.leaves.first) < min(first.leaves.end, second.leaves.end)
}

// Which transitions are taken, for each answer of the guards.
pub type Decision = Diagram<List<Size>>

pub fn decide(transitions: [Transition], candidates: [Size]) -> Decision {
  claim every answers: Answers {
    result_at(result.nodes, result.top, answers) is some(taken)
      and is_right_choice(transitions, candidates, answers, taken)
  }

  // Nothing is taken over an inner state's enabled transition, or an earlier one of its own state.
  claim every answers: Answers {
    result_at(result.nodes, result.top, answers) is some(taken) and every number in taken {
      every other in candidates {
        if holds(transitions[other].condition, answers) {
          (inner, outer) = (transitions[other].source, transitions[number].source)
          not (outer.first < inner.first and inner.end <= outer.end)
            and (inner != outer or number <= other)
        }
      }
    }
  }

  // An event isn't lost while a transition is enabled for it.
  claim every answers: Answers {
    if any number in candidates { is_enabled(transitions, answers, number) } {
      result_at(result.nodes, result.top, answers) is some(taken) and taken.size > 0
    }
  }

  var choices = diagram.new<Choice>()
  var top = choices.leaf(Choice {})
  turns = in_turn(transitions, candidates)
  for at, candidate in turns {
    invariant every answers: Answers {
      result_at(choices.nodes, top, answers) is some(choice)
        and is_right_so_far(transitions, turns[..at], answers, choice)
    }

    var next = diagram.new<Choice>()
    if_enabled = next.add_changed(choices, top, choice => choice.offered(transitions, candidate))
    if_disabled = next.add_changed(choices, top, choice => choice)
    next_top = next.when(transitions[candidate].condition, if_enabled, if_disabled)
    prove every answers: Answers {
      result_at(next.nodes, next_top, answers) is some(choice)
        and is_right_so_far(transitions, turns[..at] + [candidate], answers, choice)
    } by {
      if result_at(choices.nodes, top, answers) is some(before)
          and result_at(next.nodes, next_top, answers) is some(after) {
        one_more_turn(transitions, turns[..at], candidate, answers, before, after)
      }
    }

    top = next_top
    choices = next
  }

  prove every answers: Answers {
    result_at(choices.nodes, top, answers) is some(choice)
      and is_right_choice(transitions, candidates, answers, choice.taken)
  } by {
    if result_at(choices.nodes, top, answers) is some(choice) {
      order_is_ignored(transitions, turns, candidates, answers, choice.taken)
    }
  }

  var decision = diagram.new<List<Size>>()
  decision_top = decision.add_changed(choices, top, choice => choice.taken)
  decision.into_diagram(decision_top)
}

// The decision so far, as the enabled transitions are offered one by one in `in_turn`'s order.
data Choice {
  taken: List<Size> = [],
  // States with a lower number than this can't react any more. Any of them that's still to be
  // offered has had an enabled transition already, either of its own or inside it.
  silenced_below: Size = 0,
}

// Inner states come before the states around them, and earlier regions before later ones. One
// state's transitions come as they're written.
fn in_turn(transitions: [Transition], candidates: [Size]) -> List<Size> {
  require every number in candidates { number < transitions.size }
  claim is_permutation(result, candidates)
  claim every later in 0..result.size {
    every earlier in 0..later { may_precede(transitions, result[earlier], result[later]) }
  }

  candidates.sorted_by(candidate => {
    source = transitions[candidate].source
    (source.end, -source.first, candidate)
  })
}

fn Choice.offered(self, transitions: [Transition], enabled: Size) -> Choice {
  // These let `decide`'s proof see that the call returns. A list has room for 2^48 items.
  require enabled < transitions.size and @taken.size < 1 << 48
  require every earlier in @taken { earlier < transitions.size }
  claim is_offered(transitions, enabled, self, result)

  offered = transitions[enabled]
  if offered.source.first < @silenced_below { return self }

  // Even if it loses a clash, an enabled transition keeps its parents from reacting.
  var after = Choice { ..self, silenced_below: offered.source.first + 1 }
  if not @taken.any(earlier => clash(transitions[earlier], offered)) { after.taken.push(enabled) }
  after
}

// Two transitions can't both be taken if they would exit the same state.
fn clash(a: Transition, b: Transition) -> Bool {
  a.route is some(first) and b.route is some(second) and first.leaves.overlaps(second.leaves)
}
