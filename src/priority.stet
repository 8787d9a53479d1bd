// Decides which of an event's transitions are taken, for all answers of the guards at once.
//
// Here `taken` means the transitions that the chart's rules choose. A decision doesn't list
// those, but `stand_ins` for them, which have the same effect.
part proofs/priority

import ./chart { Answers, Transition, holds }
import ./diagram { Diagram, Diagrams, result_at }

// `taken` is what an event takes, if the active states have `candidates` for it.
pub spec fn is_right_choice(
  transitions: [Transition],
  candidates: [Size],
  answers: Answers,
  taken: [Size],
) -> Bool {
  (every number in taken { is_picked(transitions, candidates, answers, number) })
    // They're in the order of their regions, and no two clash.
    and (every later in 0..taken.size {
      every earlier in 0..later {
        is_written_first(transitions, taken[earlier], taken[later])
          and not do_clash(transitions, taken[earlier], taken[later])
      }
    })
    // A pick is only dropped if it clashes with what an earlier region takes.
    and (every number in candidates {
      if is_picked(transitions, candidates, answers, number) {
        taken.has(number) or any winner in taken {
          is_written_first(transitions, winner, number) and do_clash(transitions, winner, number)
        }
      }
    })
}

// A state picks its first enabled transition, unless a state inside it has an enabled one.
pub spec fn is_picked(
  transitions: [Transition],
  candidates: [Size],
  answers: Answers,
  number: Size,
) -> Bool {
  candidates.has(number)
    and is_enabled(transitions, answers, number)
    and every other in candidates {
      if is_enabled(transitions, answers, other) { not outranks(transitions, other, number) }
    }
}

pub spec fn is_enabled(transitions: [Transition], answers: Answers, number: Size) -> Bool {
  number < transitions.size and holds(transitions[number].condition, answers)
}

pub spec fn outranks(transitions: [Transition], one: Size, other: Size) -> Bool {
  if one >= transitions.size or other >= transitions.size { return false }

  (inner, outer) = (transitions[one].source, transitions[other].source)
  if inner == outer { one < other } else { outer.first <= inner.first and inner.end <= outer.end }
}

pub spec fn is_written_first(transitions: [Transition], one: Size, other: Size) -> Bool {
  one < transitions.size
    and other < transitions.size
    and transitions[one].source.first < transitions[other].source.first
}

// Two transitions clash if some state is among those that each of them leaves.
pub spec fn do_clash(transitions: [Transition], one: Size, other: Size) -> Bool {
  one < transitions.size
    and other < transitions.size
    and transitions[one].route is some(first)
    and transitions[other].route is some(second)
    and max(first.leaves.first, second.leaves.first) < min(first.leaves.end, second.leaves.end)
}

// Nothing is taken over an inner state's enabled transition, or an earlier one of its own state.
pub proof fn inner_state_wins(
  transitions: [Transition],
  candidates: [Size],
  answers: Answers,
  taken: [Size],
) {
  require is_right_choice(transitions, candidates, answers, taken)
  claim every number in taken {
    every other in candidates {
      if other < transitions.size and holds(transitions[other].condition, answers) {
        (inner, outer) = (transitions[other].source, transitions[number].source)
        not (outer.first < inner.first and inner.end <= outer.end)
          and (inner != outer or number <= other)
      }
    }
  }
}

// An event isn't lost while a transition is enabled for it.
pub proof fn event_is_not_lost(
  transitions: [Transition],
  candidates: [Size],
  answers: Answers,
  taken: [Size],
  enabled: Size,
) {
  require is_right_choice(transitions, candidates, answers, taken)
  require candidates.has(enabled) and is_enabled(transitions, answers, enabled)
  claim taken.size > 0
  decreases (transitions[enabled].source.end - transitions[enabled].source.first, enabled)

  if candidates.first_where(other => {
    is_enabled(transitions, answers, other) and outranks(transitions, other, enabled)
  }) is some(other) {
    event_is_not_lost(transitions, candidates, answers, taken, other)
  }
}

// The stand-ins are candidates that can be taken together. They have just the routes of `taken`,
// and just its actions, in the same order.
pub spec fn stand_for(
  transitions: [Transition],
  candidates: [Size],
  stand_ins: [Size],
  taken: [Size],
) -> Bool {
  (every number in stand_ins { number < transitions.size and candidates.has(number) })
    and (every later in 0..stand_ins.size {
      every earlier in 0..later {
        not do_clash(transitions, stand_ins[earlier], stand_ins[later])
      }
    })
    and stand_ins.filter_map(number => transitions.get(number)?.route)
      == taken.filter_map(number => transitions.get(number)?.route)
    and stand_ins.flat_map(number => transitions.get(number)?.actions else [])
      == taken.flat_map(number => transitions.get(number)?.actions else [])
}

// A state that begins inside another ends there too, as in any chart.
pub spec fn are_nested(transitions: [Transition]) -> Bool {
  every outer in transitions {
    every inner in transitions {
      if outer.source.first < inner.source.first < outer.source.end {
        inner.source.end <= outer.source.end
      }
    }
  }
}

// Stand-ins for the transitions that are taken, for each answer of the guards. If it listed those
// themselves, every region that reacts would double its size, even if they all did the same thing.
pub type Decision = Diagram<List<Size>>

pub spec fn is_decided(transitions: [Transition], candidates: [Size], decision: Decision) -> Bool {
  every answers: Answers {
    result_at(decision.nodes, decision.top, answers) is some(stand_ins) and any taken: List<Size> {
      is_right_choice(transitions, candidates, answers, taken)
        and stand_for(transitions, candidates, stand_ins, taken)
    }
  }
}

// `ever_taken` has each candidate that's taken for some answers of the guards. The decision can't
// show that, since it only has their stand-ins.
pub data Decided { decision: Decision, ever_taken: List<Size> }

pub fn decide(transitions: [Transition], candidates: [Size]) -> Decided {
  proved require are_nested(transitions)
  claim is_decided(transitions, candidates, result.decision)

  turns = in_turn(transitions, candidates)
  limits = silence_limits(transitions, turns)
  var choices = Choices(), by_actions = Map<List<Size>, Size>(), ever_taken = List<Size>()
  for at, candidate in turns {
    invariant are_by_actions(transitions, turns, by_actions)
    invariant are_right_so_far(transitions, turns, at, choices)

    stand_in = stand_in_for(transitions, candidate, edit by_actions)
    next = choices.after_turn(transitions, candidate, stand_in, limits[at])
    proof choices_stay_right(transitions, turns, at, stand_in, limits[at], choices, next)
    choices = next
    if choices.can_take_latest() { ever_taken.push(candidate) }
  }

  decision = choices.decision()
  proof choices_decide(transitions, turns, candidates, choices, decision)
  Decided { decision, ever_taken }
}

// The choice so far, for each answer of the guards.
data Choices { store: Diagrams<Choice>, top: Size }

// Before the first turn, nothing is chosen.
fn Choices.new() -> Choices {
  claim every answers: Answers { choice_at(result, answers) == Choice {} }

  var store = diagram.new<Choice>()
  top = store.leaf(Choice {})
  Choices { store, top }
}

// Offers the candidate for those answers that enable it, and passes it over for the others.
fn Choices.after_turn(
  self,
  transitions: [Transition],
  candidate: Size,
  stand_in: Size?,
  limit: Size,
) -> Choices {
  proved require can_offer(transitions, candidate, self)
  claim is_after_turn(transitions, candidate, stand_in, limit, self, result)

  // Each turn gets a new store, which drops the nodes of earlier turns. It usually ends up about as
  // large as the last one, so starting at that size saves the time of growing it.
  var store = @store.empty_like()
  if_enabled = store.add_changed(
    @store,
    @top,
    choice => choice.offered(transitions, candidate, stand_in, limit),
  )

  // This only saves time. A transition with no guard is never disabled, so `when` would ignore the
  // second copy.
  condition = transitions[candidate].condition
  if condition is :all(parts) and parts.is_empty() { return Choices { store, top: if_enabled } }

  if_disabled = store.add_changed(@store, @top, choice => choice.passed(limit))
  top = store.when(condition, if_enabled, if_disabled)
  Choices { store, top }
}

// Whether some answers of the guards take the transition that has just had its turn.
fn Choices.can_take_latest(self) -> Bool { @store.can_give(@top, choice => choice.took_latest) }

// After the last turn, only the stand-ins matter.
fn Choices.decision(self) -> Decision {
  claim every answers: Answers {
    choice_at(self, answers) is some(choice)
      and result_at(result.nodes, result.top, answers) == some(choice.stand_ins)
  }

  var store = diagram.new<List<Size>>()
  top = store.add_changed(@store, @top, choice => choice.stand_ins)
  store.into_diagram(top)
}

// The decision so far, as the enabled transitions are offered one by one in `in_turn`'s order.
// Each different one is a leaf of a diagram, so it mustn't keep what can't matter any more.
data Choice {
  stand_ins: List<Size> = [],
  // States with a lower number than this can't react any more. Any of them that's still to be
  // offered has had an enabled transition already, either of its own or inside it.
  silenced_below: Size = 0,
  // Whether the transition that has just had its turn is taken. Only `can_take_latest` reads this,
  // which would otherwise need a diagram of its own for every turn.
  took_latest: Bool = false,
}

// A transition with a target stands for itself. For one without, the first with the same actions
// will do, and it needs no stand-in if it has no actions either.
fn stand_in_for(
  transitions: [Transition],
  candidate: Size,
  edit by_actions: Map<List<Size>, Size>,
) -> Size? {
  Transition { route, actions, .. } = transitions[candidate]
  if route is not none { return candidate }
  if actions.is_empty() { return none }
  by_actions.get_or_insert(actions, candidate)
}

// Inner states come before the states around them, and earlier regions before later ones. One
// state's transitions come as they're written.
fn in_turn(transitions: [Transition], candidates: [Size]) -> List<Size> {
  require every number in candidates { number < transitions.size }
  claim is_permutation(result, candidates)
  claim every later in 0..result.size {
    every earlier in 0..later { may_precede(transitions, result[earlier], result[later]) }
  }

  candidates.sorted_by(candidate => {
    source = transitions[candidate].source
    (source.end, -source.first, candidate)
  })
}

// For each turn, the most that `silenced_below` needs to be after it. That's enough to silence its
// own state or the innermost one around it, whichever is the first to have another turn. Any more
// would tell choices apart by which of the finished regions was the last to be enabled.
fn silence_limits(transitions: [Transition], turns: [Size]) -> List<Size> {
  proved require are_nested(transitions) and are_in_turn(transitions, turns)
  claim result.size == turns.size
  claim every at, limit in result { is_high_enough(transitions, turns, at, limit) }

  var limits = List<Size>.filled(turns.size, 0), around = List<Size>()
  for at, candidate in reverse turns {
    invariant if at == turns.size {
      around.is_empty()
    } else {
      are_around(transitions, turns, at, transitions[turns[at]].source.end, around)
    }

    source = transitions[candidate].source
    while around.last() is some(state) and state >= source.end {
      invariant are_around(transitions, turns, at + 1, source.end, around)

      _ = around.pop()
    }

    if around.last() is some(innermost) { limits[at] = innermost + 1 }
    around.push(source.first)
  }

  limits
}

// The choice after the turn of a transition that isn't enabled, or whose state is silenced.
fn Choice.passed(self, limit: Size) -> Choice {
  Choice { stand_ins: @stand_ins, silenced_below: min(@silenced_below, limit) }
}

fn Choice.offered(
  self,
  transitions: [Transition],
  enabled: Size,
  stand_in: Size?,
  limit: Size,
) -> Choice {
  // These let `after_turn`'s proof see that the call returns. A list has room for 2^48 items.
  require enabled < transitions.size and @stand_ins.size < 1 << 48
  require every earlier in @stand_ins { earlier < transitions.size }
  claim is_offered(transitions, enabled, stand_in, limit, self, result)

  offered = transitions[enabled]
  var after = @passed(limit)
  if offered.source.first < @silenced_below { return after }

  // Even if it loses a clash, an enabled transition keeps its parents from reacting.
  after.silenced_below = min(offered.source.first + 1, limit)
  after.took_latest = not @stand_ins.any(earlier => clash(transitions[earlier], offered))
  if after.took_latest and stand_in is some(number) { after.stand_ins.push(number) }
  after
}

// Two transitions can't both be taken if they would exit the same state.
fn clash(a: Transition, b: Transition) -> Bool {
  a.route is some(first) and b.route is some(second) and first.leaves.overlaps(second.leaves)
}
