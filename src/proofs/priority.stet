// Why offering the transitions in turn makes the right choice.
part of priority

spec fn may_precede(transitions: [Transition], one: Size, other: Size) -> Bool {
  one < transitions.size
    and other < transitions.size
    and transitions[one].source.end <= transitions[other].source.end
    and not outranks(transitions, other, one)
}

spec fn are_in_turn(transitions: [Transition], turns: [Size]) -> Bool {
  (every number in turns { number < transitions.size }) and every later in 0..turns.size {
    every earlier in 0..later { may_precede(transitions, turns[earlier], turns[later]) }
  }
}

// The limit is above every state that has a later turn, unless that lies after this turn's state.
spec fn is_high_enough(transitions: [Transition], turns: [Size], at: Int, limit: Int) -> Bool {
  0 <= at < turns.size and turns[at] < transitions.size and every later in at + 1..turns.size {
    turns[later] < transitions.size
      and if transitions[turns[later]].source.first < transitions[turns[at]].source.end {
        transitions[turns[later]].source.first < limit
      }
  }
}

// `around` is sorted, and has only states of the turns from `first` on, with all those below `end`.
spec fn are_around(
  transitions: [Transition],
  turns: [Size],
  first: Int,
  end: Int,
  around: [Size],
) -> Bool {
  0 <= first <= turns.size
    and (every number in turns { number < transitions.size })
    and (every later in 0..around.size {
      every earlier in 0..later { around[earlier] <= around[later] }
    })
    and (every state in around {
      any at in first..turns.size { transitions[turns[at]].source.first == state }
    })
    and every at in first..turns.size {
      if transitions[turns[at]].source.first < end {
        around.has(transitions[turns[at]].source.first)
      }
    }
}

spec fn are_by_actions(
  transitions: [Transition],
  turns: [Size],
  by_actions: Map<List<Size>, Size>,
) -> Bool {
  every actions, number in by_actions {
    number < transitions.size
      and turns.has(number)
      and transitions[number].route is none
      and transitions[number].actions == actions
  }
}

spec fn is_stand_in(transitions: [Transition], turns: [Size], stand_in: Size?, of: Size) -> Bool {
  of < transitions.size
    and if stand_in is some(number) {
      number < transitions.size
        and turns.has(number)
        and transitions[number].actions == transitions[of].actions
        and transitions[number].route == transitions[of].route
        and (number == of or transitions[of].route is none)
    } else {
      transitions[of].route is none and transitions[of].actions.is_empty()
    }
}

spec fn is_offered(
  transitions: [Transition],
  enabled: Size,
  stand_in: Size?,
  limit: Size,
  before: Choice,
  after: Choice,
) -> Bool {
  enabled < transitions.size
    and if transitions[enabled].source.first < before.silenced_below {
      after.stand_ins == before.stand_ins
        and after.silenced_below == min(before.silenced_below, limit)
    } else {
      after.silenced_below == min(transitions[enabled].source.first + 1, limit)
        and if stand_in is some(number)
            and not any winner in before.stand_ins { do_clash(transitions, winner, enabled) } {
              after.stand_ins == before.stand_ins + [number]
            } else {
              after.stand_ins == before.stand_ins
            }
    }
}

spec fn choice_at(choices: Choices, answers: Answers) -> Choice? {
  result_at(choices.store.nodes, choices.top, answers)
}

// Every choice meets what `Choice.offered` requires.
spec fn can_offer(transitions: [Transition], candidate: Size, choices: Choices) -> Bool {
  candidate < transitions.size and every answers: Answers {
    choice_at(choices, answers) is some(choice)
      and choice.stand_ins.size < 1 << 48
      and every number in choice.stand_ins { number < transitions.size }
  }
}

spec fn is_after_turn(
  transitions: [Transition],
  candidate: Size,
  stand_in: Size?,
  limit: Size,
  earlier: Choices,
  later: Choices,
) -> Bool {
  every answers: Answers {
    choice_at(earlier, answers) is some(before)
      and choice_at(later, answers) is some(after)
      and if is_enabled(transitions, answers, candidate) {
        is_offered(transitions, candidate, stand_in, limit, before, after)
      } else {
        after.stand_ins == before.stand_ins
          and after.silenced_below == min(before.silenced_below, limit)
      }
  }
}

// Whether a transition comes too late, since one that has had its turn is enabled and outranks it.
spec fn is_silenced(transitions: [Transition], done: [Size], answers: Answers, late: Size) -> Bool {
  late < transitions.size and any number in done {
    is_enabled(transitions, answers, number)
      and transitions[late].source.first <= transitions[number].source.first
  }
}

// `taken` is right for the first `count` turns, and the stand-ins have just its ones with targets.
spec fn is_taken_so_far(
  transitions: [Transition],
  turns: [Size],
  count: Int,
  answers: Answers,
  stand_ins: [Size],
  taken: [Size],
) -> Bool {
  0 <= count <= turns.size
    and is_right_choice(transitions, turns[..count], answers, taken)
    and stand_for(transitions, turns, stand_ins, taken)
    and taken.size <= count
    and every number in 0..transitions.size {
      if transitions[number].route is not none { stand_ins.has(number) == taken.has(number) }
    }
}

// The choice stands for what's right after `count` turns, and silences just the right ones of those
// still to come.
spec fn is_right_so_far(
  transitions: [Transition],
  turns: [Size],
  count: Int,
  answers: Answers,
  choice: Choice,
) -> Bool {
  0 <= count <= turns.size
    and choice.stand_ins.size <= count
    and (every number in choice.stand_ins { number < transitions.size })
    and (any taken: List<Size> {
      is_taken_so_far(transitions, turns, count, answers, choice.stand_ins, taken)
    })
    and every later in count..turns.size {
      turns[later] < transitions.size
        and (transitions[turns[later]].source.first < choice.silenced_below)
          == is_silenced(transitions, turns[..count], answers, turns[later])
    }
}

spec fn are_right_so_far(
  transitions: [Transition],
  turns: [Size],
  count: Int,
  choices: Choices,
) -> Bool {
  every answers: Answers {
    choice_at(choices, answers) is some(choice)
      and is_right_so_far(transitions, turns, count, answers, choice)
  }
}

spec fn is_added(
  transitions: [Transition],
  done: [Size],
  next: Size,
  answers: Answers,
  taken: [Size],
) -> Bool {
  is_enabled(transitions, answers, next)
    and not is_silenced(transitions, done, answers, next)
    and not any winner in taken { do_clash(transitions, winner, next) }
}

proof fn choice_stays_right(
  transitions: [Transition],
  done: [Size],
  next: Size,
  answers: Answers,
  taken: [Size],
) {
  require is_right_choice(transitions, done, answers, taken)
  require every number in done { may_precede(transitions, number, next) }
  claim if is_added(transitions, done, next, answers, taken) {
    is_right_choice(transitions, done + [next], answers, taken + [next])
  } else {
    is_right_choice(transitions, done + [next], answers, taken)
  }
}

proof fn one_more_stand_in(
  transitions: [Transition],
  turns: [Size],
  before: [Size],
  taken: [Size],
  stand_in: Size?,
  next: Size,
  after: [Size],
) {
  require stand_for(transitions, turns, before, taken)
  require is_stand_in(transitions, turns, stand_in, next)
  require not any winner in before { do_clash(transitions, winner, next) }
  require if stand_in is some(number) { after == before + [number] } else { after == before }
  claim stand_for(transitions, turns, after, taken + [next])
}

proof fn one_more_turn(
  transitions: [Transition],
  turns: List<Size>,
  at: Size,
  stand_in: Size?,
  limit: Size,
  answers: Answers,
  before: Choice,
  after: Choice,
) {
  require at < turns.size and are_in_turn(transitions, turns)
  require is_stand_in(transitions, turns, stand_in, turns[at])
  require is_high_enough(transitions, turns, at, limit)
  require is_right_so_far(transitions, turns, at, answers, before)
  require if is_enabled(transitions, answers, turns[at]) {
    is_offered(transitions, turns[at], stand_in, limit, before, after)
  } else {
    after.stand_ins == before.stand_ins
      and after.silenced_below == min(before.silenced_below, limit)
  }

  claim is_right_so_far(transitions, turns, at + 1, answers, after)

  prove turns[..at + 1] == turns[..at] + [turns[at]]
  prove every taken: List<Size> {
    if is_taken_so_far(transitions, turns, at, answers, before.stand_ins, taken) {
      any more: List<Size> {
        is_taken_so_far(transitions, turns, at + 1, answers, after.stand_ins, more)
      }
    }
  } by {
    choice_stays_right(transitions, turns[..at], turns[at], answers, taken)
    if is_added(transitions, turns[..at], turns[at], answers, taken) {
      more: List<Size> = taken + [turns[at]]
      one_more_stand_in(
        transitions,
        turns,
        before.stand_ins,
        taken,
        stand_in,
        turns[at],
        after.stand_ins,
      )
      prove is_taken_so_far(transitions, turns, at + 1, answers, after.stand_ins, more)
    }
  }
}

proof fn choices_stay_right(
  transitions: [Transition],
  turns: List<Size>,
  at: Size,
  stand_in: Size?,
  limit: Size,
  earlier: Choices,
  later: Choices,
) {
  require at < turns.size and are_in_turn(transitions, turns)
  require is_stand_in(transitions, turns, stand_in, turns[at])
  require is_high_enough(transitions, turns, at, limit)
  require are_right_so_far(transitions, turns, at, earlier)
  require is_after_turn(transitions, turns[at], stand_in, limit, earlier, later)
  claim are_right_so_far(transitions, turns, at + 1, later)

  prove every answers: Answers {
    choice_at(later, answers) is some(choice)
      and is_right_so_far(transitions, turns, at + 1, answers, choice)
  } by {
    if choice_at(earlier, answers) is some(before) and choice_at(later, answers) is some(after) {
      one_more_turn(transitions, turns, at, stand_in, limit, answers, before, after)
    }
  }
}

proof fn all_turns_decide(
  transitions: [Transition],
  turns: [Size],
  candidates: [Size],
  answers: Answers,
  choice: Choice,
) {
  require is_permutation(turns, candidates)
  require is_right_so_far(transitions, turns, turns.size, answers, choice)
  claim any taken: List<Size> {
    is_right_choice(transitions, candidates, answers, taken)
      and stand_for(transitions, candidates, choice.stand_ins, taken)
  }
}

proof fn choices_decide(
  transitions: [Transition],
  turns: [Size],
  candidates: [Size],
  choices: Choices,
  decision: Decision,
) {
  require is_permutation(turns, candidates)
  require are_right_so_far(transitions, turns, turns.size, choices)
  require every answers: Answers {
    choice_at(choices, answers) is some(choice)
      and result_at(decision.nodes, decision.top, answers) == some(choice.stand_ins)
  }

  claim is_decided(transitions, candidates, decision)

  prove every answers: Answers {
    choice_at(choices, answers) is some(choice) and any taken: List<Size> {
      is_right_choice(transitions, candidates, answers, taken)
        and stand_for(transitions, candidates, choice.stand_ins, taken)
    }
  } by {
    if choice_at(choices, answers) is some(choice) {
      all_turns_decide(transitions, turns, candidates, answers, choice)
    }
  }
}

pub proof fn order_is_ignored(
  transitions: [Transition],
  turns: [Size],
  candidates: [Size],
  answers: Answers,
  taken: [Size],
) {
  require (every number in turns { candidates.has(number) })
    and (every number in candidates { turns.has(number) })
  require is_right_choice(transitions, turns, answers, taken)
  claim is_right_choice(transitions, candidates, answers, taken)
}
