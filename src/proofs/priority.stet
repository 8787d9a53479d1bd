// Why offering the transitions in turn makes the right choice.
part of priority

spec fn may_precede(transitions: [Transition], one: Size, other: Size) -> Bool {
  one < transitions.size
    and other < transitions.size
    and transitions[one].source.end <= transitions[other].source.end
    and not outranks(transitions, other, one)
}

spec fn is_offered(
  transitions: [Transition],
  enabled: Size,
  before: Choice,
  after: Choice,
) -> Bool {
  enabled < transitions.size
    and if transitions[enabled].source.first < before.silenced_below {
      after == before
    } else {
      after.silenced_below == transitions[enabled].source.first + 1
        and if any winner in before.taken { do_clash(transitions, winner, enabled) } {
          after.taken == before.taken
        } else {
          after.taken == before.taken + [enabled]
        }
    }
}

// The choice is right for the transitions that have had their turn, and silences just the states
// up to the last that had an enabled one.
spec fn is_right_so_far(
  transitions: [Transition],
  done: [Size],
  answers: Answers,
  choice: Choice,
) -> Bool {
  is_right_choice(transitions, done, answers, choice.taken)
    and choice.taken.size <= done.size
    and (choice.silenced_below == 0 or choice.taken.size > 0)
    and (every number in done {
      if is_enabled(transitions, answers, number) {
        transitions[number].source.first < choice.silenced_below
      }
    })
    and (choice.silenced_below == 0 or any number in done {
      is_enabled(transitions, answers, number)
        and transitions[number].source.first + 1 == choice.silenced_below
    })
}

proof fn one_more_turn(
  transitions: [Transition],
  done: [Size],
  next: Size,
  answers: Answers,
  before: Choice,
  after: Choice,
) {
  require is_right_so_far(transitions, done, answers, before)
  require every number in done { may_precede(transitions, number, next) }
  require if is_enabled(transitions, answers, next) {
    is_offered(transitions, next, before, after)
  } else {
    after == before
  }

  claim is_right_so_far(transitions, done + [next], answers, after)
}

pub proof fn order_is_ignored(
  transitions: [Transition],
  turns: [Size],
  candidates: [Size],
  answers: Answers,
  taken: [Size],
) {
  require (every number in turns { candidates.has(number) })
    and (every number in candidates { turns.has(number) })
  require is_right_choice(transitions, turns, answers, taken)
  claim is_right_choice(transitions, candidates, answers, taken)
}
