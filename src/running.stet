// Says what statements do when a device runs them. Only claims use this.
//
// Every jump goes forward, so a run passes each statement once, and either obeys or ignores it.
import ./chart { Answers }
import ./layout { Check, Statement }

pub spec type Mode =
  | obeying
  | skipping(depth: Int)  // It's inside this many `if`s, of which the outermost has failed.
  | seeking(label: Int)
  | finished
  | broken  // It broke the order: guards by rising number, then actions, then the new state.

pub spec data Run {
  mode: Mode = :obeying,
  state: Int,
  actions: List<Int> = [],
  next_guard: Int = 0,  // No earlier one may be asked.
  is_state_set: Bool = false,
}

// Whether the statements keep that order, run just `actions`, and finish in `next`.
pub spec fn does(
  statements: [Statement],
  state: Int,
  answers: Answers,
  actions: [Int],
  next: Int,
) -> Bool {
  end = run(statements, state, answers)
  end.mode is :finished and end.actions == actions and end.state == next
}

pub spec fn run(statements: [Statement], state: Int, answers: Answers) -> Run {
  last = statements.last() else return Run { state }
  after(run(statements[..statements.size - 1], state, answers), last, answers)
}

pub spec fn after(before: Run, statement: Statement, answers: Answers) -> Run {
  match before.mode {
    :obeying => match statement {
      :call(_) if before.is_state_set => Run { ..before, mode: :broken }
      :call(action) => Run { ..before, actions: before.actions + [action] }
      :set_state(state) => Run { ..before, state, is_state_set: true }
      :finish => Run { ..before, mode: :finished }
      :begin_if(checks) => after_checks(before, checks, answers)
      :jump(label) => Run { ..before, mode: :seeking(label) }
      :end_if | :label(_) => before
    }
    :skipping(depth) => match statement {
      :begin_if(_) => Run { ..before, mode: :skipping(depth + 1) }
      :end_if => Run { ..before, mode: if depth == 1 { :obeying } else { :skipping(depth - 1) } }
      else => before
    }
    :seeking(wanted) if statement is :label(label) and label == wanted => Run {
      ..before,
      mode: :obeying,
    }
    :seeking(_) | :finished | :broken => before
  }
}

pub spec fn after_checks(start: Run, checks: [Check], answers: Answers) -> Run {
  check = checks.last() else return start
  before = after_checks(start, checks[..checks.size - 1], answers)
  if before.mode is not :obeying { return before }
  if check.guard < before.next_guard or before.actions.size > 0 or before.is_state_set {
    return Run { ..before, mode: :broken }
  }

  mode: Mode = if answers.has(check.guard) == check.answer { :obeying } else { :skipping(1) }
  Run { ..before, mode, next_guard: check.guard + 1 }
}
