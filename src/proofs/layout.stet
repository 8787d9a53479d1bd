// What the statements that have been written so far do, and why each piece keeps them on course.
part of layout

spec fn run_of(writer: Writer, answers: Answers) -> Run {
  running.run(writer.statements, writer.state, answers)
}

spec fn has_added(after: Writer, before: Writer) -> Bool {
  after.state == before.state
    and after.shared == before.shared
    and every label in before.jumped_to { after.jumped_to.has(label) }
}

// A run that ignores a whole piece comes out of it as it went in.
spec fn is_passing(run: Run) -> Bool {
  run.mode is not :obeying and if run.mode is :skipping(depth) { depth >= 1 }
}

// A run has done nothing yet, and may still ask all of the node's guards.
spec fn is_ready(flat: Machine, state: Int, run: Run, node: Size) -> Bool {
  run.actions.size == 0
    and run.state == state
    and not run.is_state_set
    and starts_from(flat.diagrams.nodes, node, run.next_guard)
}

// A run is ready for `next`, which has the same result as `node`.
spec fn goes_on_at(
  flat: Machine,
  state: Int,
  run: Run,
  node: Size,
  next: Size,
  answers: Answers,
) -> Bool {
  is_ready(flat, state, run, next)
    and result_at(flat.diagrams.nodes, next, answers)
      == result_at(flat.diagrams.nodes, node, answers)
}

spec fn has_done(flat: Machine, run: Run, node: Size, answers: Answers) -> Bool {
  result_at(flat.diagrams.nodes, node, answers) is some(outcome)
    and outcome.sequence < flat.sequences.size
    and run.actions == flat.sequences[outcome.sequence]
    and run.state == outcome.next
}

// The run has finished the node's work, or is on its way to a node that will. It jumps only to one
// below the node, or if `may_jump_here`, to the node itself.
spec fn has_followed(
  flat: Machine,
  writer: Writer,
  node: Size,
  following: Size?,
  answers: Answers,
  may_jump_here: Bool,
) -> Bool {
  run = run_of(writer, answers)
  match run.mode {
    :finished => has_done(flat, run, node, answers)
    :obeying => following is some(next) and goes_on_at(flat, writer.state, run, node, next, answers)
    :seeking(label) => 0 <= label < writer.shared.size
      and writer.jumped_to.has(label)
      and goes_on_at(flat, writer.state, run, node, writer.shared[label], answers)
      and (is_above(flat.diagrams.nodes, node, writer.shared[label])
        or (may_jump_here and writer.shared[label] == node))
    :skipping(_) | :broken => false
  }
}

spec fn acts_as(
  flat: Machine,
  writer: Writer,
  before: Run,
  node: Size,
  following: Size?,
  answers: Answers,
  may_jump_here: Bool,
) -> Bool {
  (if is_passing(before) { run_of(writer, answers) == before })
    and if before.mode is :obeying and is_ready(flat, writer.state, before, node) {
      has_followed(flat, writer, node, following, answers, may_jump_here)
    }
}

spec fn may_ask(run: Run, check: Check) -> Bool {
  run.mode is :obeying
    and run.actions.size == 0
    and not run.is_state_set
    and run.next_guard <= check.guard
}

spec fn acts_as_if(
  flat: Machine,
  writer: Writer,
  before: Run,
  first: Check,
  node: Size,
  following: Size?,
  answers: Answers,
) -> Bool {
  (if is_passing(before) { run_of(writer, answers) == before })
    and if may_ask(before, first) and before.state == writer.state {
      if answers.has(first.guard) == first.answer {
        has_followed(flat, writer, node, following, answers, true)
      } else {
        run_of(writer, answers) == Run { ..before, next_guard: first.guard + 1 }
      }
    }
}

// Past the first check, `checks` lead from `node` to `body` if they pass, and else to `following`.
spec fn are_joined(
  flat: Machine,
  before: Run,
  first: Check,
  node: Size,
  following: Size?,
  checks: [Check],
  body: Size,
  answers: Answers,
) -> Bool {
  run = running.after_checks(before, checks, answers)
  if may_ask(before, first) {
    if answers.has(first.guard) != first.answer {
      run == Run { ..before, mode: :skipping(1), next_guard: first.guard + 1 }
    } else if run.mode is :obeying {
      goes_on_at(flat, before.state, run, node, body, answers)
    } else {
      run.mode == :skipping(1)
        and following is some(next)
        and goes_on_at(flat, before.state, run, node, next, answers)
    }
  }
}

// With `placed` labels behind it, a run has done `top`'s work, or will do it in `piece` or later.
spec fn is_on_course(
  flat: Machine,
  writer: Writer,
  top: Size,
  piece: Size,
  placed: Int,
  answers: Answers,
) -> Bool {
  run = run_of(writer, answers)
  match run.mode {
    :finished => has_done(flat, run, top, answers)
    :obeying => goes_on_at(flat, writer.state, run, top, piece, answers)
    :seeking(label) => 0 <= placed <= label < writer.shared.size
      and writer.jumped_to.has(label)
      and goes_on_at(flat, writer.state, run, top, writer.shared[label], answers)
    :skipping(_) | :broken => false
  }
}

proof fn stays_on_course(
  flat: Machine,
  before: Writer,
  written: Writer,
  after: Writer,
  top: Size,
  piece: Size,
  label: Size,
  answers: Answers,
) {
  require label < before.shared.size and has_added(written, before) and has_added(after, written)
  require is_on_course(flat, before, top, piece, label, answers)
  require every placed in 0..label {
    not is_above(flat.diagrams.nodes, piece, before.shared[placed])
  }

  require acts_as(
    flat,
    written,
    run_of(before, answers),
    piece,
    before.shared[label],
    answers,
    false,
  )
  require run_of(after, answers)
    == if written.jumped_to.has(label) {
      running.after(run_of(written, answers), :label(label), answers)
    } else {
      run_of(written, answers)
    }

  claim is_on_course(flat, after, top, before.shared[label], label + 1, answers)
}
