// What history promises over any series of events. These claims speak only of the states that are
// active, so they hold however history.stet chooses to remember.
part of step

// Each combination leads to the next, by taking the transitions in `steps`.
spec fn is_run(source: Chart, rows: [Combination], steps: [List<Size>]) -> Bool {
  rows.size == steps.size + 1
    and every at in 0..steps.size { is_step(source, rows[at], steps[at], rows[at + 1]) }
}

pub spec fn is_step(source: Chart, from: Combination, taken: [Size], next: Combination) -> Bool {
  opaque

  can_take(source, from, taken) and leads_to(source, from, taken, next) and is_valid(source, next)
}

spec fn has_target_inside(source: Chart, taken: [Size], state: Int) -> Bool {
  any route in routes_in(source, taken) { is_inside(source.states, route.target, state) }
}

spec fn is_told_to_forget(source: Chart, taken: [Size], state: Int) -> Bool {
  any route in routes_in(source, taken) {
    route.is_afresh and is_within(source.states, state, route.target)
  }
}

// A state resumes just what was active at its last exit, whatever came between.
pub proof fn resumes_last_exit(
  source: Chart,
  rows: [Combination],
  steps: [List<Size>],
  owner: Size,
  exit: Size,
  entry: Size,
) {
  require is_run(source, rows, steps) and exit <= entry < steps.size

  // It's exited by one step, and is next entered by that step or a later one.
  require rows[exit].active.has(owner) and is_left_by(routes_in(source, steps[exit]), owner)
  require every at in exit + 1..entry + 1 { not rows[at].active.has(owner) }
  require rows[entry + 1].active.has(owner)

  require not has_target_inside(source, steps[entry], owner)
  require every at in exit..entry + 1 { not is_told_to_forget(source, steps[at], owner) }

  claim every state in 0..source.states.size {
    if covers(source.states, owner, state) {
      rows[entry + 1].active.has(state) == rows[exit].active.has(state)
    }
  }

  then = rows[exit].active
  is_recalled_at(source, rows, steps, owner, exit, entry)
  step_resumes(source, rows[entry], steps[entry], rows[entry + 1], owner, then)
}

// A state that's entered with no target inside it starts at its initial child, if each history
// that covers its children has the target inside it or is told to forget. There may be none.
pub proof fn starts_afresh(
  source: Chart,
  from: Combination,
  taken: [Size],
  next: Combination,
  state: Size,
  initial: Substate,
) {
  require is_step(source, from, taken, next)
  require state < source.states.size and source.states[state].kind == :compound(initial)
  require next.active.has(state)
    and (not from.active.has(state) or is_left_by(routes_in(source, taken), state))
  require not has_target_inside(source, taken, state)
  require every owner in 0..source.states.size {
    if covers(source.states, owner, initial) {
      has_target_inside(source, taken, owner) or is_told_to_forget(source, taken, owner)
    }
  }

  claim next.active.has(initial)

  routes = routes_in(source, taken)
  resumable = history.resumable_of(source, from, routes)
  step_is_sound(source, from, taken, next)
  chart.only_simple_is_childless(source.states, state)
  history.resumable_is_listed(source, from, routes)
  prove every child in resumable { parent_of(source.states, child) != state } by {
    chart.keeper_is_innermost(source, child)
    if parent_of(source.states, child) == state {
      prove covers(source.states, keeper_of(source.keepers, child), initial)
    }
  }

  if routes.first_where(route => is_entered(source.states, resumable, route, state))
      is some(route) {
    prove is_entered(source.states, resumable, route, initial)
  }
}

// After `afresh`, nothing inside the target is remembered, whether it's entered or not.
pub proof fn afresh_forgets(source: Chart, from: Combination, taken: [Size], next: Combination) {
  require is_step(source, from, taken, next)
  claim every route in routes_in(source, taken) {
    every state in next.remembered {
      not (route.is_afresh and is_inside(source.states, state, route.target))
    }
  }

  routes = routes_in(source, taken)
  step_is_sound(source, from, taken, next)
  prove every route in routes {
    every state in next.remembered {
      not (route.is_afresh and is_inside(source.states, state, route.target))
    }
  } by {
    chart.keeper_is_innermost(source, state)
    prove history.is_resumable(source, from, routes, state)
  }
}
