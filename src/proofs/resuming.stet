// Why what a state's exit leaves is still there to be resumed at its next entry.
part of step

// Wherever `owner`'s history has a choice to make, `remembered` makes the one that's in `then`.
spec fn recalls(source: Chart, remembered: [Int], owner: Int, then: [Int]) -> Bool {
  every state in 0..source.states.size {
    if is_choice(source.states, owner, then, state) { remembered.has(state) == then.has(state) }
  }
}

spec fn is_choice(states: [State], owner: Int, then: [Int], state: Int) -> Bool {
  covers(states, owner, state)
    and then.has(parent_of(states, state))
    and history.is_alternative(states, state)
}

spec fn is_spared(source: Chart, taken: [Size], owner: Int) -> Bool {
  not has_target_inside(source, taken, owner) and not is_told_to_forget(source, taken, owner)
}

spec fn resumable_by(source: Chart, from: Combination, taken: [Size]) -> [Int] {
  history.resumable_of(source, from, routes_in(source, taken))
}

proof fn step_is_sound(source: Chart, from: Combination, taken: [Size], next: Combination) {
  spec resumable = resumable_by(source, from, taken)

  require is_step(source, from, taken, next)

  claim is_valid(source, from) and is_valid(source, next)
  claim all_fit(source.states, from.active, routes_in(source, taken))
  claim next.remembered == history.remembered_of(source, resumable, next.active)
  claim every state in 0..source.states.size {
    next.active.has(state)
      == is_next(source.states, resumable, from.active, routes_in(source, taken), state)
  }

  routes_fit(source, from, taken)
}

proof fn target_is_next(
  source: Chart,
  from: Combination,
  taken: [Size],
  next: Combination,
  owner: Size,
) {
  require is_step(source, from, taken, next) and has_target_inside(source, taken, owner)
  claim next.active.has(owner)

  step_is_sound(source, from, taken, next)
  if routes_in(source, taken).first_where(route => is_inside(source.states, route.target, owner))
      is some(route) {
    target_is_entered(source.states, resumable_by(source, from, taken), route, route.target)
    outer_is_active(source.states, next.active, route.target, owner)
  }
}

proof fn inner_is_left(states: [State], active: [Int], route: Route, inner: Int, outer: Int) {
  require is_tree(states) and fits(states, active, route)
  require leaves(route, outer) and is_within(states, inner, outer)
  claim leaves(route, inner)
  decreases inner

  if inner > outer {
    inner_is_left(states, active, route, parent_of(states, inner), outer)
  }
}

proof fn exit_is_noted(
  source: Chart,
  from: Combination,
  taken: [Size],
  next: Combination,
  owner: Size,
) {
  require is_step(source, from, taken, next) and is_spared(source, taken, owner)
  require is_left_by(routes_in(source, taken), owner)
  claim recalls(source, resumable_by(source, from, taken), owner, from.active)

  routes = routes_in(source, taken)
  step_is_sound(source, from, taken, next)
  history.resumable_is_listed(source, from, routes)
  if routes.first_where(route => leaves(route, owner)) is some(route) {
    prove every state in 0..source.states.size {
      if is_choice(source.states, owner, from.active, state) {
        history.is_resumable(source, from, routes, state) == from.active.has(state)
      }
    } by {
      keeper = keeper_of(source.keepers, state)
      chart.keeper_is_innermost(source, state)
      inner_is_left(source.states, from.active, route, keeper, owner)
      outer_is_active(source.states, from.active, parent_of(source.states, state), keeper)
    }
  }
}

proof fn exits_keep_memory(
  source: Chart,
  from: Combination,
  taken: [Size],
  owner: Size,
  then: [Int],
) {
  require is_valid(source, from) and is_spared(source, taken, owner)
  require not from.active.has(owner) and recalls(source, from.remembered, owner, then)
  claim recalls(source, resumable_by(source, from, taken), owner, then)

  routes = routes_in(source, taken)
  prove every state in 0..source.states.size {
    if covers(source.states, owner, state) {
      history.is_resumable(source, from, routes, state) == from.remembered.has(state)
    }
  } by {
    if from.active.has(state) { outer_is_active(source.states, from.active, state, owner) }
  }
}

proof fn entries_keep_memory(
  source: Chart,
  resumable: [Int],
  active: [Int],
  owner: Int,
  then: [Int],
) {
  require is_legal(source.states, active) and not active.has(owner)
  require recalls(source, resumable, owner, then)
  claim recalls(source, history.remembered_of(source, resumable, active), owner, then)

  prove every state in 0..source.states.size {
    if covers(source.states, owner, state) { not active.has(keeper_of(source.keepers, state)) }
  } by {
    keeper = keeper_of(source.keepers, state)

    // The keeper is within the owner, so it's inactive too.
    chart.keeper_is_innermost(source, state)
    if active.has(keeper) { outer_is_active(source.states, active, keeper, owner) }
  }
}

proof fn is_recalled_at(
  source: Chart,
  rows: [Combination],
  steps: [List<Size>],
  owner: Size,
  exit: Size,
  now: Size,
) {
  require is_run(source, rows, steps) and exit <= now < steps.size
  require is_left_by(routes_in(source, steps[exit]), owner)
  require every at in exit + 1..now + 1 { not rows[at].active.has(owner) }
  require not has_target_inside(source, steps[now], owner)
  require every at in exit..now + 1 { not is_told_to_forget(source, steps[at], owner) }
  claim recalls(source, resumable_by(source, rows[now], steps[now]), owner, rows[exit].active)
  decreases now

  if now == exit {
    exit_is_noted(source, rows[exit], steps[exit], rows[exit + 1], owner)
  } else {
    (from, taken, then) = (rows[now - 1], steps[now - 1], rows[exit].active)
    if has_target_inside(source, taken, owner) {
      target_is_next(source, from, taken, rows[now], owner)
    }

    is_recalled_at(source, rows, steps, owner, exit, now - 1)
    entries_keep_memory(source, resumable_by(source, from, taken), rows[now].active, owner, then)
    exits_keep_memory(source, rows[now], steps[now], owner, then)
  }
}

proof fn recalled_is_entered(
  source: Chart,
  resumable: [Int],
  route: Route,
  owner: Int,
  then: [Int],
  state: Int,
) {
  require is_legal(source.states, then) and recalls(source, resumable, owner, then)
  require every other in resumable { history.is_alternative(source.states, other) }
  require is_entered(source.states, resumable, route, owner)
    and not is_inside(source.states, route.target, owner)
  require covers(source.states, owner, state) and then.has(state)
  claim is_entered(source.states, resumable, route, state)
  decreases state

  parent = parent_of(source.states, state)
  if parent != owner {
    recalled_is_entered(source, resumable, route, owner, then, parent)
  }

  chart.only_simple_is_childless(source.states, parent)
  if resumable.first_where(other => parent_of(source.states, other) == parent) is some(other) {
    prove is_choice(source.states, owner, then, other)
  }
}

// A legal combination has no room for more than another one has.
proof fn nothing_else_is_active(states: [State], then: [Int], now: [Int], owner: Int, state: Int) {
  require is_tree(states) and is_legal(states, then) and is_legal(states, now) and then.has(owner)
  require every other in then {
    if covers(states, owner, other) { now.has(other) }
  }

  require covers(states, owner, state) and now.has(state)
  claim then.has(state)
  decreases state

  parent = parent_of(states, state)
  if parent != owner { nothing_else_is_active(states, then, now, owner, parent) }
  chart.only_simple_is_childless(states, parent)
  prove has_its_children(states, then, parent)
}

proof fn step_resumes(
  source: Chart,
  from: Combination,
  taken: [Size],
  next: Combination,
  owner: Size,
  then: [Int],
) {
  require is_step(source, from, taken, next) and not has_target_inside(source, taken, owner)
  require next.active.has(owner)
    and (not from.active.has(owner) or is_left_by(routes_in(source, taken), owner))
  require is_legal(source.states, then) and then.has(owner)
  require recalls(source, resumable_by(source, from, taken), owner, then)
  claim every state in 0..source.states.size {
    if covers(source.states, owner, state) { next.active.has(state) == then.has(state) }
  }

  (routes, resumable) = (routes_in(source, taken), resumable_by(source, from, taken))
  step_is_sound(source, from, taken, next)
  history.resumable_is_listed(source, from, routes)
  prove is_entered_by(source.states, resumable, routes, owner)
  if routes.first_where(route => is_entered(source.states, resumable, route, owner))
      is some(route) {
    prove every state in then {
      if covers(source.states, owner, state) { next.active.has(state) }
    } by {
      recalled_is_entered(source, resumable, route, owner, then, state)
    }

    prove every state in next.active {
      if covers(source.states, owner, state) { then.has(state) }
    } by {
      nothing_else_is_active(source.states, then, next.active, owner, state)
    }
  }
}
