// Why a step from a legal combination ends in one.
part of step

proof fn parent_is_next(
  states: [State],
  resumable: [Int],
  active: [Int],
  routes: [Route],
  state: Int,
) {
  require all_fit(states, active, routes)
    and is_next(states, resumable, active, routes, state)
    and chart.root < state < states.size
  claim is_next(states, resumable, active, routes, parent_of(states, state))

  if routes.first_where(route => is_entered(states, resumable, route, state)) is some(route) {
    scope_stays(states, active, routes, route)
  }
}

// An active child of a state that stays is only left by a route that enters one in its place.
proof fn child_is_replaced(
  states: [State],
  resumable: [Int],
  active: [Int],
  routes: [Route],
  child: Int,
) {
  require all_fit(states, active, routes) and active.has(child) and child > chart.root
  require not is_left_by(routes, parent_of(states, child))
  claim is_next(states, resumable, active, routes, child)
    or (not is_parallel(states, parent_of(states, child))
      and any route in routes { parent_of(states, route.enters) == parent_of(states, child) })
}

proof fn children_are_next(
  states: [State],
  resumable: [Int],
  active: [Int],
  routes: [Route],
  state: Int,
) {
  require all_fit(states, active, routes)
    and is_next(states, resumable, active, routes, state)
    and 0 <= state < states.size
  claim if is_parallel(states, state) {
    every region in states[state].children {
      region < states.size and is_next(states, resumable, active, routes, region)
    }
  }

  claim if states[state].kind is :compound(_) {
    any child in 0..states.size {
      parent_of(states, child) == state and is_next(states, resumable, active, routes, child)
    }
  }

  chart.children_are_inside(states, state)
  if routes.first_where(route => is_entered(states, resumable, route, state)) is some(route) {
    children_are_entered(states, resumable, route, state)
  } else if is_parallel(states, state) {
    prove every region in states[state].children {
      is_next(states, resumable, active, routes, region)
    } by {
      child_is_replaced(states, resumable, active, routes, region)
    }
  } else if active.first_where(child => parent_of(states, child) == state) is some(child) {
    prove every route in routes { is_next(states, resumable, active, routes, route.enters) }
  }
}

proof fn sibling_is_left(
  states: [State],
  resumable: [Int],
  active: [Int],
  routes: [Route],
  route: Route,
  entered: Int,
  sibling: Int,
) {
  require all_fit(states, active, routes)
    and routes.has(route)
    and is_entered(states, resumable, route, entered)
  require active.has(sibling)
    and sibling > chart.root
    and parent_of(states, sibling) == parent_of(states, entered)
  claim is_parallel(states, parent_of(states, entered)) or leaves(route, sibling)

  if entered > route.enters {
    entered_was_left(states, resumable, active, route, parent_of(states, entered))
  }
}

proof fn siblings_are_regions(
  states: [State],
  resumable: [Int],
  active: [Int],
  routes: [Route],
  a: Int,
  b: Int,
) {
  require all_fit(states, active, routes)
    and is_next(states, resumable, active, routes, a)
    and is_next(states, resumable, active, routes, b)
  require 0 < a < b < states.size and parent_of(states, a) == parent_of(states, b)
  claim is_parallel(states, parent_of(states, a))

  if routes.first_where(route => is_entered(states, resumable, route, a)) is some(one) {
    if routes.first_where(route => is_entered(states, resumable, route, b)) is some(other) {
      if one == other {
        one_child_is_entered(states, resumable, one, a, b)
      } else {
        entries_are_apart(states, resumable, active, routes, one, other, a, b)
      }
    } else {
      // `b` has stayed active, and the route to `a` would have left it if they weren't regions.
      sibling_is_left(states, resumable, active, routes, one, a, b)
    }
  } else if routes.first_where(route => is_entered(states, resumable, route, b)) is some(other) {
    // `a` has stayed active, and the route to `b` would have left it if they weren't regions.
    sibling_is_left(states, resumable, active, routes, other, b, a)
  }
}

proof fn step_is_legal(
  states: [State],
  resumable: [Int],
  active: [Int],
  routes: [Route],
  next: [Int],
) {
  require all_fit(states, active, routes) and is_rising(next)
  require every state in next {
    0 <= state < states.size and is_next(states, resumable, active, routes, state)
  }

  require every state in 0..states.size {
    if is_next(states, resumable, active, routes, state) { next.has(state) }
  }

  claim is_legal(states, next)

  prove every state in next { state == chart.root or next.has(parent_of(states, state)) } by {
    parent_is_next(states, resumable, active, routes, state)
  }

  prove every state in next { has_its_children(states, next, state) } by {
    children_are_next(states, resumable, active, routes, state)
  }

  prove every one in next {
    every other in next {
      if one < other and parent_of(states, one) == parent_of(states, other) {
        is_parallel(states, parent_of(states, one))
      }
    }
  } by {
    siblings_are_regions(states, resumable, active, routes, one, other)
  }
}

proof fn start_is_legal(states: [State], route: Route, entered: [Int]) {
  require is_tree(states)
    and states[chart.root].kind is :compound(initial)
    and route.enters == initial == route.target
  require is_rising(entered)
  require every state in entered {
    chart.root < state < states.size and is_entered(states, [], route, state)
  }

  require every state in 0..states.size {
    if is_entered(states, [], route, state) { entered.has(state) }
  }

  claim is_legal(states, [chart.root] + entered)
  claim every state in [chart.root] + entered {
    if states[state].kind is :compound(first) { entered.has(first) }
  }

  active = [chart.root] + entered
  chart.only_simple_is_childless(states, chart.root)
  prove every state in entered { has_its_children(states, active, state) } by {
    children_are_entered(states, [], route, state)
  }
}

pub proof fn empty_step(source: Chart, from: Combination) {
  require is_valid(source, from)
  claim actions_of(source, from, []).size == 0 and leads_to(source, from, [], from)

  prove routes_in(source, []).size == 0

  resumable = history.resumable_of(source, from, routes_in(source, []))
  history.is_all_resumable(source, from, routes_in(source, []), from.remembered)
  lists_in_order(
    from.active,
    source.states.size,
    state => is_next(source.states, resumable, from.active, routes_in(source, []), state),
  )
}
