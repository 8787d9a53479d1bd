// Why the routes of transitions that don't clash stay out of each other's way.
part of step

// A route's scope is the state that it enters a child of. The scope is active, and the route leaves
// all that's active where it's going to enter.
spec fn fits(states: [State], active: [Int], route: Route) -> Bool {
  scope = parent_of(states, route.enters)
  is_within(states, route.target, route.enters)
    and active.has(scope)
    and is_inside(states, route.leaves.first, scope)
    and route.leaves.end <= states[scope].span.end
    and (every state in 1..states.size {
      if leaves(route, parent_of(states, state)) { leaves(route, state) }
    })
    and (every state in 1..states.size {
      if leaves(route, state) {
        leaves(route, parent_of(states, state)) or parent_of(states, state) == scope
      }
    })
    and if is_parallel(states, scope) {
      route.leaves == states[route.enters].span
    } else {
      every state in active {
        if parent_of(states, state) == scope { leaves(route, state) }
      }
    }
}

spec fn leaves(route: Route, state: Int) -> Bool { route.leaves.first <= state < route.leaves.end }

spec fn are_apart(one: Route, other: Route) -> Bool {
  one.leaves.end <= other.leaves.first or other.leaves.end <= one.leaves.first
}

spec fn all_fit(states: [State], active: [Int], routes: [Route]) -> Bool {
  is_tree(states)
    and is_legal(states, active)
    and (every route in routes { fits(states, active, route) })
    and (every later in 0..routes.size {
      every earlier in 0..later { are_apart(routes[earlier], routes[later]) }
    })
}

pub proof fn outer_is_active(states: [State], active: [Int], inner: Int, outer: Int) {
  require is_tree(states)
    and is_legal(states, active)
    and active.has(inner)
    and is_within(states, inner, outer)
  claim active.has(outer)
  decreases inner

  if inner > outer {
    outer_is_active(states, active, parent_of(states, inner), outer)
  }
}

proof fn route_fits(states: [State], active: [Int], source: Int, route: Route) {
  require is_tree(states)
    and is_legal(states, active)
    and active.has(source)
    and chart.is_route(states, source, route)
  claim fits(states, active, route)

  (left, scope) = (route.leaves.first, parent_of(states, route.enters))
  if source != chart.root {
    outer_is_active(states, active, source, left)
    if is_parallel(states, scope) { chart.siblings_are_apart(states, left) }
  }
}

// Whatever a route enters was inactive, or has just been left by it.
proof fn entered_was_left(
  states: [State],
  resumable: [Int],
  active: [Int],
  route: Route,
  state: Int,
) {
  require is_tree(states) and is_legal(states, active) and fits(states, active, route)
  require is_entered(states, resumable, route, state)
  claim chart.root < state < states.size and (leaves(route, state) or not active.has(state))
  decreases state

  if state > route.enters {
    entered_was_left(states, resumable, active, route, parent_of(states, state))
  }
}

// A route leaves some active child of its scope.
proof fn leaves_a_child(states: [State], active: [Int], route: Route) {
  require is_tree(states) and is_legal(states, active) and fits(states, active, route)
  claim any child in active {
    parent_of(states, child) == parent_of(states, route.enters) and leaves(route, child)
  }

  scope = parent_of(states, route.enters)
  chart.only_simple_is_childless(states, scope)
}

proof fn scope_stays(states: [State], active: [Int], routes: [Route], route: Route) {
  require all_fit(states, active, routes) and routes.has(route)
  claim not is_left_by(routes, parent_of(states, route.enters))
}

// Two routes don't enter children of one state, unless those are different regions.
proof fn entries_are_apart(
  states: [State],
  resumable: [Int],
  active: [Int],
  routes: [Route],
  one: Route,
  other: Route,
  a: Int,
  b: Int,
) {
  require all_fit(states, active, routes)
    and routes.has(one)
    and routes.has(other)
    and are_apart(one, other)
  require is_entered(states, resumable, one, a)
    and is_entered(states, resumable, other, b)
    and parent_of(states, a) == parent_of(states, b)
  claim a != b and is_parallel(states, parent_of(states, a))
  decreases a

  parent = parent_of(states, a)
  prove fits(states, active, one) and fits(states, active, other)
  if a > one.enters and b > other.enters {
    entries_are_apart(states, resumable, active, routes, one, other, parent, parent)
  } else if a > one.enters {
    entered_was_left(states, resumable, active, one, parent)
  } else if b > other.enters {
    entered_was_left(states, resumable, active, other, parent)
  } else {
    leaves_a_child(states, active, one)
  }
}

proof fn routes_fit(source: Chart, from: Combination, taken: [Size]) {
  require can_take(source, from, taken)
  claim all_fit(source.states, from.active, routes_in(source, taken))
  decreases taken.size

  if taken.is_empty() { return }

  last = taken[taken.size - 1]
  earlier = taken[..taken.size - 1]
  routes_fit(source, from, earlier)
  if source.transitions[last].route is some(route) {
    prove every other in routes_in(source, earlier) { are_apart(other, route) }
    route_fits(source.states, from.active, source.transitions[last].source.first, route)
  }
}

// No two routes enter the same state.
spec fn enter_apart(states: [State], resumable: [Int], routes: [Route]) -> Bool {
  every later in 0..routes.size {
    every earlier in 0..later {
      every state in 0..states.size {
        not (is_entered(states, resumable, routes[earlier], state)
          and is_entered(states, resumable, routes[later], state))
      }
    }
  }
}

proof fn entries_are_new(states: [State], resumable: [Int], active: [Int], routes: [Route]) {
  require all_fit(states, active, routes)
  claim enter_apart(states, resumable, routes)
  claim every state in active {
    if is_entered_by(states, resumable, routes, state) { is_left_by(routes, state) }
  }

  prove every later in 0..routes.size {
    every earlier in 0..later {
      every state in 0..states.size {
        not (is_entered(states, resumable, routes[earlier], state)
          and is_entered(states, resumable, routes[later], state))
      }
    }
  } by {
    entries_are_apart(
      states,
      resumable,
      active,
      routes,
      routes[earlier],
      routes[later],
      state,
      state,
    )
  }

  prove every route in routes {
    every state in active {
      if is_entered(states, resumable, route, state) { leaves(route, state) }
    }
  } by {
    entered_was_left(states, resumable, active, route, state)
  }
}
