// What taking some transitions does to a combination of states: which states exit and enter, and
// in what order the actions run.
part proofs/step

import ./chart { Chart, Route, State, is_inside, is_rising, is_tree, is_within, parent_of }

// The active states, parents included, in rising order.
pub type Combination = List<Size>

pub data Step { actions: List<Size>, next: Combination }

pub fn start(source: Chart) -> Step {
  claim is_outside_in(source.states, result.next)

  :compound(initial) = source.states[chart.root].kind else panic("a chart has a state inside it")
  route = Route { target: initial, leaves: source.states[initial].span, enters: initial }
  entries: List<Size> = [chart.root] + entry_order(source.states, [route])
  Step { actions: entries.flat_map(state => source.states[state].on_entry), next: entries }
}

pub fn step(source: Chart, active: [Size], taken: [Size]) -> Step {
  // All the exits come first, then the transitions' own actions, and then all the entries.
  claim result.actions
    == exit_order(source.states, active, routes_of(source, taken))
        .flat_map(state => source.states[state].on_exit)
      + taken.flat_map(transition => source.transitions[transition].actions)
      + entry_order(source.states, routes_of(source, taken))
        .flat_map(state => source.states[state].on_entry)

  routes = routes_of(source, taken)
  exits = exit_order(source.states, active, routes)
  entries = entry_order(source.states, routes)

  actions = exits.flat_map(state => source.states[state].on_exit)
    + taken.flat_map(transition => source.transitions[transition].actions)
    + entries.flat_map(state => source.states[state].on_entry)

  var next = active.filter(state => not is_left(state, routes)) + entries
  next.sort()
  Step { actions, next }
}

fn routes_of(source: Chart, taken: [Size]) -> List<Route> {
  taken.filter_map(transition => source.transitions[transition].route)
}

// No state comes before a state around it.
spec fn is_outside_in(states: [State], entries: [Size]) -> Bool {
  every later in 0..entries.size {
    every earlier in 0..later { not is_inside(states, entries[earlier], entries[later]) }
  }
}

fn is_left(state: Size, routes: [Route]) -> Bool { routes.any(route => route.leaves.has(state)) }

fn exit_order(states: [State], active: [Size], routes: [Route]) -> List<Size> {
  // Just the active states that are left exit, and none does so before a state inside it.
  claim every state in result { active.has(state) and is_left(state, routes) }
  claim every state in active {
    if is_left(state, routes) { result.has(state) }
  }

  claim every later in 0..result.size {
    every earlier in 0..later { not is_inside(states, result[later], result[earlier]) }
  }

  // No transition runs the chart's own exit actions.
  claim not result.has(chart.root)

  var exits = active.filter(state => is_left(state, routes))
  exits.sort()
  exits.reverse()
  exits
}

fn entry_order(states: [State], routes: [Route]) -> List<Size> {
  proved require is_tree(states)
  claim is_outside_in(states, result)

  // No transition runs the chart's own entry actions.
  claim not result.has(chart.root)

  var entries = routes.flat_map(route => entered_by(states, route))
  entries.sort()
  entries
}

// A route enters its outermost state, and then the chosen children of each state that it enters.
pub spec fn is_entered(states: [State], route: Route, state: Int) -> Bool {
  decreases state

  if state <= route.enters { return state == route.enters }
  parent = parent_of(states, state)
  0 <= parent < state
    and is_chosen(states, route.target, state)
    and is_entered(states, route, parent)
}

// A parallel state enters all its regions. Another enters its child on the way to the target, or if
// the target isn't inside it, its initial one.
pub spec fn is_chosen(states: [State], target: Int, child: Int) -> Bool {
  parent = parent_of(states, child)
  0 <= parent < states.size and match states[parent].kind {
    :simple => false
    :parallel => true
    :compound(initial) => if is_inside(states, target, parent) {
      is_within(states, target, child)
    } else {
      child == initial
    }
  }
}

pub spec fn has_no_repeats(numbers: [Int]) -> Bool {
  every later in 0..numbers.size {
    every earlier in 0..later { numbers[earlier] != numbers[later] }
  }
}

fn entered_by(states: [State], route: Route) -> List<Size> {
  proved require is_tree(states)
  claim has_no_repeats(result)
  claim every state in result { is_entered(states, route, state) }
  claim every state in 0..states.size {
    if is_entered(states, route, state) { result.has(state) }
  }

  var entered: List<Size> = [route.enters], done = 0
  while done < entered.size {
    invariant is_partly_entered(states, route, entered, done)

    children = chosen_children(states, entered[done], route.target)
    proof enter_children(states, route, entered, done, children)
    entered += children
    done += 1
  }

  prove every state in 0..states.size {
    if is_entered(states, route, state) { entered.has(state) }
  } by {
    all_are_entered(states, route, entered, state)
  }

  entered
}

fn chosen_children(states: [State], state: Size, target: Size) -> List<Size> {
  proved require is_tree(states)
  require state < states.size
  claim are_chosen_children(states, state, target, result)

  proof chart.children_are_inside(states, state)
  match states[state].kind {
    :simple => []
    :parallel => states[state].children.map(region => Size(region))
    :compound(_) if state != target and states[state].span.has(target) => {
      [chart.child_toward(states, state, target)]
    }
    :compound(initial) => [initial]
  }
}
