// What taking some transitions does to a combination of states: which states exit and enter, and
// in what order the actions run.
import ./chart { Chart, Route, State, Substate }

// The active states, parents included, in rising order.
pub type Combination = List<Size>

pub data Step { actions: List<Size>, next: Combination }

pub fn start(source: Chart) -> Step {
  claim is_outside_in(source.states, result.next)

  :compound(initial) = source.states[chart.root].kind else panic("a chart has a state inside it")
  route = Route { target: initial, leaves: source.states[initial].span, enters: initial }
  entries: List<Size> = [chart.root] + entry_order(source.states, [route])
  Step { actions: entries.flat_map(state => source.states[state].on_entry), next: entries }
}

pub fn step(source: Chart, active: [Size], taken: [Size]) -> Step {
  // All the exits come first, then the transitions' own actions, and then all the entries.
  claim result.actions
    == exit_order(source.states, active, routes_of(source, taken))
        .flat_map(state => source.states[state].on_exit)
      + taken.flat_map(transition => source.transitions[transition].actions)
      + entry_order(source.states, routes_of(source, taken))
        .flat_map(state => source.states[state].on_entry)

  routes = routes_of(source, taken)
  exits = exit_order(source.states, active, routes)
  entries = entry_order(source.states, routes)

  actions = exits.flat_map(state => source.states[state].on_exit)
    + taken.flat_map(transition => source.transitions[transition].actions)
    + entries.flat_map(state => source.states[state].on_entry)

  var next = active.filter(state => not is_left(state, routes)) + entries
  next.sort()
  Step { actions, next }
}

fn routes_of(source: Chart, taken: [Size]) -> List<Route> {
  taken.filter_map(transition => source.transitions[transition].route)
}

spec fn is_inside(states: [State], inner: Int, outer: Int) -> Bool {
  states.get(outer) is some(around) and outer < inner < around.span.end
}

// No state comes before a state around it.
spec fn is_outside_in(states: [State], entries: [Size]) -> Bool {
  every later in 0..entries.size {
    every earlier in 0..later { not is_inside(states, entries[earlier], entries[later]) }
  }
}

fn is_left(state: Size, routes: [Route]) -> Bool { routes.any(route => route.leaves.has(state)) }

fn exit_order(states: [State], active: [Size], routes: [Route]) -> List<Size> {
  // Just the active states that are left exit, and none does so before a state inside it.
  claim every state in result { active.has(state) and is_left(state, routes) }
  claim every state in active {
    if is_left(state, routes) { result.has(state) }
  }

  claim every later in 0..result.size {
    every earlier in 0..later { not is_inside(states, result[later], result[earlier]) }
  }

  // No transition runs the chart's own exit actions.
  claim not result.has(chart.root)

  var exits = active.filter(state => is_left(state, routes))
  exits.sort()
  exits.reverse()
  exits
}

fn entry_order(states: [State], routes: [Route]) -> List<Size> {
  proved require chart.is_tree(states)
  claim is_outside_in(states, result)

  // No transition runs the chart's own entry actions.
  claim not result.has(chart.root)

  var entries = routes.flat_map(route => entered_by(states, route))
  entries.sort()
  entries
}

// The states on the way to the target, and the initial states of everything else that's entered.
fn entered_by(states: [State], route: Route) -> List<Size> {
  proved require chart.is_tree(states)

  var entered = List<Size>(), pending: List<Substate> = [route.enters]
  while pending.pop() is some(state) {
    entered.push(state)
    match states[state].kind {
      :simple => {}
      :parallel => pending.extend(states[state].children)
      :compound(_) if state != route.target and states[state].span.has(route.target) => {
        pending.push(chart.child_toward(states, state, route.target))
      }
      :compound(initial) => pending.push(initial)
    }
  }

  entered
}
