// What taking some transitions does to a combination of states: which states exit and enter, and
// in what order the actions run.
import ./chart { Chart, Route, State }

// The active states, parents included, in rising order.
pub type Combination = List<Size>

pub data Step { actions: List<Size>, next: Combination }

pub fn start(source: Chart) -> Step {
  route = Route { target: chart.root, leaves: source.states[chart.root].span, enters: chart.root }
  entries = entry_order(source.states, [route])
  Step { actions: entries.flat_map(state => source.states[state].on_entry), next: entries }
}

// All the exits come first, then the transitions' own actions, and then all the entries.
pub fn step(source: Chart, active: [Size], taken: [Size]) -> Step {
  routes = taken.filter_map(transition => source.transitions[transition].route)
  exits = exit_order(active, routes)
  entries = entry_order(source.states, routes)

  var actions = List<Size>()
  for state in exits { actions.extend(source.states[state].on_exit) }
  for transition in taken { actions.extend(source.transitions[transition].actions) }
  for state in entries { actions.extend(source.states[state].on_entry) }

  var next = active.filter(state => not is_left(state, routes)) + entries
  next.sort()
  Step { actions, next }
}

fn is_left(state: Size, routes: [Route]) -> Bool { routes.any(route => route.leaves.has(state)) }

fn exit_order(active: [Size], routes: [Route]) -> List<Size> {
  var exits = active.filter(state => is_left(state, routes))
  exits.sort()
  exits.reverse()
  exits
}

fn entry_order(states: [State], routes: [Route]) -> List<Size> {
  var entries = routes.flat_map(route => entered_by(states, route))
  entries.sort()
  entries
}

// The states on the way to the target, and the initial states of everything else that's entered.
fn entered_by(states: [State], route: Route) -> List<Size> {
  var entered = List<Size>(), pending: List<Size> = [route.enters]
  while pending.pop() is some(state) {
    entered.push(state)
    match states[state].kind {
      :simple => {}
      :parallel => pending.extend(states[state].children)
      :compound(_) if state != route.target and states[state].span.has(route.target) => {
        pending.push(chart.child_toward(states, state, route.target))
      }
      :compound(initial) => pending.push(initial)
    }
  }

  entered
}
