// What taking some transitions does to a combination of states: which states exit and enter, and
// in what order the actions run.
//
// Here `taken` is any list of transitions that make one step, however they were chosen. The search
// passes a decision's stand-ins, and proofs/flatten.stet shows that the real ones give the same.
part resuming, proofs/entering, proofs/routes, proofs/legal, proofs/resuming

import ./chart {
  Chart, Route, State, Substate, covers, is_inside, is_rising, is_tree, is_within, keeper_of,
  parent_of,
}
import ./history
import ./priority

pub data Combination {
  active: List<Size>,      // The active states, parents included, in rising order.
  remembered: List<Size>,  // What the inactive states remember, as history.stet describes.
}

pub data Step { actions: List<Size>, next: Combination }

// The chart is active, and so is each active state's parent. An active parallel state has all its
// regions active, and an active compound state just one of its children.
pub spec fn is_legal(states: [State], active: [Int]) -> Bool {
  is_rising(active)
    and active.has(chart.root)
    and (every state in active {
      0 <= state < states.size and (state == chart.root or active.has(parent_of(states, state)))
    })
    and (every state in active { has_its_children(states, active, state) })
    and (every one in active {
      every other in active {
        if one != other and parent_of(states, one) == parent_of(states, other) {
          is_parallel(states, parent_of(states, one))
        }
      }
    })
}

// Its active states are legal, and it remembers nothing that it shouldn't.
pub spec fn is_valid(source: Chart, combination: Combination) -> Bool {
  is_legal(source.states, combination.active)
    and history.is_tidy(source, combination.active, combination.remembered)
}

spec fn has_its_children(states: [State], active: [Int], state: Int) -> Bool {
  0 <= state < states.size and match states[state].kind {
    :simple => true
    :parallel => every region in states[state].children { active.has(region) }
    :compound(_) => any child in active { parent_of(states, child) == state }
  }
}

spec fn is_parallel(states: [State], state: Int) -> Bool {
  0 <= state < states.size and states[state].kind is :parallel
}

// The transitions belong to active states, and no two of them clash.
pub spec fn can_take(source: Chart, from: Combination, taken: [Size]) -> Bool {
  is_valid(source, from)
    and (every number in taken {
      number < source.transitions.size and from.active.has(source.transitions[number].source.first)
    })
    and (every later in 0..taken.size {
      every earlier in 0..later {
        not priority.do_clash(source.transitions, taken[earlier], taken[later])
      }
    })
}

// All the exits come first, then the transitions' own actions, and then all the entries.
pub spec fn actions_of(source: Chart, from: Combination, taken: [Size]) -> [Size] {
  routes = routes_in(source, taken)
  exits_of(from.active, routes).flat_map(state => source.states.get(state)?.on_exit else [])
    + taken.flat_map(number => source.transitions.get(number)?.actions else [])
    + entries_of(source.states, history.resumable_of(source, from, routes), routes)
      .flat_map(state => source.states.get(state)?.on_entry else [])
}

pub spec fn leads_to(source: Chart, from: Combination, taken: [Size], next: Combination) -> Bool {
  routes = routes_in(source, taken)
  resumable = history.resumable_of(source, from, routes)
  next.active == range_list(0, source.states.size)
      .filter(state => is_next(source.states, resumable, from.active, routes, state))
    and next.remembered == history.remembered_of(source, resumable, next.active)
}

spec fn routes_in(source: Chart, taken: [Size]) -> [Route] {
  taken.filter_map(number => source.transitions.get(number)?.route)
}

spec fn exits_of(active: [Size], routes: [Route]) -> [Size] {
  active.filter(state => is_left_by(routes, state)).reversed()
}

spec fn entries_of(states: [State], resumable: [Int], routes: [Route]) -> [Int] {
  range_list(0, states.size).filter(state => is_entered_by(states, resumable, routes, state))
}

pub spec fn is_left_by(routes: [Route], state: Int) -> Bool {
  any route in routes { route.leaves.first <= state < route.leaves.end }
}

spec fn is_entered_by(states: [State], resumable: [Int], routes: [Route], state: Int) -> Bool {
  any route in routes { is_entered(states, resumable, route, state) }
}

spec fn is_next(
  states: [State],
  resumable: [Int],
  active: [Int],
  routes: [Route],
  state: Int,
) -> Bool {
  (active.has(state) and not is_left_by(routes, state))
    or is_entered_by(states, resumable, routes, state)
}

// Every active compound state is in its initial child, and they're entered from the outside in.
// Nothing is remembered.
pub spec fn is_start(source: Chart, actions: [Size], first: Combination) -> Bool {
  active = first.active
  is_legal(source.states, active)
    and first.remembered.is_empty()
    and is_outside_in(source.states, active)
    and actions == active.flat_map(state => source.states[state].on_entry)
    and every state in active {
      if source.states[state].kind is :compound(initial) { active.has(initial) }
    }
}

pub fn start(source: Chart) -> Step {
  claim is_start(source, result.actions, result.next)

  :compound(initial) = source.states[chart.root].kind else panic("a chart has a state inside it")
  route = Route { target: initial, leaves: source.states[initial].span, enters: initial }
  entries: List<Size> = [chart.root] + entry_order(source.states, [], [route])
  proof start_is_legal(source.states, route, entries[1..])
  actions = entries.flat_map(state => source.states[state].on_entry)
  Step { actions, next: Combination { active: entries, remembered: [] } }
}

pub fn step(source: Chart, from: Combination, taken: [Size]) -> Step {
  spec is_possible = can_take(source, from, taken)
  claim if is_possible { result.actions == actions_of(source, from, taken) }
  claim if is_possible { leads_to(source, from, taken, result.next) }

  // It ends in a legal combination, in which every transition's target is active.
  claim if is_possible { is_valid(source, result.next) }
  claim if is_possible {
    every number in taken {
      if source.transitions[number].route is some(route) { result.next.active.has(route.target) }
    }
  }

  // No state is entered while it's still active.
  claim if is_possible {
    ways = routes_in(source, taken)
    every state in from.active {
      if is_entered_by(source.states, history.resumable_of(source, from, ways), ways, state) {
        is_left_by(ways, state)
      }
    }
  }

  active = from.active
  routes = routes_of(source, taken)
  exits = exit_order(source.states, active, routes)
  resumable = history.resumable(source, from, routes)
  proof if is_possible {
    history.is_all_resumable(source, from, routes, resumable)
    routes_fit(source, from, taken)
    entries_are_new(source.states, resumable, active, routes)
  }

  entries = entry_order(source.states, resumable, routes)

  actions = exits.flat_map(state => source.states[state].on_exit)
    + taken.flat_map(transition => source.transitions[transition].actions)
    + entries.flat_map(state => source.states[state].on_entry)

  prove if is_possible { actions == actions_of(source, from, taken) } by {
    lists_in_order(
      entries,
      source.states.size,
      state => is_entered_by(source.states, resumable, routes, state),
    )
    prove entries == entries_of(source.states, resumable, routes)
      and exits == exits_of(active, routes)
    prove exits.flat_map(state => source.states[state].on_exit)
      == exits.flat_map(state => source.states.get(state)?.on_exit else [])
    prove taken.flat_map(number => source.transitions[number].actions)
      == taken.flat_map(number => source.transitions.get(number)?.actions else [])
    prove entries.flat_map(state => source.states[state].on_entry)
      == entries_of(source.states, resumable, routes)
        .flat_map(state => source.states.get(state)?.on_entry else [])
  }

  next = active_after(active, routes, entries)
  proof if is_possible {
    lists_in_order(
      next,
      source.states.size,
      state => is_next(source.states, resumable, active, routes, state),
    )
    step_is_legal(source.states, resumable, active, routes, next)
    prove every route in routes { is_entered(source.states, resumable, route, route.target) } by {
      target_is_entered(source.states, resumable, route, route.target)
    }
  }

  remembered = history.still_remembered(source, resumable, next)
  proof if is_possible {
    history.resumable_is_listed(source, from, routes)
    history.stays_tidy(source, from, routes, next)
  }

  Step { actions, next: Combination { active: next, remembered } }
}

fn routes_of(source: Chart, taken: [Size]) -> List<Route> {
  claim result == routes_in(source, taken)

  taken.filter_map(transition => source.transitions[transition].route)
}

fn active_after(active: [Size], routes: [Route], entries: [Size]) -> List<Size> {
  claim every state: Size {
    result.has(state)
      == ((active.has(state) and not is_left_by(routes, state)) or entries.has(state))
  }

  claim if is_rising(active)
      and is_rising(entries)
      and every state in entries { is_left_by(routes, state) or not active.has(state) } {
    is_rising(result)
  }

  var next = List<Size>()
  next.reserve(active.size + entries.size)
  next.extend(active)
  next.retain(state => not is_left(state, routes))
  next.extend(entries)
  next.sort()
  next
}

// No state comes before a state around it.
spec fn is_outside_in(states: [State], entries: [Size]) -> Bool {
  every later in 0..entries.size {
    every earlier in 0..later { not is_inside(states, entries[earlier], entries[later]) }
  }
}

pub fn is_left(state: Size, routes: [Route]) -> Bool {
  routes.any(route => route.leaves.has(state))
}

fn exit_order(states: [State], active: [Size], routes: [Route]) -> List<Size> {
  // Just the active states that are left exit, and none does so before a state inside it.
  claim every state in result { active.has(state) and is_left(state, routes) }
  claim every state in active {
    if is_left(state, routes) { result.has(state) }
  }

  claim every later in 0..result.size {
    every earlier in 0..later { not is_inside(states, result[later], result[earlier]) }
  }

  claim if is_rising(active) { result == exits_of(active, routes) }

  // No transition runs the chart's own exit actions.
  claim not result.has(chart.root)

  var exits = active.filter(state => is_left(state, routes))
  prove exits == active.filter(state => is_left_by(routes, state))
  exits.sort()
  prove if is_rising(active) { exits == active.filter(state => is_left_by(routes, state)) } by {
    permutation_sorted(exits, active.filter(state => is_left_by(routes, state)), (a, b) => a < b)
  }

  exits.reverse()
  exits
}

fn entry_order(states: [State], resumable: [Size], routes: [Route]) -> List<Size> {
  proved require is_tree(states)
  claim is_outside_in(states, result)
  claim every state in result {
    state < states.size and is_entered_by(states, resumable, routes, state)
  }

  claim every state in 0..states.size {
    if is_entered_by(states, resumable, routes, state) { result.has(state) }
  }

  claim if enter_apart(states, resumable, routes) { is_rising(result) }

  // No transition runs the chart's own entry actions.
  claim not result.has(chart.root)

  var entries = List<Size>()
  for at, route in routes {
    invariant every state in entries {
      chart.root < state < states.size
        and any done in 0..at { is_entered(states, resumable, routes[done], state) }
    }

    invariant if enter_apart(states, resumable, routes) { has_no_repeats(entries) }

    entries += entered_by(states, resumable, route)
  }

  entries.sort()
  entries
}

// The states inside `outer` that a transition to it enters, in the chart's order.
pub fn entered_inside(states: [State], outer: Substate, resumable: [Size]) -> List<Size> {
  proved require is_tree(states)

  route = Route { target: outer, leaves: states[outer].span, enters: outer }
  entry_order(states, resumable, [route]).filter(state => state != outer)
}

// A route enters its outermost state, and then the chosen children of each state that it enters.
pub spec fn is_entered(states: [State], resumable: [Int], route: Route, state: Int) -> Bool {
  decreases state

  if state <= route.enters { return state == route.enters }
  parent = parent_of(states, state)
  0 <= parent < state
    and is_chosen(states, resumable, route.target, state)
    and is_entered(states, resumable, route, parent)
}

// A parallel state enters all its regions. Another enters its child on the way to the target, or if
// the target isn't inside it, the one that's remembered, or else its initial one.
pub spec fn is_chosen(states: [State], resumable: [Int], target: Int, child: Int) -> Bool {
  parent = parent_of(states, child)
  0 <= parent < states.size and match states[parent].kind {
    :simple => false
    :parallel => true
    :compound(initial) => if is_inside(states, target, parent) {
      is_within(states, target, child)
    } else {
      child == (resumable.first_where(other => parent_of(states, other) == parent) else initial)
    }
  }
}

pub spec fn has_no_repeats(numbers: [Int]) -> Bool {
  every later in 0..numbers.size {
    every earlier in 0..later { numbers[earlier] != numbers[later] }
  }
}

fn entered_by(states: [State], resumable: [Size], route: Route) -> List<Size> {
  proved require is_tree(states)
  claim has_no_repeats(result)
  claim every state in result {
    route.enters <= state < states.size and is_entered(states, resumable, route, state)
  }

  claim every state in 0..states.size {
    if is_entered(states, resumable, route, state) { result.has(state) }
  }

  var entered: List<Size> = [route.enters], done = 0
  while done < entered.size {
    // The list is its own queue: the states from `done` on still need their children.
    invariant is_partly_entered(states, resumable, route, entered, done)

    children = chosen_children(states, resumable, entered[done], route.target)
    entered += children
    done += 1
  }

  prove every state in 0..states.size {
    if is_entered(states, resumable, route, state) { entered.has(state) }
  } by {
    all_are_entered(states, resumable, route, entered, state)
  }

  entered
}

fn chosen_children(states: [State], resumable: [Size], state: Size, target: Size) -> List<Size> {
  proved require is_tree(states)
  require state < states.size
  claim are_chosen_children(states, resumable, state, target, result)

  proof chart.children_are_inside(states, state)
  match states[state].kind {
    :simple => []
    :parallel => states[state].children.map(region => Size(region))
    :compound(_) if state != target and states[state].span.has(target) => {
      [chart.child_toward(states, state, target)]
    }
    :compound(initial) => {
      [resumable.first_where(child => states[child].parent == state) else initial]
    }
  }
}
