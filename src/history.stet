// What a chart's inactive states remember, and how a step changes that.
//
// All of it is one rising list. It has the states that were active when their keeper was last
// exited, for as long as that keeper stays inactive. A state's keeper is the innermost one whose
// history covers it. A deep history further out needs no copy of its own, since nothing inside it
// can change until it's entered again.
//
// Only alternatives to an initial state are listed. So remembering what a first entry would give is
// the same as remembering nothing, and each combination can be written in just one way.
part proofs/history

import ./chart { Chart, Route, State, is_inside, is_rising, is_within, keeper_of, parent_of }
import ./step { Combination }

// A child of a compound state, other than the initial one.
pub spec fn is_alternative(states: [State], state: Int) -> Bool {
  parent = parent_of(states, state)
  0 <= parent < states.size and states[parent].kind is :compound(initial) and state != initial
}

// Only alternatives whose keepers are inactive are remembered.
pub spec fn is_tidy(source: Chart, active: [Int], remembered: [Int]) -> Bool {
  is_rising(remembered) and every state in remembered {
    is_alternative(source.states, state)
      and keeper_of(source.keepers, state) >= 0
      and not active.has(keeper_of(source.keepers, state))
  }
}

// Whether a state is remembered after a step's exits, and may be resumed by its entries.
pub spec fn is_resumable(source: Chart, from: Combination, routes: [Route], state: Int) -> Bool {
  keeper = keeper_of(source.keepers, state)
  0 <= state < source.states.size
    and (from.remembered.has(state)
      or (from.active.has(state)
        and is_alternative(source.states, state)
        and step.is_left_by(routes, keeper)))
    and not any route in routes { drops(source.states, route, keeper) }
}

// A state's history isn't used if the target lies inside it, or if it's told to forget.
pub spec fn drops(states: [State], route: Route, keeper: Int) -> Bool {
  is_inside(states, route.target, keeper)
    or (route.is_afresh and is_within(states, keeper, route.target))
}

pub spec fn resumable_of(source: Chart, from: Combination, routes: [Route]) -> [Int] {
  opaque

  range_list(0, source.states.size).filter(state => is_resumable(source, from, routes, state))
}

// A state that's active again needs no memory, since its next exit would replace it.
pub spec fn remembered_of(source: Chart, resumable: [Int], active: [Int]) -> [Int] {
  resumable.filter(state => not active.has(keeper_of(source.keepers, state)))
}

// What's remembered between a step's exits and its entries.
pub fn resumable(source: Chart, from: Combination, routes: [Route]) -> List<Size> {
  claim if step.is_valid(source, from) { is_rising(result) }
  claim if step.is_valid(source, from) {
    every state: Size {
      result.has(state) == is_resumable(source, from, routes, state)
    }
  }

  if source.keepers.is_empty() { return [] }

  noted = from.active.filter(state => is_noted(source, routes, state))
  prove if step.is_valid(source, from) { step.has_no_repeats(from.remembered + noted) } by {
    remembered_are_inactive(source, from)
    prove is_rising(noted) and is_rising(from.remembered)
    prove every state in noted { not from.remembered.has(state) }
  }

  var remembered = from.remembered + noted
  remembered.retain(state => not routes.any(route => is_dropped(source, route, state)))
  prove if step.is_valid(source, from) { step.has_no_repeats(remembered) }
  remembered.sort()
  remembered
}

// Whether an active state becomes remembered as the routes are taken.
fn is_noted(source: Chart, routes: [Route], state: Size) -> Bool {
  source.keepers[state] is some(keeper)
    and step.is_left(keeper, routes)
    and source.states[state].parent is some(parent)
    and source.states[parent].kind is :compound(initial)
    and state != initial
}

fn is_dropped(source: Chart, route: Route, state: Size) -> Bool {
  keeper = source.keepers[state] else panic("a remembered state has a keeper")
  (keeper != route.target and source.states[keeper].span.has(route.target))
    or (route.is_afresh and source.states[route.target].span.has(keeper))
}

pub fn still_remembered(source: Chart, resumable: [Size], active: [Size]) -> List<Size> {
  claim if every state in resumable { keeper_of(source.keepers, state) >= 0 } {
    result == remembered_of(source, resumable, active)
  }

  resumable.filter(state => source.keepers[state] is some(keeper) and not active.has(keeper))
}

// What one inactive state remembers: its child, or for deep history the innermost states.
pub data Memory { owner: Size, states: List<Size> }

// The states that remember something, in the chart's order.
pub fn memories(source: Chart, combination: Combination) -> List<Memory> {
  if combination.remembered.is_empty() { return [] }

  var owners = Set<Size>()
  for state in combination.remembered {
    var inner = state
    while source.keepers[inner] is some(keeper)
        and not owners.has(keeper)
        and not combination.active.has(keeper) {
      owners.add(keeper)
      inner = keeper
    }
  }

  owners.keys()
    .sorted()
    .filter_map(owner => memory_of(source.states, combination.remembered, owner))
}

fn memory_of(states: [State], remembered: [Size], owner: Size) -> Memory? {
  proved require chart.is_tree(states)

  if states[owner].history is :shallow {
    child = try remembered.first_where(state => states[state].parent == owner)
    return Memory { owner, states: [child] }
  }

  resumed = step.entered_inside(states, owner, remembered)
  if not resumed.any(state => remembered.has(state)) { return none }
  Memory { owner, states: resumed.filter(state => states[state].kind is :simple) }
}
