// Why the check of each state's children shows that all the states form a tree.
part of chart

proof fn children_are_in_order(states: [State], outer: Size, earlier: Size, later: Size) {
  require passes_tree_check(states)
    and outer < states.size
    and earlier < later < states[outer].children.size
  claim states[states[outer].children[earlier]].span.end <= states[outer].children[later]
  decreases later

  if earlier < later - 1 {
    children_are_in_order(states, outer, earlier, later - 1)
    prove is_filled_by_children(states, states[outer].children[later - 1])
  }
}

proof fn child_is_inside(states: [State], outer: Size, place: Size) {
  require passes_tree_check(states) and outer < states.size and place < states[outer].children.size
  claim outer < states[outer].children[place] < states.size
  claim states[states[outer].children[place]].span.end <= states[outer].span.end

  children = states[outer].children
  prove is_filled_by_children(states, outer) and is_filled_by_children(states, children[0])
  if place > 0 { children_are_in_order(states, outer, 0, place) }
  if place < children.size - 1 {
    children_are_in_order(states, outer, place, children.size - 1)
  }
}

// `inner` is within the child at `place` or a later one.
proof fn spans_nest(states: [State], outer: Size, inner: Size, place: Size) {
  require passes_tree_check(states) and outer < states.size and place < states[outer].children.size
  require states[outer].children[place] <= inner < states[outer].span.end
  claim inner < states.size and states[inner].span.end <= states[outer].span.end
  claim states[inner].parent is some(parent)
    and parent >= outer
    and is_inside(states, inner, parent)
    and states[parent].children.has(inner)
  decreases (states.size - outer, states[outer].children.size - place)

  child = states[outer].children[place]
  child_is_inside(states, outer, place)
  prove is_filled_by_children(states, outer) and is_filled_by_children(states, child)
  if inner >= states[child].span.end {
    spans_nest(states, outer, inner, place + 1)
  } else if inner > child {
    spans_nest(states, child, inner, 0)
  }
}

proof fn checked_states_are_tree(states: [State]) {
  require passes_tree_check(states)
  claim is_tree(states)

  prove every at in 0..states.size {
    states[at].span.first == at and states[at].span.end <= states.size
  }

  prove every at in 1..states.size {
    states[at].parent is some(parent)
      and is_inside(states, at, parent)
      and states[parent].children.has(at)
  } by {
    spans_nest(states, root, at, 0)
  }

  prove every outer in 0..states.size {
    every inner in outer + 1..states[outer].span.end {
      states[inner].span.end <= states[outer].span.end and parent_of(states, inner) >= outer
    }
  } by {
    spans_nest(states, outer, inner, 0)
  }

  prove every at in 0..states.size {
    every later in 0..states[at].children.size {
      every earlier in 0..later { states[at].children[earlier] < states[at].children[later] }
    }
  } by {
    children_are_in_order(states, at, earlier, later)
  }
}

pub proof fn children_are_inside(states: [State], outer: Size) {
  require is_tree(states) and outer < states.size
  claim every child in states[outer].children {
    child < states.size and is_inside(states, child, outer) and parent_of(states, child) == outer
  }

  prove is_filled_by_children(states, outer)
}

pub proof fn siblings_are_apart(states: [State], state: Size) {
  require is_tree(states) and root < state < states.size
  claim every sibling in states[parent_of(states, state)].children {
    sibling == state or states[sibling].span.end <= state or states[state].span.end <= sibling
  }

  children_are_inside(states, parent_of(states, state))
}

pub proof fn only_simple_is_childless(states: [State], state: Size) {
  require is_tree(states) and state < states.size
  claim (states[state].kind is :simple) == (states[state].span.end == state + 1)
  claim if states[state].kind is :compound(initial) {
    initial < states.size and parent_of(states, initial) == state
  }

  prove is_filled_by_children(states, state)
}

// `deep` is the innermost state with deep history that `state` is within, or else -1.
spec fn is_deep_one(states: [State], state: Int, deep: Int) -> Bool {
  (deep == -1 or (is_within(states, state, deep) and states[deep].history is some(:deep)))
    and every outer in deep + 1..state + 1 {
      not (is_within(states, state, outer) and states[outer].history is some(:deep))
    }
}

// A state's keeper has it inside, and is within every other state that covers it.
pub proof fn keeper_is_innermost(source: Chart, state: Int) {
  spec keeper = keeper_of(source.keepers, state)

  require 0 <= state < source.states.size

  claim keeper == -1 or covers(source.states, keeper, state)
  claim every owner in 0..source.states.size {
    if covers(source.states, owner, state) { is_within(source.states, keeper, owner) }
  }
}
