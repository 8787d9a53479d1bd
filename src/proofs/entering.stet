// Why a route enters the right states.
part of step

spec fn are_chosen_children(
  states: [State],
  resumable: [Int],
  state: Int,
  target: Int,
  children: [Int],
) -> Bool {
  has_no_repeats(children)
    and (every child in children {
      state < child < states.size
        and parent_of(states, child) == state
        and is_chosen(states, resumable, target, child)
    })
    and (every child in 0..states.size {
      if parent_of(states, child) == state and is_chosen(states, resumable, target, child) {
        children.has(child)
      }
    })
}

// Besides the route's outermost state, `entered` has just the chosen children of its first `done`.
spec fn is_partly_entered(
  states: [State],
  resumable: [Int],
  route: Route,
  entered: [Int],
  done: Int,
) -> Bool {
  0 <= done <= entered.size
    and entered.size > 0
    and entered[0] == route.enters
    and has_no_repeats(entered)
    and (every state in entered {
      state >= route.enters and is_entered(states, resumable, route, state)
    })
    and (every at in 1..entered.size {
      any earlier in 0..done { entered[earlier] == parent_of(states, entered[at]) }
    })
    and (every at in 0..done {
      every child in 0..states.size {
        if parent_of(states, child) == entered[at]
            and is_chosen(states, resumable, route.target, child) {
          entered.has(child)
        }
      }
    })
}

proof fn all_are_entered(
  states: [State],
  resumable: [Int],
  route: Route,
  entered: [Int],
  state: Int,
) {
  require is_partly_entered(states, resumable, route, entered, entered.size)
  require is_entered(states, resumable, route, state)
  claim entered.has(state)
  decreases state

  if state > route.enters {
    all_are_entered(states, resumable, route, entered, parent_of(states, state))
  }
}

proof fn target_is_entered(states: [State], resumable: [Int], route: Route, state: Int) {
  require is_tree(states)
    and is_within(states, state, route.enters)
    and is_within(states, route.target, state)
  claim is_entered(states, resumable, route, state)
  decreases state

  if state > route.enters {
    parent = parent_of(states, state)
    chart.only_simple_is_childless(states, parent)
    target_is_entered(states, resumable, route, parent)
  }
}

proof fn has_chosen_child(states: [State], resumable: [Int], target: Int, state: Int) {
  require is_tree(states) and 0 <= state < states.size and states[state].kind is :compound(_)
  claim any child in state + 1..states.size {
    parent_of(states, child) == state and is_chosen(states, resumable, target, child)
  }

  decreases target

  chart.only_simple_is_childless(states, state)
  if is_inside(states, target, state) and parent_of(states, target) != state {
    // The child on the way to the target's parent is also on the way to the target.
    has_chosen_child(states, resumable, parent_of(states, target), state)
  }
}

// An entered state gets all its regions, or one of its children.
proof fn children_are_entered(states: [State], resumable: [Int], route: Route, state: Int) {
  require is_tree(states)
    and 0 <= state < states.size
    and is_entered(states, resumable, route, state)
  claim if is_parallel(states, state) {
    every region in states[state].children {
      region < states.size and is_entered(states, resumable, route, region)
    }
  }

  claim if states[state].kind is :compound(_) {
    any child in 0..states.size {
      parent_of(states, child) == state and is_entered(states, resumable, route, child)
    }
  }

  chart.children_are_inside(states, state)
  if states[state].kind is :compound(_) { has_chosen_child(states, resumable, route.target, state) }
}

// One route chooses only one child of a compound state.
proof fn one_child_is_entered(states: [State], resumable: [Int], route: Route, a: Int, b: Int) {
  require is_tree(states)
    and is_entered(states, resumable, route, a)
    and is_entered(states, resumable, route, b)
  require 0 < a < b < states.size and parent_of(states, a) == parent_of(states, b)
  claim is_parallel(states, parent_of(states, a))
}

pub proof fn lists_in_order(list: [Int], end: Int, is_wanted: fn(Int) -> Bool) {
  require is_rising(list) and end >= 0
  require every number in list { 0 <= number < end and is_wanted(number) }
  require every number in 0..end {
    if is_wanted(number) { list.has(number) }
  }

  claim list == range_list(0, end).filter(is_wanted)

  all = range_list(0, end)
  prove every number in list { all[number] == number and all.filter(is_wanted).has(number) }
  same_members_sorted(list, all.filter(is_wanted), (a, b) => a < b)
}
