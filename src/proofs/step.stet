// Why a route enters the right states.
part of step

spec fn are_chosen_children(states: [State], state: Int, target: Int, children: [Int]) -> Bool {
  has_no_repeats(children)
    and (every child in children {
      state < child < states.size
        and parent_of(states, child) == state
        and is_chosen(states, target, child)
    })
    and (every child in 0..states.size {
      if parent_of(states, child) == state and is_chosen(states, target, child) {
        children.has(child)
      }
    })
}

// Besides the route's outermost state, `entered` has just the chosen children of its first `done`.
spec fn is_partly_entered(states: [State], route: Route, entered: [Int], done: Int) -> Bool {
  0 <= done <= entered.size
    and entered.size > 0
    and entered[0] == route.enters
    and has_no_repeats(entered)
    and (every state in entered { state >= route.enters and is_entered(states, route, state) })
    and (every at in 1..entered.size {
      any earlier in 0..done { entered[earlier] == parent_of(states, entered[at]) }
    })
    and (every at in 0..done {
      every child in 0..states.size {
        if parent_of(states, child) == entered[at] and is_chosen(states, route.target, child) {
          entered.has(child)
        }
      }
    })
}

proof fn enter_children(states: [State], route: Route, entered: [Int], done: Int, children: [Int]) {
  require is_partly_entered(states, route, entered, done) and done < entered.size
  require are_chosen_children(states, entered[done], route.target, children)
  claim is_partly_entered(states, route, entered + children, done + 1)

  prove every child in children { not entered.has(child) }
  prove every child in children { is_entered(states, route, child) }
}

proof fn all_are_entered(states: [State], route: Route, entered: [Int], state: Int) {
  require is_partly_entered(states, route, entered, entered.size)
  require is_entered(states, route, state)
  claim entered.has(state)
  decreases state

  if state > route.enters {
    all_are_entered(states, route, entered, parent_of(states, state))
  }
}
