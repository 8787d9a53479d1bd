import ./parse

fn sample() -> List<State> {
  parse.parse("chart c \{ parallel P \{ state A \{ state A1 }; state B }; state Q }").states
}

fn with_change(at: Size, change: fn(State) -> State) -> Bool {
  var states = sample()
  states[at] = change(states[at])
  passes_tree_check(states)
}

test "the check refuses states whose spans, parents, children or kinds disagree" {
  expect passes_tree_check(sample()) and not passes_tree_check([])
  expect not passes_tree_check(sample()[..5])
  expect not with_change(2, state => State { ..state, span: Span { first: 2, end: 5 } })
  expect not with_change(3, state => State { ..state, parent: 1 })
  expect not with_change(1, state => State { ..state, children: [4, 2] })
  expect not with_change(1, state => State { ..state, children: [2] })
  expect not with_change(2, state => State { ..state, kind: :compound(4) })
  expect not with_change(2, state => State { ..state, kind: :simple })
  expect not with_change(4, state => State { ..state, kind: :parallel })
}
