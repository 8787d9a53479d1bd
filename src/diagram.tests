// Walks down a diagram to its result, for any test. It's separate from `result_at`, which the
// claims use, so that a slip there can't hide in the tests too.
pub fn follow<T: Key + Copy>(nodes: [Node<T>], top: Size, answer_of: fn(Size) -> Bool) -> T {
  var at = top
  loop {
    match nodes[at] {
      :leaf(value) => return value
      :test(test) => at = if answer_of(test.guard) { test.yes } else { test.no }
    }
  }
}

// Bit n of `answers` is what guard n says.
fn is_true(answers: Int, guard: Size) -> Bool { ((answers >> guard) & 1) == 1 }

type Formula = a | b | c | opposite(Formula) | both(Formula, Formula) | either(Formula, Formula)

fn Formula.condition(self) -> Condition {
  match self {
    :a => :guard(0)
    :b => :guard(1)
    :c => :guard(2)
    :opposite(inner) => :negated(inner.condition())
    :both(left, right) => :all([left.condition(), right.condition()])
    :either(left, right) => :one([left.condition(), right.condition()])
  }
}

fn Formula.holds(self, answers: Int) -> Bool {
  match self {
    :a => is_true(answers, 0)
    :b => is_true(answers, 1)
    :c => is_true(answers, 2)
    :opposite(inner) => not inner.holds(answers)
    :both(left, right) => left.holds(answers) and right.holds(answers)
    :either(left, right) => left.holds(answers) or right.holds(answers)
  }
}

fn results(store: Diagrams<Int>, diagram: Size) -> List<Int> {
  List.filled_by(8, answers => follow(store.nodes, diagram, guard => is_true(answers, guard)))
}

// Gives the position of the first formula that holds, or -1.
fn first_of(edit store: Diagrams<Int>, formulas: [Formula]) -> Size {
  var diagram = store.leaf(-1)
  for position, formula in reverse formulas {
    found = store.leaf(position)
    diagram = store.when(formula.condition(), found, diagram)
  }

  diagram
}

test "a diagram gives what its conditions say" (formulas: List<Formula>) {
  var store = new<Int>()
  diagram = first_of(edit store, formulas)
  expect results(store, diagram)
    == List.filled_by(8, answers => formulas.find_where(formula => formula.holds(answers)) else -1)
}

test "diagrams are the same exactly when their results are" (left: Formula, right: Formula) {
  var store = new<Int>()
  one = first_of(edit store, [left])
  other = first_of(edit store, [right])
  expect (one == other) == (results(store, one) == results(store, other))
  expect one == first_of(edit store, [:either(:both(right, left), :both(:opposite(right), left))])
}

test "a changed copy drops the tests that no longer matter" (formulas: List<Formula>) {
  var store = new<Int>(), copies = new<Int>()
  diagram = first_of(edit store, formulas)
  changed = copies.add_changed(store, diagram, position => min(position, 0))
  expect results(copies, changed) == results(store, diagram).map(position => min(position, 0))

  found = copies.leaf(0)
  missing = copies.leaf(-1)
  expect changed == copies.when(:one(formulas.map(formula => formula.condition())), found, missing)
}

test "a diagram can give just the results that some answers lead to" (formulas: List<Formula>) {
  var store = new<Int>()
  diagram = first_of(edit store, formulas)
  for wanted in -1..formulas.size {
    expect store.can_give(diagram, value => value == wanted) == results(store, diagram).has(wanted)
  }
}
