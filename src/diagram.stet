// Decision diagrams, which say how a result depends on the guards.
//
// A diagram is the number of its top node. Guards are tested in rising order, no test has equal
// branches and no node is stored twice. So two diagrams in one store are the same number exactly
// when they give the same result for all answers of the guards, however their conditions were
// spelled.
import ./chart { Answers, Condition }

pub data Test { guard: Size, yes: Size, no: Size }
pub type Node<T> = leaf(T) | test(Test)

pub type Diagrams<T: Key + Copy> { pub readonly nodes: List<Node<T>>, numbers: Map<Node<T>, Size> }
  claim is_ordered(@nodes)
  claim every node, number in @numbers { number < @nodes.size and @nodes[number] == node }

// One diagram that's kept by itself, and can't grow.
pub type Diagram<T: Key + Copy> { pub readonly nodes: List<Node<T>>, pub readonly top: Size }
  claim is_ordered(@nodes) and @top < @nodes.size

// A test comes after both its branches, which differ, and which only test later guards.
pub spec fn is_ordered<T: Key + Copy>(nodes: [Node<T>]) -> Bool {
  every at, node in nodes {
    if node is :test(test) {
      test.yes < at
        and test.no < at
        and test.yes != test.no
        and starts_from(nodes, test.yes, test.guard + 1)
        and starts_from(nodes, test.no, test.guard + 1)
    }
  }
}

// Whether a diagram's first test, if it has one, is of this guard or a later one.
pub spec fn starts_from<T: Key + Copy>(nodes: [Node<T>], diagram: Int, guard: Int) -> Bool {
  0 <= diagram < nodes.size and if nodes[diagram] is :test(test) { test.guard >= guard }
}

// Follows a diagram to its result. There's none only if the diagram is malformed.
pub spec fn result_at<T: Key + Copy>(nodes: [Node<T>], at: Size, answers: Answers) -> T? {
  decreases at

  match try nodes.get(at) {
    :leaf(value) => some(value)
    :test(test) => {
      branch = if answers.has(test.guard) { test.yes } else { test.no }
      if branch < at { result_at(nodes, branch, answers) } else { none }
    }
  }
}

// A store that has grown still has all its diagrams.
pub spec fn extends<T: Key + Copy>(after: [Node<T>], before: [Node<T>]) -> Bool {
  before.size <= after.size
    and every at in 0..before.size { after[at] == before[at] }
    and every at in 0..before.size {
      every answers: Answers {
        result_at(after, at, answers) == result_at(before, at, answers)
      }
    }
}

pub fn new<T: Key + Copy>() -> Diagrams<T> { Diagrams { nodes: [], numbers: Map() } }

// An empty store that won't have to grow until it's as large as this one.
pub fn Diagrams.empty_like(self) -> Diagrams<T> {
  var store = new<T>()
  store.nodes.reserve(@nodes.size)
  store.numbers.reserve(@nodes.size)
  store
}

// This is Numbering.number's job, but the store keeps its own list and map. That way `nodes` is a
// plain field, which the claims here and in other modules are about.
fn Diagrams.add(edit self, take node: Node<T>) -> Size {
  proved require if node is :test(test) {
    test.yes != test.no
      and starts_from(@nodes, test.yes, test.guard + 1)
      and starts_from(@nodes, test.no, test.guard + 1)
  }

  claim extends(@nodes, old @nodes) and result < @nodes.size and @nodes[result] == node

  if @numbers.get(node) is some(number) { return number }

  number = @nodes.size
  @numbers[node] = number
  @nodes.push(node)
  number
}

pub fn Diagrams.leaf(edit self, take value: T) -> Size {
  claim extends(@nodes, old @nodes) and result < @nodes.size
  claim @nodes[result] is :leaf(stored) and stored == value
  claim every answers: Answers { result_at(@nodes, result, answers) == some(value) }

  @add(:leaf(value))
}

fn Diagrams.test(edit self, guard: Size, yes: Size, no: Size) -> Size {
  proved require starts_from(@nodes, yes, guard + 1) and starts_from(@nodes, no, guard + 1)
  claim extends(@nodes, old @nodes) and starts_from(@nodes, result, guard)
  claim if yes == no { result == yes }
  claim every answers: Answers {
    result_at(@nodes, result, answers)
      == result_at(old @nodes, if answers.has(guard) { yes } else { no }, answers)
  }

  if yes == no { yes } else { @add(:test(Test { guard, yes, no })) }
}

// The diagram that acts as `yes` when the condition holds, and otherwise as `no`.
pub fn Diagrams.when(edit self, condition: Condition, yes: Size, no: Size) -> Size {
  proved require yes < @nodes.size and no < @nodes.size
  claim extends(@nodes, old @nodes) and result < @nodes.size
  claim every answers: Answers {
    result_at(@nodes, result, answers)
      == result_at(old @nodes, if chart.holds(condition, answers) { yes } else { no }, answers)
  }

  match condition {
    :guard(guard) => {
      var known = Map<(Size, Size), Size>()
      @when_guard(guard, yes, no, edit known)
    }
    :negated(inner) => @when(inner, no, yes)
    :all(parts) => {
      var rest = yes
      for at, part in reverse parts {
        invariant every answers: Answers {
          result_at(@nodes, rest, answers) == result_at(
            old @nodes,
            if every i in at..parts.size { chart.holds(parts[i], answers) } { yes } else { no },
            answers,
          )
        }

        rest = @when(part, rest, no)
      }

      rest
    }
    :one(parts) => {
      var rest = no
      for at, part in reverse parts {
        invariant every answers: Answers {
          result_at(@nodes, rest, answers) == result_at(
            old @nodes,
            if any i in at..parts.size { chart.holds(parts[i], answers) } { yes } else { no },
            answers,
          )
        }

        rest = @when(part, yes, rest)
      }

      rest
    }
  }
}

// The guard that a diagram tests first, if that comes before `at_most`.
spec fn first_guard<T: Key + Copy>(nodes: [Node<T>], diagram: Size, at_most: Int) -> Int {
  if nodes.get(diagram) is some(:test(test)) { min(test.guard, at_most) } else { at_most }
}

// Whether `diagram` acts as `yes` or `no` by the guard's answer, and starts no earlier than need
// be.
spec fn is_switch<T: Key + Copy>(
  nodes: [Node<T>],
  diagram: Size,
  guard: Size,
  yes: Size,
  no: Size,
) -> Bool {
  yes < nodes.size
    and no < nodes.size
    and starts_from(nodes, diagram, first_guard(nodes, yes, first_guard(nodes, no, guard)))
    and every answers: Answers {
      result_at(nodes, diagram, answers)
        == result_at(nodes, if answers.has(guard) { yes } else { no }, answers)
    }
}

fn Diagrams.when_guard(
  edit self,
  guard: Size,
  yes: Size,
  no: Size,
  edit known: Map<(Size, Size), Size>,
) -> Size {
  proved require yes < @nodes.size and no < @nodes.size
  proved require every pair, diagram in known { is_switch(@nodes, diagram, guard, pair.0, pair.1) }
  claim extends(@nodes, old @nodes) and is_switch(@nodes, result, guard, yes, no)
  claim every pair, diagram in known { is_switch(@nodes, diagram, guard, pair.0, pair.1) }

  if yes == no { return yes }
  if known.get((yes, no)) is some(diagram) { return diagram }

  var first = guard
  if @nodes[yes] is :test(test) { first = min(first, test.guard) }
  if @nodes[no] is :test(test) { first = min(first, test.guard) }

  (yes_if_true, yes_if_false) = @branches(yes, first)
  (no_if_true, no_if_false) = @branches(no, first)
  if first == guard { return @test(guard, yes_if_true, no_if_false) }

  if_true = @when_guard(guard, yes_if_true, no_if_true, edit known)
  if_false = @when_guard(guard, yes_if_false, no_if_false, edit known)
  diagram = @test(first, if_true, if_false)
  known[(yes, no)] = diagram
  diagram
}

// What's left of a diagram for each answer of a guard, when it tests no earlier one.
fn Diagrams.branches(self, diagram: Size, guard: Size) -> (Size, Size) {
  proved require starts_from(@nodes, diagram, guard)
  claim starts_from(@nodes, result.0, guard + 1) and starts_from(@nodes, result.1, guard + 1)
  claim every answers: Answers {
    result_at(@nodes, diagram, answers)
      == result_at(@nodes, if answers.has(guard) { result.0 } else { result.1 }, answers)
  }

  if @nodes[diagram] is :test(test) and test.guard == guard {
    (test.yes, test.no)
  } else {
    (diagram, diagram)
  }
}

// Copies a diagram from another store, with each result replaced by what `change` makes of it.
//
// This has a loop of its own, since `add_copies` visits every node of a store. Merging copies one
// small diagram after another out of a huge store, so each may only cost as much as its own nodes.
pub fn Diagrams.add_changed<T: Key + Copy + Owned, U: Key + Copy>(
  edit self,
  from: Diagrams<U>,
  diagram: Size,
  change: fn(U) -> T,
) -> Size {
  claim extends(@nodes, old @nodes) and result < @nodes.size
  claim every answers: Answers {
    result_at(from.nodes, diagram, answers) is some(value)
      and result_at(@nodes, result, answers) == some(change(value))
  }

  // This only saves time. Most diagrams are a single leaf, which needs no list or map.
  if from.nodes[diagram] is :leaf(value) { return @leaf(change(value)) }

  var copies = Map<Size, Size>()
  for node in from.nodes_of(diagram) {
    invariant extends(@nodes, old @nodes)
    invariant every original, copied in copies {
      starts_no_earlier(@nodes, copied, from.nodes, original)
    }

    invariant every original, copied in copies {
      every answers: Answers {
        result_at(from.nodes, original, answers) is some(value)
          and result_at(@nodes, copied, answers) == some(change(value))
      }
    }

    copies[node] = match from.nodes[node] {
      :leaf(value) => @leaf(change(value))
      :test(test) => @test(test.guard, copies[test.yes], copies[test.no])
    }
  }

  copies[diagram]
}

// Whether a copy's first test, if it has one, is of no earlier guard than its original's.
spec fn starts_no_earlier<T: Key + Copy, U: Key + Copy>(
  nodes: [Node<T>],
  copied: Size,
  from: [Node<U>],
  original: Size,
) -> Bool {
  original < from.size and copied < nodes.size and match from[original] {
    :leaf(_) => nodes[copied] is :leaf(_)
    :test(test) => starts_from(nodes, copied, test.guard)
  }
}

// Like `add_changed`, for a whole store. Returns what each of its nodes became.
pub fn Diagrams.add_all_changed<T: Key + Copy + Owned, U: Key + Copy>(
  edit self,
  from: Diagrams<U>,
  change: fn(U) -> T,
) -> List<Size> {
  claim result.size == from.nodes.size

  results = from.nodes.map(node => if node is :leaf(value) { some(change(value)) } else { none })
  @add_copies(from.nodes, results)
}

// The position of the leaf that a diagram ends at.
pub spec fn leaf_at<T: Key + Copy>(nodes: [Node<T>], at: Size, answers: Answers) -> Size {
  decreases at
  claim result <= at
  claim if result_at(nodes, at, answers) is some(value) {
    result < nodes.size and nodes[result] is :leaf(found) and found == value
  }

  if nodes.get(at) is some(:test(test)) {
    branch = if answers.has(test.guard) { test.yes } else { test.no }
    if branch < at { return leaf_at(nodes, branch, answers) }
  }

  at
}

// Copies a diagram, and gives each of its leaves the result at that position in `results`.
pub fn Diagrams.add_with_results<T: Key + Copy + Owned, U: Key + Copy>(
  edit self,
  shape: Diagram<U>,
  results: [T?],
) -> Size {
  require results.size == shape.nodes.size
  claim extends(@nodes, old @nodes) and result < @nodes.size
  claim every answers: Answers {
    result_at(@nodes, result, answers) == results[leaf_at(shape.nodes, shape.top, answers)]
  }

  @add_copies(shape.nodes, results)[shape.top]
}

// Copies every node, giving each leaf the result at its position. Returns what each one became.
fn Diagrams.add_copies<T: Key + Copy + Owned, U: Key + Copy>(
  edit self,
  from: [Node<U>],
  results: [T?],
) -> List<Size> {
  proved require is_ordered(from) and results.size == from.size
  claim extends(@nodes, old @nodes) and result.size == from.size
  claim every original, copied in result {
    copied < @nodes.size and every answers: Answers {
      result_at(@nodes, copied, answers) == results[leaf_at(from, original, answers)]
    }
  }

  var copies = List<Size>()
  copies.reserve(from.size)
  for at, node in from {
    invariant extends(@nodes, old @nodes) and copies.size == at
    invariant every original, copied in copies { starts_no_earlier(@nodes, copied, from, original) }

    // A test's branches come before it, so their copies are already right.
    invariant every original, copied in copies {
      every answers: Answers {
        result_at(@nodes, copied, answers) == results[leaf_at(from, original, answers)]
      }
    }

    copies.push(match node {
      :leaf(_) => @leaf(results[at] else panic("every leaf has a result"))
      :test(test) => @test(test.guard, copies[test.yes], copies[test.no])
    })
  }

  copies
}

// Whether some answers of the guards lead a diagram to a result that's wanted.
pub fn Diagrams.can_give(self, diagram: Size, is_wanted: fn(T) -> Bool) -> Bool {
  var can = List.filled(@nodes.size, false)
  for at, node in @nodes {
    can[at] = match node {
      :leaf(value) => is_wanted(value)
      :test(test) => can[test.yes] or can[test.no]
    }
  }

  can[diagram]
}

pub fn Diagrams.into_diagram(take self, top: Size) -> Diagram<T> {
  require top < @nodes.size
  claim result.nodes == (old self).nodes and result.top == top

  Diagram { nodes: @nodes, top }
}

// Whether some way down from the test `upper` comes to `lower`.
pub spec fn is_above<T: Key + Copy>(nodes: [Node<T>], upper: Size, lower: Size) -> Bool {
  decreases upper
  claim if result { lower < upper }

  nodes.get(upper) is some(:test(test))
    and test.yes < upper
    and test.no < upper
    and (test.yes == lower
      or test.no == lower
      or is_above(nodes, test.yes, lower)
      or is_above(nodes, test.no, lower))
}

// Lists a diagram's nodes once each, with a test after its branches, and the `yes` side first.
pub fn Diagrams.nodes_of(self, diagram: Size) -> List<Size> {
  claim every later in 0..result.size {
    every earlier in 0..later { not is_above(@nodes, result[earlier], result[later]) }
  }

  // This only saves time. Most diagrams are a single leaf, which needs no set or stack.
  if @nodes[diagram] is :leaf(_) { return [diagram] }

  var listed = Set<Size>(), pending: List<Size> = [diagram]
  while copy pending.last() is some(node) {
    invariant every done in listed {
      every to: Size {
        if is_above(@nodes, done, to) { listed.has(to) }
      }
    }

    invariant every later in 0..listed.size {
      every earlier in 0..later {
        not is_above(@nodes, listed.keys()[earlier], listed.keys()[later])
      }
    }

    match @nodes[node] {
      :test(test) if not listed.has(test.yes) => pending.push(test.yes)
      :test(test) if not listed.has(test.no) => pending.push(test.no)
      else => {
        listed.add(node)
        _ = pending.pop()
      }
    }
  }

  listed.keys()
}
