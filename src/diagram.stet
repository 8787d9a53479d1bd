// Decision diagrams, which say how a result depends on the guards.
//
// A diagram is the number of its top node. Guards are tested in rising order, no test has equal
// branches and no node is stored twice. So two diagrams in one store are the same number exactly
// when they give the same result for all answers of the guards, however their conditions were
// spelled.
import ./chart { Condition }

pub data Test { guard: Size, yes: Size, no: Size }
pub type Node<T> = leaf(T) | test(Test)

// A test always comes after both its branches.
pub type Diagrams<T: Key + Copy> { pub readonly nodes: List<Node<T>>, numbers: Map<Node<T>, Size> }

pub fn new<T: Key + Copy>() -> Diagrams<T> { Diagrams { nodes: [], numbers: Map() } }

fn Diagrams.add(edit self, take node: Node<T>) -> Size {
  if @numbers.get(node) is some(number) { return number }

  number = @nodes.size
  @numbers[node] = number
  @nodes.push(node)
  number
}

pub fn Diagrams.leaf(edit self, take value: T) -> Size { @add(:leaf(value)) }

// The caller sees to it that both branches only test later guards.
fn Diagrams.test(edit self, guard: Size, yes: Size, no: Size) -> Size {
  if yes == no { yes } else { @add(:test(Test { guard, yes, no })) }
}

// The diagram that acts as `yes` when the condition holds, and otherwise as `no`.
pub fn Diagrams.when(edit self, condition: Condition, yes: Size, no: Size) -> Size {
  match condition {
    :guard(guard) => {
      var known = Map<(Size, Size), Size>()
      @when_guard(guard, yes, no, edit known)
    }
    :negated(inner) => @when(inner, no, yes)
    :all(parts) => {
      var rest = yes
      for part in reverse parts { rest = @when(part, rest, no) }
      rest
    }
    :one(parts) => {
      var rest = no
      for part in reverse parts { rest = @when(part, yes, rest) }
      rest
    }
  }
}

fn Diagrams.when_guard(
  edit self,
  guard: Size,
  yes: Size,
  no: Size,
  edit known: Map<(Size, Size), Size>,
) -> Size {
  if yes == no { return yes }
  if known.get((yes, no)) is some(diagram) { return diagram }

  var first = guard
  for branch in [yes, no] {
    if @nodes[branch] is :test(test) { first = min(first, test.guard) }
  }

  (yes_if_true, yes_if_false) = @branches(yes, first)
  (no_if_true, no_if_false) = @branches(no, first)
  if first == guard { return @test(guard, yes_if_true, no_if_false) }

  if_true = @when_guard(guard, yes_if_true, no_if_true, edit known)
  if_false = @when_guard(guard, yes_if_false, no_if_false, edit known)
  diagram = @test(first, if_true, if_false)
  known[(yes, no)] = diagram
  diagram
}

// What's left of a diagram for each answer of a guard, when it tests no earlier one.
fn Diagrams.branches(self, diagram: Size, guard: Size) -> (Size, Size) {
  if @nodes[diagram] is :test(test) and test.guard == guard {
    (test.yes, test.no)
  } else {
    (diagram, diagram)
  }
}

// Copies a diagram from another store, with each result replaced by what `change` makes of it.
pub fn Diagrams.add_changed<T: Key + Copy + Owned, U: Key + Copy>(
  edit self,
  from: Diagrams<U>,
  diagram: Size,
  change: fn(U) -> T,
) -> Size {
  if from.nodes[diagram] is :leaf(value) { return @leaf(change(value)) }

  var copies = Map<Size, Size>()
  for node in from.nodes_of(diagram) {
    copies[node] = match from.nodes[node] {
      :leaf(value) => @leaf(change(value))
      :test(test) => @test(test.guard, copies[test.yes], copies[test.no])
    }
  }

  copies[diagram]
}

// Like `add_changed`, for a whole store. Returns what each of its nodes became.
pub fn Diagrams.add_all_changed<T: Key + Copy + Owned, U: Key + Copy>(
  edit self,
  from: Diagrams<U>,
  change: fn(U) -> T,
) -> List<Size> {
  var copies = List<Size>()
  for node in from.nodes {
    copies.push(match node {
      :leaf(value) => @leaf(change(value))
      :test(test) => @test(test.guard, copies[test.yes], copies[test.no])
    })
  }

  copies
}

// Lists a diagram's nodes once each, with a test after its branches, and the `yes` side first.
pub fn Diagrams.nodes_of(self, diagram: Size) -> List<Size> {
  var listed = Set<Size>(), pending: List<Size> = [diagram]
  while copy pending.last() is some(node) {
    match @nodes[node] {
      :test(test) if not listed.has(test.yes) => pending.push(test.yes)
      :test(test) if not listed.has(test.no) => pending.push(test.no)
      else => {
        listed.add(node)
        _ = pending.pop()
      }
    }
  }

  listed.keys()
}
