// Turns one state's reaction to one event into statements.
//
// A node that several tests lead to is written just once, after them, and is reached by falling
// through or by a jump forward. Copying it into each branch would double the code for every
// transition with a guard such as `a and b`. If the `if`s would still lie too deep for C, every
// node is written that way, and then none is inside another.
part proofs/layout

import ./chart { Answers }
import ./diagram { Test, is_above, result_at, starts_from }
import ./machine { Machine, Outcome }
import ./running { Run }

// C99 promises 127 levels of blocks. The function takes one, and its `switch` and each `if` two.
const max_depth_of_ifs = 62

pub data Check { guard: Size, answer: Bool }

pub type Statement =
  | call(action: Size)
  | set_state(Size)
  | finish
  | begin_if(List<Check>)  // The checks are made in order, until one fails.
  | end_if
  | jump(label: Size)
  | label(Size)

type Writer {
  state: Size,
  shared: List<Size>,       // The shared nodes, in the order in which they're written.
  labels: Map<Size, Size>,  // The position of each of those.
  jumped_to: Set<Size> = Set(),
  statements: List<Statement> = [],
}
  claim every node, label in @labels { label < @shared.size and @shared[label] == node }

// For all answers of the guards, the statements do what the state's diagram for the event says.
pub spec fn is_laid_out(flat: Machine, state: Int, event: Int, statements: [Statement]) -> Bool {
  0 <= state < flat.reactions.size
    and 0 <= event < flat.reactions[state].size
    and every answers: Answers {
      result_at(flat.diagrams.nodes, flat.reactions[state][event], answers) is some(outcome)
        and outcome.sequence < flat.sequences.size
        and running.does(statements, state, answers, flat.sequences[outcome.sequence], outcome.next)
    }
}

// States with the same statements share them, and those that ignore the event have no case.
pub fn cases_for(flat: Machine, event: Size) -> Map<List<Statement>, List<Size>> {
  claim every statements, states in result {
    every state in states { is_laid_out(flat, state, event, statements) }
  }

  claim every state in 0..flat.reactions.size { is_covered(flat, state, event, result) }

  var cases = Map<List<Statement>, List<Size>>()
  for state in 0..flat.reactions.size {
    invariant every statements, states in cases {
      every done in states { is_laid_out(flat, done, event, statements) }
    }

    invariant every done in 0..state { is_covered(flat, done, event, cases) }

    statements = statements_for(flat, state, event)
    if statements is not [:finish] { cases.get_or_insert(statements, []).push(state) }
  }

  cases
}

// A state has a case, unless it's right for it to do nothing.
spec fn is_covered(
  flat: Machine,
  state: Int,
  event: Int,
  cases: Map<List<Statement>, List<Size>>,
) -> Bool {
  is_laid_out(flat, state, event, [:finish]) or any _, states in cases { states.has(state) }
}

fn statements_for(flat: Machine, state: Size, event: Size) -> List<Statement> {
  claim is_laid_out(flat, state, event, result)

  nested = statements_sharing(flat, state, event, min_uses: 2)
  if depth_of_ifs(nested) <= max_depth_of_ifs { return nested }
  statements_sharing(flat, state, event, min_uses: 1)
}

fn depth_of_ifs(statements: [Statement]) -> Int {
  var depth = 0, deepest = 0
  for statement in statements {
    if statement is :begin_if(_) { depth += 1 }
    if statement is :end_if { depth -= 1 }
    deepest = max(deepest, depth)
  }

  deepest
}

fn statements_sharing(flat: Machine, state: Size, event: Size, min_uses: Int) -> List<Statement> {
  claim is_laid_out(flat, state, event, result)

  top = flat.reactions[state][event]
  shared = shared_nodes(flat, top, min_uses)
  var labels = Map<Size, Size>()
  for label, node in shared { labels[node] = label }

  var writer = Writer { state, shared, labels }, piece = top
  for label, node in shared {
    invariant every placed in 0..label { not is_above(flat.diagrams.nodes, piece, shared[placed]) }
    invariant every answers: Answers { is_on_course(flat, writer, top, piece, label, answers) }

    spec before = writer
    writer.write_node(flat, piece, following: node)
    spec written = writer
    if writer.jumped_to.has(label) { writer.push(:label(label)) }
    prove every answers: Answers { is_on_course(flat, writer, top, node, label + 1, answers) } by {
      stays_on_course(flat, before, written, writer, top, piece, label, answers)
    }

    piece = node
  }

  writer.write_node(flat, piece, following: none)
  writer.statements
}

// The nodes that at least `min_uses` tests lead to, each before any that it leads to.
fn shared_nodes(flat: Machine, top: Size, min_uses: Int) -> List<Size> {
  claim top < flat.diagrams.nodes.size and every node in result { node < flat.diagrams.nodes.size }
  claim every later in 0..result.size {
    every earlier in 0..later {
      not is_above(flat.diagrams.nodes, result[later], result[earlier])
    }
  }

  // This only saves time. Most reactions ask no guard, so there are no uses to count.
  if flat.diagrams.nodes[top] is :leaf(_) { return [] }

  nodes = flat.diagrams.nodes_of(top)
  var uses = Map<Size, Int>()
  for node in nodes {
    :test(test) = flat.diagrams.nodes[node] else continue
    uses.increment(test.yes)
    uses.increment(test.no)
  }

  nodes.reversed().filter(node => uses.get(node) is some(count) and count >= min_uses)
}

// `following` is the node that runs next if these statements fall through.
fn Writer.write_node(edit self, flat: Machine, node: Size, following: Size?) {
  claim has_added(self, old self)
  claim every answers: Answers {
    acts_as(flat, self, run_of(old self, answers), node, following, answers, false)
  }

  match flat.diagrams.nodes[node] {
    :leaf(outcome) => @write_outcome(flat, outcome)
    :test(test) => {
      if sole_branch(test, following) is some((answer, branch)) {
        @write_if(flat, Check { guard: test.guard, answer }, branch, following)
      } else {
        @write_if(flat, Check { guard: test.guard, answer: true }, test.yes, none)
        @write_branch(flat, test.no, following)
      }
    }
  }
}

fn Writer.write_outcome(edit self, flat: Machine, outcome: Outcome) {
  claim has_added(self, old self) and outcome.sequence < flat.sequences.size
  claim every answers: Answers {
    (before, after) = (run_of(old self, answers), run_of(self, answers))
    if before.mode is not :obeying {
      after == before
    } else if not before.is_state_set {
      after.mode is :finished
        and after.actions == before.actions + flat.sequences[outcome.sequence]
        and if before.state == @state { after.state == outcome.next }
    }
  }

  actions = flat.sequences[outcome.sequence]
  for at, action in actions {
    invariant every answers: Answers {
      before = run_of(old self, answers)
      if before.mode is not :obeying {
        run_of(self, answers) == before
      } else if not before.is_state_set {
        run_of(self, answers) == Run { ..before, actions: before.actions + actions[..at] }
      }
    }

    @push(:call(action))
  }

  if outcome.next != @state { @push(:set_state(outcome.next)) }
  @push(:finish)
}

fn Writer.push(edit self, take statement: Statement) {
  claim has_added(self, old self) and identical(@jumped_to, old @jumped_to)
  claim every answers: Answers {
    run_of(self, answers) == running.after(run_of(old self, answers), statement, answers)
  }

  @statements.push(statement)
}

// If one of a test's branches can fall through, returns the other and the answer that leads to it.
fn sole_branch(test: Test, following: Size?) -> (Bool, Size)? {
  if test.no == following { return (true, test.yes) }
  if test.yes == following { return (false, test.no) }
  none
}

// An `if` that would hold nothing but another is joined with it.
fn Writer.write_if(edit self, flat: Machine, first: Check, node: Size, following: Size?) {
  proved require starts_from(flat.diagrams.nodes, node, first.guard + 1)
  claim has_added(self, old self)
  claim every answers: Answers {
    acts_as_if(flat, self, run_of(old self, answers), first, node, following, answers)
  }

  var checks: List<Check> = [first], body = node
  while not @labels.has(body) {
    invariant every to: Size {
      if body == to or is_above(flat.diagrams.nodes, body, to) {
        node == to or is_above(flat.diagrams.nodes, node, to)
      }
    }

    invariant every answers: Answers {
      are_joined(flat, run_of(self, answers), first, node, following, checks, body, answers)
    }

    :test(test) = flat.diagrams.nodes[body] else break
    (answer, branch) = sole_branch(test, following) else break
    check = Check { guard: test.guard, answer }

    checks.push(check)
    body = branch
  }

  @push(:begin_if(checks))
  @write_branch(flat, body, following)
  @push(:end_if)
}

fn Writer.write_branch(edit self, flat: Machine, node: Size, following: Size?) {
  claim has_added(self, old self)
  claim every answers: Answers {
    acts_as(flat, self, run_of(old self, answers), node, following, answers, true)
  }

  ignored = Outcome { sequence: machine.no_actions, next: @state }
  if flat.diagrams.nodes[node] != :leaf(ignored) and @labels.get(node) is some(label) {
    @jumped_to.add(label)
    @push(:jump(label))
  } else {
    @write_node(flat, node, following)
  }
}
