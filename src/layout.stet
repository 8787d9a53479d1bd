// Turns one state's reaction to one event into statements.
//
// A node that several tests lead to is written just once, after them, and is reached by falling
// through or by a jump forward. Copying it into each branch would double the code for every
// transition with a guard such as `a and b`.
import ./diagram { Test }
import ./machine { Machine, Outcome }

pub data Check { guard: Size, answer: Bool }

pub type Statement =
  | call(action: Size)
  | set_state(Size)
  | finish
  | begin_if(List<Check>)  // The checks are made in order, until one fails.
  | end_if
  | jump(label: Size)
  | label(Size)

type Writer {
  state: Size,
  labels: Map<Size, Size> = Map(),  // The label of each shared node, in the order they're written.
  jumped_to: Set<Size> = Set(),
  statements: List<Statement> = [],
}

// Every way through the statements ends at a `finish`.
pub fn statements_for(flat: Machine, state: Size, event: Size) -> List<Statement> {
  var writer = Writer { state }, piece = flat.reactions[state][event]
  shared = shared_nodes(flat, piece)
  for label, node in shared { writer.labels[node] = label }

  for label, node in shared {
    writer.write_node(flat, piece, following: node)
    if writer.jumped_to.has(label) { writer.statements.push(:label(label)) }
    piece = node
  }

  writer.write_node(flat, piece, following: none)
  writer.statements
}

// The nodes that more than one test leads to, each before any that it leads to.
fn shared_nodes(flat: Machine, top: Size) -> List<Size> {
  if flat.diagrams.nodes[top] is :leaf(_) { return [] }

  nodes = flat.diagrams.nodes_of(top)
  var uses = Map<Size, Int>()
  for node in nodes {
    :test(test) = flat.diagrams.nodes[node] else continue
    uses.increment(test.yes)
    uses.increment(test.no)
  }

  nodes.reversed().filter(node => uses.get(node) is some(count) and count > 1)
}

// `following` is the node that runs next if these statements fall through.
fn Writer.write_node(edit self, flat: Machine, node: Size, following: Size?) {
  match flat.diagrams.nodes[node] {
    :leaf(outcome) => {
      for action in flat.sequences[outcome.sequence] { @statements.push(:call(action)) }
      if outcome.next != @state { @statements.push(:set_state(outcome.next)) }
      @statements.push(:finish)
    }
    :test(test) => {
      if sole_branch(test, following) is some((answer, branch)) {
        @write_if(flat, Check { guard: test.guard, answer }, branch, following)
      } else {
        @write_if(flat, Check { guard: test.guard, answer: true }, test.yes, none)
        @write_branch(flat, test.no, following)
      }
    }
  }
}

// If one of a test's branches can fall through, returns the other and the answer that leads to it.
fn sole_branch(test: Test, following: Size?) -> (Bool, Size)? {
  if test.no == following { return (true, test.yes) }
  if test.yes == following { return (false, test.no) }
  none
}

// An `if` that would hold nothing but another is joined with it.
fn Writer.write_if(edit self, flat: Machine, first: Check, node: Size, following: Size?) {
  var checks: List<Check> = [first], body = node
  while not @labels.has(body) {
    :test(test) = flat.diagrams.nodes[body] else break
    (answer, branch) = sole_branch(test, following) else break
    checks.push(Check { guard: test.guard, answer })
    body = branch
  }

  @statements.push(:begin_if(checks))
  @write_branch(flat, body, following)
  @statements.push(:end_if)
}

fn Writer.write_branch(edit self, flat: Machine, node: Size, following: Size?) {
  ignored = Outcome { sequence: machine.no_actions, next: @state }
  if flat.diagrams.nodes[node] != :leaf(ignored) and @labels.get(node) is some(label) {
    @jumped_to.add(label)
    @statements.push(:jump(label))
  } else {
    @write_node(flat, node, following)
  }
}
