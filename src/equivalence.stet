// Checks a merge, and proves that one which passes can't be told from the original machine. So the
// search for equivalent states doesn't have to be trusted.
import ./chart { Answers }
import ./diagram { Node, result_at }
import ./machine { Machine, Outcome }

pub data Input { event: Size, answers: Answers }

// The actions that a machine runs for each input in turn. An event that it doesn't have ends them.
pub spec fn actions_from(flat: Machine, state: Size, inputs: [Input]) -> [List<Size>] {
  input = inputs.first() else return []
  row = flat.reactions.get(state) else return []
  top = row.get(input.event) else return []
  outcome = result_at(flat.diagrams.nodes, top, input.answers) else return []
  actions = flat.sequences.get(outcome.sequence) else return []
  [actions] + actions_from(flat, outcome.next, inputs[1..])
}

// Whether the node `at` became one with the same guard, the same actions and the merged
// destinations. A test may be dropped if both its branches became the same node.
fn is_node_kept(
  before: [Node<Outcome>],
  after: [Node<Outcome>],
  state_of: [Size],
  node_of: [Size],
  at: Size,
) -> Bool {
  if at >= before.size or at >= node_of.size or node_of[at] >= after.size { return false }

  match before[at] {
    :leaf(outcome) => after[node_of[at]] is :leaf(kept)
      and kept.sequence == outcome.sequence
      and state_of.get(outcome.next) == kept.next
    :test(test) => {
      if test.yes >= at or test.no >= at { return false }

      (yes, no) = (node_of[test.yes], node_of[test.no])
      if yes == no { return node_of[at] == yes }
      after[node_of[at]] is :test(kept)
        and kept.guard == test.guard
        and kept.yes == yes < node_of[at]
        and kept.no == no < node_of[at]
    }
  }
}

fn is_row_kept(before: [Size], after: [Size], node_of: [Size]) -> Bool {
  before.size == after.size and every event, top in before { node_of.get(top) == after[event] }
}

pub fn are_tags_kept(original: Machine, merged: Machine, state_of: [Size]) -> Bool {
  original.tags.size == state_of.size and every state, number in state_of {
    number < merged.tags.size and merged.tags[number] == original.tags[state]
  }
}

// `state_of` and `node_of` say what each of the original's states and diagram nodes became.
pub fn is_faithful(original: Machine, merged: Machine, state_of: [Size], node_of: [Size]) -> Bool {
  merged.sequences == original.sequences
    and state_of.size == original.reactions.size
    and node_of.size == original.diagrams.nodes.size
    and every at in 0..node_of.size {
      is_node_kept(original.diagrams.nodes, merged.diagrams.nodes, state_of, node_of, at)
    }
    and every state, row in original.reactions {
      merged.reactions.get(state_of[state]) is some(kept) and is_row_kept(row, kept, node_of)
    }
    and are_tags_kept(original, merged, state_of)
}

// For any answers of the guards, a diagram keeps its actions and goes to the merged destination.
proof fn same_outcome(
  before: List<Node<Outcome>>,
  after: List<Node<Outcome>>,
  state_of: List<Size>,
  node_of: List<Size>,
  at: Size,
  answers: Answers,
) {
  require at < node_of.size == before.size
  require every node in 0..node_of.size { is_node_kept(before, after, state_of, node_of, node) }
  claim result_at(before, at, answers) is some(outcome)
    and result_at(after, node_of[at], answers) is some(kept)
    and kept.sequence == outcome.sequence
    and state_of.get(outcome.next) == kept.next
  decreases at

  if before[at] is :test(test) {
    same_outcome(before, after, state_of, node_of, test.yes, answers)
    same_outcome(before, after, state_of, node_of, test.no, answers)
  }
}

pub proof fn same_actions(
  original: Machine,
  merged: Machine,
  state_of: List<Size>,
  node_of: List<Size>,
  state: Size,
  inputs: [Input],
) {
  require is_faithful(original, merged, state_of, node_of) and state < state_of.size
  claim actions_from(merged, state_of[state], inputs) == actions_from(original, state, inputs)
  decreases inputs.size

  if inputs.first() is some(input) and original.reactions[state].get(input.event) is some(top) {
    (before, after) = (original.diagrams.nodes, merged.diagrams.nodes)
    same_outcome(before, after, state_of, node_of, top, input.answers)
    if result_at(before, top, input.answers) is some(outcome) {
      same_actions(original, merged, state_of, node_of, outcome.next, inputs[1..])
    }
  }
}

// For any answers of the guards, the state that `state` became runs the same actions for the event,
// and goes to the state that its destination became.
pub spec fn is_reaction_kept(
  original: Machine,
  merged: Machine,
  state_of: [Size],
  state: Int,
  event: Int,
) -> Bool {
  0 <= state < state_of.size
    and original.reactions.get(state)?.get(event) is some(top)
    and merged.reactions.get(state_of[state])?.get(event) is some(kept_top)
    and every answers: Answers {
      result_at(original.diagrams.nodes, top, answers) is some(outcome)
        and result_at(merged.diagrams.nodes, kept_top, answers) is some(kept)
        and merged.sequences.get(kept.sequence) == original.sequences.get(outcome.sequence)
        and state_of.get(outcome.next) == kept.next
    }
}

pub proof fn same_reaction(
  original: Machine,
  merged: Machine,
  state_of: List<Size>,
  node_of: List<Size>,
  state: Size,
  event: Size,
) {
  require is_faithful(original, merged, state_of, node_of)
    and state < original.reactions.size
    and event < original.reactions[state].size
  claim is_reaction_kept(original, merged, state_of, state, event)

  (before, after) = (original.diagrams.nodes, merged.diagrams.nodes)
  top = original.reactions[state][event]
  prove every answers: Answers {
    result_at(before, top, answers) is some(outcome)
      and result_at(after, node_of[top], answers) is some(kept)
      and kept.sequence == outcome.sequence
      and state_of.get(outcome.next) == kept.next
  } by {
    same_outcome(before, after, state_of, node_of, top, answers)
  }
}
