// Makes one state of all the states that behave identically.
import ./diagram
import ./equivalence
import ./machine { Machine, Outcome }
import ./partition

// `state_of` says what each of the original machine's states became.
pub data Merged { machine: Machine, state_of: List<Size> }

pub fn merge(original: Machine) -> Merged {
  // Each state runs the same actions as the one that it became, whatever happens from then on.
  claim every state in 0..original.reactions.size {
    every inputs: [equivalence.Input] {
      equivalence.actions_from(result.machine, result.state_of[state], inputs)
        == equivalence.actions_from(original, state, inputs)
    }
  }

  // The merged machine's state goes on standing for the original's.
  claim every state, row in original.reactions {
    every event in 0..row.size {
      equivalence.is_reaction_kept(original, result.machine, result.state_of, state, event)
    }
  }

  // States only become one if they have the same tags.
  claim equivalence.are_tags_kept(original, result.machine, result.state_of)

  claim result.state_of.size == original.reactions.size
  claim every number in result.state_of { number < result.machine.reactions.size }
  claim result.state_of[0] == 0 and result.machine.start_actions == original.start_actions

  state_of = partition.equivalent_states(original)
  var diagrams = diagram.new<Outcome>(), reactions = List<List<Size>>()
  var tags = List<List<Size>>()
  node_of = diagrams.add_all_changed(original.diagrams, outcome => outcome.renumbered(state_of))
  for state, row in original.reactions {
    if state_of[state] != reactions.size { continue }

    reactions.push(row.map(top => node_of[top]))
    tags.push(original.tags[state])
  }

  merged = Machine {
    start_actions: original.start_actions,
    sequences: original.sequences,
    diagrams,
    reactions,
    tags,
  }

  if state_of[0] != 0 or not equivalence.is_faithful(original, merged, state_of, node_of) {
    panic("states that behave differently were merged")
  }

  prove every state in 0..original.reactions.size {
    every inputs: [equivalence.Input] {
      equivalence.actions_from(merged, state_of[state], inputs)
        == equivalence.actions_from(original, state, inputs)
    }
  } by {
    equivalence.same_actions(original, merged, state_of, node_of, state, inputs)
  }

  prove every state, row in original.reactions {
    every event in 0..row.size {
      equivalence.is_reaction_kept(original, merged, state_of, state, event)
    }
  } by {
    equivalence.same_reaction(original, merged, state_of, node_of, state, event)
  }

  Merged { machine: merged, state_of }
}
