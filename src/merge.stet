// Makes one state of all the states that behave identically.
import ./diagram
import ./machine { Machine, Outcome }
import ./partition

// `state_of` says what each of the original machine's states became.
pub data Merged { machine: Machine, state_of: List<Size> }

pub fn merge(original: Machine) -> Merged {
  state_of = partition.equivalent_states(original)
  var diagrams = diagram.new<Outcome>(), reactions = List<List<Size>>()
  node_of = diagrams.add_all_changed(original.diagrams, outcome => outcome.renumbered(state_of))
  for state, row in original.reactions {
    if state_of[state] == reactions.size { reactions.push(row.map(top => node_of[top])) }
  }

  Merged {
    machine: Machine {
      start_actions: original.start_actions,
      sequences: original.sequences,
      diagrams,
      reactions,
    },
    state_of,
  }
}
