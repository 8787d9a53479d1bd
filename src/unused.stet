// Finds the parts of a chart that can never matter. They leave no trace in the generated code, and
// are usually mistakes.
import ./chart { Chart }
import ./flatten { Flattened }

pub data Warning { line: Int, message: Text }

// Says nothing about what's inside a state that's already been reported.
pub fn warnings(source: Chart, flat: Flattened) -> List<Warning> {
  var is_reached = List.filled(source.states.size, false), found = List<Warning>()
  for combination in flat.combinations {
    for state in combination.active { is_reached[state] = true }
  }

  for number, state in source.states {
    if not is_reached[number] and state.parent is some(parent) and is_reached[parent] {
      path = chart.path_of(source.states, number)
      found.push(Warning { line: state.line, message: "`{path}` is never entered" })
    }
  }

  for number, transition in source.transitions {
    if is_reached[transition.source.first] and not flat.is_taken[number] {
      message = "this transition on `{source.events[transition.event]}` is never taken"
      found.push(Warning { line: transition.line, message })
    }
  }

  found.sorted_by(warning => warning.line)
}
