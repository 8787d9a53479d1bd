// Traces each state number back to the chart.
import ./chart { Chart }
import ./step { Combination }

const heading = "State"

// One row for each combination, so a merged state has several. A row names only the innermost
// active states, since their paths show the rest.
pub fn rows(source: Chart, combinations: [Combination], state_of: [Size]) -> List<Text> {
  names = List.filled_by(source.states.size, state => {
    if source.states[state].kind is not :simple { return none }
    some("{chart.path_of(source.states, state)} ({source.states[state].line})")
  })

  width = max(heading.size, "{state_of.max() else panic("there's a first state")}".size)
  var lines: List<Text> = ["{heading.pad_end(width)}  Active in the chart (line)"]
  order = List.filled_by(combinations.size, at => at).sorted_by(at => state_of[at])
  for at in order {
    active = combinations[at].active.filter_map(state => names[state]).join(", ")
    lines.push("{"{state_of[at]}".pad_start(width)}  {active}")
  }

  lines
}
