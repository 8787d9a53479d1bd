// Traces each state number back to the chart.
import ./chart { Chart }
import ./history { Memory }
import ./step { Combination }

const heading = "State"

// One row for each combination, so a merged state has several. A row names only the innermost
// active states, since their paths show the rest. What the inactive states remember comes after.
pub fn rows(source: Chart, combinations: [Combination], state_of: [Size]) -> List<Text> {
  names = List.filled_by(source.states.size, state => {
    if source.states[state].kind is not :simple { return none }
    some(label(source, state, below: chart.root))
  })

  width = max(heading.size, "{state_of.max() else panic("there's a first state")}".size)
  var lines: List<Text> = ["{heading.pad_end(width)}  Active in the chart (line)"]
  order = List.filled_by(combinations.size, at => at).sorted_by(at => state_of[at])
  for at in order {
    var line = "{state_of[at]}".pad_start(width), separator: Str = "  "
    for state in combinations[at].active {
      some(name) = names[state] else continue
      line += separator
      line += name
      separator = ", "
    }

    for memory in history.memories(source, combinations[at]) { line += clause(source, memory) }
    lines.push(line)
  }

  lines
}

fn label(source: Chart, state: Size, below: Size) -> Text {
  "{chart.path_of(source.states, state, below)} ({source.states[state].line})"
}

fn clause(source: Chart, memory: Memory) -> Text {
  labels = memory.states.map(state => label(source, state, below: memory.owner))
  "; {chart.path_of(source.states, memory.owner)} remembers {labels.join(", ")}"
}
