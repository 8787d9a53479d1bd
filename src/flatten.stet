// Finds every combination of states that a chart can reach, and what each event does there.
import ./chart { Chart }
import ./diagram { Diagrams }
import ./machine { Machine, Outcome }
import ./priority
import ./step { Combination }

pub data Flattened {
  machine: Machine,
  combinations: List<Combination>,  // One for each of the machine's states.
  is_taken: List<Bool>,             // Whether each of the chart's transitions is ever taken.
}

// Numbers lists in the order in which they're first seen.
type Numbering { lists: List<List<Size>> = [], numbers: Map<List<Size>, Size> = Map() }

fn Numbering.number(edit self, list: [Size]) -> Size {
  if @numbers.get(list) is some(number) { return number }

  number = @lists.size
  @numbers[copy list] = number
  @lists.push(copy list)
  number
}

// Which transitions are taken, for each answer of the guards. That depends only on which ones the
// active states have for the event, so many combinations share a decision.
type Decisions { diagrams: Diagrams<List<Size>>, by_candidates: Map<List<Size>, Size> }

fn Decisions.decide(edit self, source: Chart, candidates: [Size]) -> Size {
  if @by_candidates.get(candidates) is some(decision) { return decision }

  decision = priority.decide(edit @diagrams, source.transitions, candidates)
  @by_candidates[copy candidates] = decision
  decision
}

pub fn flatten(source: Chart) -> Flattened {
  var by_state = List.filled(source.states.size, List<Size>())
  for number, transition in source.transitions { by_state[transition.source.first].push(number) }

  start = step.start(source)
  var combinations = Numbering {}, sequences = Numbering {}
  _ = combinations.number(start.next)
  _ = sequences.number([])  // This is machine.no_actions.

  var decisions = Decisions { diagrams: diagram.new(), by_candidates: Map() }
  var diagrams = diagram.new<Outcome>(), reactions = List<List<Size>>()
  var is_taken = List.filled(source.transitions.size, false)
  while reactions.size < combinations.lists.size {
    state = reactions.size
    active = copy combinations.lists[state]
    var by_event = List.filled(source.events.size, List<Size>())
    for member in active {
      for number in by_state[member] { by_event[source.transitions[number].event].push(number) }
    }

    ignored = diagrams.leaf(Outcome { sequence: machine.no_actions, next: state })
    var row = List.filled(source.events.size, ignored)
    for event, candidates in by_event {
      if candidates.is_empty() { continue }

      decision = decisions.decide(source, candidates)
      row[event] = diagrams.add_changed(decisions.diagrams, decision, taken => {
        for number in taken { is_taken[number] = true }
        made = step.step(source, active, taken)
        Outcome { sequence: sequences.number(made.actions), next: combinations.number(made.next) }
      })
    }

    reactions.push(row)
  }

  Flattened {
    machine: Machine {
      start_actions: start.actions,
      sequences: sequences.lists,
      diagrams,
      reactions,
    },
    combinations: combinations.lists,
    is_taken,
  }
}
