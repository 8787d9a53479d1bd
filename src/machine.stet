// A flat state machine, which has no nesting left. It starts in state 0.
import ./diagram { Diagrams }

// `sequence` is a position in the machine's `sequences`.
pub data Outcome { sequence: Size, next: Size }

pub fn Outcome.renumbered(self, numbers: [Size]) -> Outcome {
  Outcome { sequence: @sequence, next: numbers[@next] }
}

// The position of the empty sequence in every machine.
pub const no_actions = 0

pub data Machine {
  start_actions: List<Size>,
  sequences: List<List<Size>>,  // Each different sequence of actions is here once.
  diagrams: Diagrams<Outcome>,
  reactions: List<List<Size>>,  // A diagram for each state, and in it for each event.
  tags: List<List<Size>>,       // The tags that are true in each state, in rising order.
}

// For each tag, the states in which it's true, in rising order.
pub fn Machine.states_by_tag(self, tag_count: Size) -> List<List<Size>> {
  claim result.size == tag_count
  claim every tag, states in result {
    every state: Size {
      states.has(state) == (state < @tags.size and @tags[state].has(tag))
    }
  }

  var by_tag = List.filled(tag_count, List<Size>())
  for state, tags in @tags {
    for at, added in tags {
      invariant every tag, states in by_tag {
        every other: Size {
          states.has(other)
            == ((other < state and @tags[other].has(tag))
              or (other == state and tags[..at].has(tag)))
        }
      }

      by_tag[added].push(state)
    }
  }

  by_tag
}
