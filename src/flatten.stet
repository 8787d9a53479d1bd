// Finds every combination of states that a chart can reach, and what each event does there.
part proofs/flatten

import ./chart { Answers, Chart }
import ./diagram { Diagrams, Node, result_at }
import ./machine { Machine, Outcome }
import ./numbering { Numbering }
import ./priority { Decided, Decision }
import ./step { Combination }

pub data Flattened {
  machine: Machine,
  combinations: List<Combination>,  // One for each of the machine's states.
  is_taken: List<Bool>,             // Whether each of the chart's transitions is ever taken.
}

// What the chart asks for: the event takes the right ones of the active states' transitions, which
// run `actions` and lead to `next`.
pub spec fn is_reaction(
  source: Chart,
  from: Combination,
  event: Int,
  answers: Answers,
  actions: [Size],
  next: Combination,
) -> Bool {
  opaque

  any taken: List<Size> {
    priority.is_right_choice(
      source.transitions,
      candidates_of(source, from.active, event),
      answers,
      taken,
    )
      and actions == step.actions_of(source, from, taken)
      and step.leads_to(source, from, taken, next)
  }
}

// So the claims in resuming.stet cover any series of reactions.
pub proof fn reaction_is_step(
  source: Chart,
  from: Combination,
  event: Int,
  answers: Answers,
  actions: [Size],
  next: Combination,
) {
  require step.is_valid(source, from) and step.is_valid(source, next)
  require is_reaction(source, from, event, answers, actions, next)
  claim any taken: List<Size> {
    step.is_step(source, from, taken, next) and actions == step.actions_of(source, from, taken)
  }

  prove every taken: List<Size> {
    if priority.is_right_choice(
      source.transitions,
      candidates_of(source, from.active, event),
      answers,
      taken,
    ) and step.leads_to(source, from, taken, next) {
      step.is_step(source, from, taken, next)
    }
  } by {
    prove step.can_take(source, from, taken)
  }
}

spec fn candidates_of(source: Chart, active: [Size], event: Int) -> [Int] {
  range_list(0, source.transitions.size)
    .filter(number => is_candidate(source, active, event, number))
}

spec fn is_candidate(source: Chart, active: [Size], event: Int, number: Int) -> Bool {
  0 <= number < source.transitions.size
    and source.transitions[number].event == event
    and active.has(source.transitions[number].source.first)
}

// For all answers of the guards, the diagram `top` gives the chart's reaction to the event, and
// leads to a legal combination.
pub spec fn reacts_rightly(
  source: Chart,
  combinations: [Combination],
  sequences: [List<Size>],
  nodes: [Node<Outcome>],
  state: Int,
  event: Int,
  top: Size,
) -> Bool {
  0 <= state < combinations.size and top < nodes.size and every answers: Answers {
    result_at(nodes, top, answers) is some(outcome)
      and outcome.sequence < sequences.size
      and outcome.next < combinations.size
      and step.is_valid(source, combinations[outcome.next])
      and is_reaction(
        source,
        combinations[state],
        event,
        answers,
        sequences[outcome.sequence],
        combinations[outcome.next],
      )
  }
}

pub fn flatten(source: Chart) -> Flattened {
  spec flat = result.machine

  // No combination is listed twice. The first is the start, which is legal.
  claim result.combinations.all_distinct(combination => combination)
  claim result.combinations.size > 0
    and step.is_start(source, flat.start_actions, result.combinations[0])

  // A legal one reacts to every event as the chart asks, so all that can be reached are listed.
  claim flat.reactions.size == result.combinations.size
  claim every state, row in flat.reactions {
    row.size == source.events.size and every event, top in row {
      if step.is_valid(source, result.combinations[state]) {
        reacts_rightly(
          source, result.combinations, flat.sequences, flat.diagrams.nodes, state, event, top,
        )
      }
    }
  }

  // Each state has the tags of its combination's active states, and no others.
  claim flat.tags.size == result.combinations.size
  claim every state, tags in flat.tags {
    are_true_tags(source, result.combinations[state].active, tags)
  }

  by_state = transitions_by_state(source)
  start = step.start(source)
  var search = Search {
    diagrams: diagram.new(),
    is_taken: List.filled(source.transitions.size, false),
  }

  _ = search.combinations.number(start.next)
  _ = search.sequences.number([])  // This is machine.no_actions.

  var decisions = Map<List<Size>, Decision>(), reactions = List<List<Size>>()
  while reactions.size < search.combinations.items.size {
    invariant every state, row in reactions {
      is_right_row(source, search, state, row) and row.size == source.events.size
    }

    row = search.row_for(source, by_state, edit decisions, reactions.size)

    // The search only adds to what it has found, so the earlier rows stay right.
    prove every state, earlier in reactions { is_right_row(source, search, state, earlier) }

    reactions.push(row)
  }

  Flattened {
    machine: Machine {
      start_actions: start.actions,
      sequences: search.sequences.items,
      diagrams: search.diagrams,
      reactions,
      tags: search.combinations.items.map(combination => tags_of(source, combination.active)),
    },
    combinations: search.combinations.items,
    is_taken: search.is_taken,
  }
}

pub spec fn are_true_tags(source: Chart, active: [Size], tags: [Size]) -> Bool {
  every tag in 0..source.tags.size {
    tags.has(tag) == chart.is_tag_true(source.states, active, tag)
  }
}

fn tags_of(source: Chart, active: [Size]) -> List<Size> {
  claim are_true_tags(source, active, result)

  // So the same tags always give the same list, whichever states have them.
  claim chart.is_rising(result)

  // This only saves time. A chart without tags needn't visit each combination's states for them.
  if source.tags.is_empty() { return [] }

  var tags = active.flat_map(state => source.states[state].tags)
  tags.sort()
  tags.dedup()
  tags
}

fn transitions_by_state(source: Chart) -> List<List<Size>> {
  claim is_by_state(source, result, source.transitions.size)

  var by_state = List.filled(source.states.size, List<Size>())
  for number, transition in source.transitions { by_state[transition.source.first].push(number) }

  by_state
}

// The active states' transitions for each event.
fn candidates_by_event(source: Chart, by_state: [List<Size>], active: [Size]) -> List<List<Size>> {
  proved require is_by_state(source, by_state, source.transitions.size)
  claim result.size == source.events.size
  claim every event, candidates in result { are_candidates(source, active, event, candidates) }

  var by_event = List.filled(source.events.size, List<Size>())
  for at, member in active {
    invariant every done in 0..at {
      active[done] < by_state.size and are_filed(source, by_state[active[done]], by_event)
    }

    for place, number in by_state[member] {
      invariant by_event.size == source.events.size and are_all_candidates(source, active, by_event)
      invariant are_filed(source, by_state[member][..place], by_event)

      by_event[source.transitions[number].event].push(number)
    }
  }

  by_event
}

// What has been found so far.
type Search {
  combinations: Numbering<Combination> = numbering.new(),
  sequences: Numbering<List<Size>> = numbering.new(),
  diagrams: Diagrams<Outcome>,
  is_taken: List<Bool>,
}

// A combination's diagram for each event. Which transitions are taken depends only on which ones
// the active states have for the event, so many combinations share one of the `decisions`.
fn Search.row_for(
  edit self,
  source: Chart,
  by_state: [List<Size>],
  edit decisions: Map<List<Size>, Decision>,
  state: Size,
) -> List<Size> {
  proved require is_sound(self) and are_decided(source, decisions)
  proved require is_by_state(source, by_state, source.transitions.size)
    and state < @combinations.items.size
  claim has_grown(self, old self) and are_decided(source, decisions)
  claim result.size == source.events.size and is_right_row(source, self, state, result)

  from = copy @combinations.items[state]
  ignored = @diagrams.leaf(Outcome { sequence: machine.no_actions, next: state })
  var row = List<Size>()
  row.reserve(source.events.size)
  for event, candidates in candidates_by_event(source, by_state, from.active) {
    invariant has_grown(self, old self) and are_decided(source, decisions)
    invariant row.size == event and is_right_row(source, self, state, row)

    if candidates.is_empty() {
      proof nothing_happens(source, self, state, event, ignored)
      row.push(ignored)
      continue
    }

    if not decisions.has(candidates) {
      Decided { decision, ever_taken } = priority.decide(source.transitions, candidates)
      decisions[candidates] = decision
      for number in ever_taken { @is_taken[number] = true }
    }

    spec before = self
    decision = decisions[candidates]
    outcomes = @outcomes_of(source, from, decision)
    spec stepped = self
    top = @diagrams.add_with_results(decision, outcomes)
    proof row_stays_right(source, before, self, state, row)
    proof decision_is_followed(source, self, state, event, candidates, decision, outcomes, top)
    row.push(top)
  }

  row
}

// Takes the step at each of a decision's leaves. The stand-ins there make the same step as the
// transitions that are really taken.
fn Search.outcomes_of(
  edit self,
  source: Chart,
  from: Combination,
  decision: Decision,
) -> List<Outcome?> {
  claim has_grown(self, old self)
  claim result.size == decision.nodes.size
  claim every at, node in decision.nodes { is_outcome(source, self, from, node, result[at]) }

  var outcomes = List<Outcome?>()
  outcomes.reserve(decision.nodes.size)
  for at, node in decision.nodes {
    invariant has_grown(self, old self) and outcomes.size == at

    if node is :leaf(stand_ins) {
      made = step.step(source, from, stand_ins)
      outcomes.push(Outcome {
        sequence: @sequences.number(made.actions),
        next: @combinations.number(made.next),
      })
    } else {
      outcomes.push(none)
    }
  }

  outcomes
}
