// Why each row of the machine is right, and stays so as the search goes on.
part of flatten

spec fn is_by_state(source: Chart, by_state: [List<Size>], count: Int) -> Bool {
  by_state.size == source.states.size
    and count <= source.transitions.size
    and (every state, numbers in by_state {
      every number in numbers {
        number < count and source.transitions[number].source.first == state
      }
    })
    and (every number in 0..count {
      by_state[source.transitions[number].source.first].has(number)
    })
}

spec fn are_all_candidates(source: Chart, active: [Size], by_event: [List<Size>]) -> Bool {
  every event, numbers in by_event {
    every number in numbers { is_candidate(source, active, event, number) }
  }
}

spec fn are_filed(source: Chart, numbers: [Size], by_event: [List<Size>]) -> Bool {
  every number in numbers {
    number < source.transitions.size
      and source.transitions[number].event < by_event.size
      and by_event[source.transitions[number].event].has(number)
  }
}

spec fn are_candidates(source: Chart, active: [Size], event: Int, candidates: [Size]) -> Bool {
  (every number in candidates { is_candidate(source, active, event, number) })
    and every number in 0..source.transitions.size {
      if is_candidate(source, active, event, number) { candidates.has(number) }
    }
}

spec fn are_decided(source: Chart, decisions: Map<List<Size>, Decision>) -> Bool {
  every candidates, decision in decisions {
    priority.is_decided(source.transitions, candidates, decision)
  }
}

spec fn is_sound(search: Search) -> Bool {
  search.sequences.items.size > 0 and search.sequences.items[machine.no_actions].size == 0
}

spec fn starts_with<T: Key + Copy>(after: [T], before: [T]) -> Bool {
  before.size <= after.size and every at in 0..before.size { after[at] == before[at] }
}

spec fn has_grown(after: Search, before: Search) -> Bool {
  starts_with(after.combinations.items, before.combinations.items)
    and starts_with(after.sequences.items, before.sequences.items)
    and diagram.extends(after.diagrams.nodes, before.diagrams.nodes)
}

spec fn is_right(source: Chart, search: Search, state: Int, event: Int, top: Size) -> Bool {
  0 <= state < search.combinations.items.size
    and if step.is_valid(source, search.combinations.items[state]) {
      reacts_rightly(
        source, search.combinations.items, search.sequences.items, search.diagrams.nodes, state,
        event, top,
      )
    }
}

spec fn is_right_row(source: Chart, search: Search, state: Int, row: [Size]) -> Bool {
  every event, top in row { is_right(source, search, state, event, top) }
}

spec fn is_outcome(
  source: Chart,
  search: Search,
  from: Combination,
  node: Node<List<Size>>,
  outcome: Outcome?,
) -> Bool {
  if node is :leaf(stand_ins) and step.can_take(source, from, stand_ins) {
    outcome is some(made)
      and made.sequence < search.sequences.items.size
      and made.next < search.combinations.items.size
      and search.sequences.items[made.sequence] == step.actions_of(source, from, stand_ins)
      and step.leads_to(source, from, stand_ins, search.combinations.items[made.next])
      and step.is_valid(source, search.combinations.items[made.next])
  }
}

proof fn row_stays_right(source: Chart, before: Search, after: Search, state: Int, row: [Size]) {
  require has_grown(after, before) and is_right_row(source, before, state, row)
  claim is_right_row(source, after, state, row)
}

proof fn choice_is_reaction(
  source: Chart,
  from: Combination,
  event: Int,
  candidates: [Size],
  answers: Answers,
  taken: List<Size>,
  actions: [Size],
  next: Combination,
) {
  require are_candidates(source, from.active, event, candidates)
  require priority.is_right_choice(source.transitions, candidates, answers, taken)
  require actions == step.actions_of(source, from, taken)
    and step.leads_to(source, from, taken, next)
  claim is_reaction(source, from, event, answers, actions, next)

  all = range_list(0, source.transitions.size)
  prove every number in candidates {
    all[number] == number and candidates_of(source, from.active, event).has(number)
  }

  priority.order_is_ignored(
    source.transitions,
    candidates,
    candidates_of(source, from.active, event),
    answers,
    taken,
  )

  // `taken` is the choice that `is_reaction` asks for.
  unfold is_reaction(source, from, event, answers, actions, next)
}

proof fn stand_ins_react(
  source: Chart,
  from: Combination,
  event: Int,
  candidates: [Size],
  answers: Answers,
  stand_ins: [Size],
  actions: [Size],
  next: Combination,
) {
  require are_candidates(source, from.active, event, candidates)
  require any taken: List<Size> {
    priority.is_right_choice(source.transitions, candidates, answers, taken)
      and priority.stand_for(source.transitions, candidates, stand_ins, taken)
  }

  require actions == step.actions_of(source, from, stand_ins)
    and step.leads_to(source, from, stand_ins, next)
  claim is_reaction(source, from, event, answers, actions, next)

  prove every taken: List<Size> {
    if priority.is_right_choice(source.transitions, candidates, answers, taken)
        and priority.stand_for(source.transitions, candidates, stand_ins, taken) {
      is_reaction(source, from, event, answers, actions, next)
    }
  } by {
    choice_is_reaction(source, from, event, candidates, answers, taken, actions, next)
  }
}

proof fn nothing_happens(source: Chart, search: Search, state: Size, event: Int, ignored: Size) {
  require is_sound(search)
    and state < search.combinations.items.size
    and ignored < search.diagrams.nodes.size
  require search.diagrams.nodes[ignored]
    == :leaf(Outcome { sequence: machine.no_actions, next: state })
  require are_candidates(source, search.combinations.items[state].active, event, [])
  claim is_right(source, search, state, event, ignored)

  from = search.combinations.items[state]
  if step.is_valid(source, from) {
    step.empty_step(source, from)
    prove every answers: Answers {
      is_reaction(source, from, event, answers, search.sequences.items[machine.no_actions], from)
    }
  }
}

proof fn decision_is_followed(
  source: Chart,
  search: Search,
  state: Size,
  event: Int,
  candidates: [Size],
  decision: Decision,
  outcomes: [Outcome?],
  top: Size,
) {
  require state < search.combinations.items.size and top < search.diagrams.nodes.size
  require are_candidates(source, search.combinations.items[state].active, event, candidates)
  require priority.is_decided(source.transitions, candidates, decision)
    and outcomes.size == decision.nodes.size
  require every at, node in decision.nodes {
    is_outcome(source, search, search.combinations.items[state], node, outcomes[at])
  }

  require every answers: Answers {
    result_at(search.diagrams.nodes, top, answers)
      == outcomes[diagram.leaf_at(decision.nodes, decision.top, answers)]
  }

  claim is_right(source, search, state, event, top)

  (combinations, sequences) = (search.combinations.items, search.sequences.items)
  from = combinations[state]
  if step.is_valid(source, from) {
    prove every answers: Answers {
      result_at(search.diagrams.nodes, top, answers) is some(outcome)
        and outcome.sequence < sequences.size
        and outcome.next < combinations.size
        and step.is_valid(source, combinations[outcome.next])
        and is_reaction(
          source,
          from,
          event,
          answers,
          sequences[outcome.sequence],
          combinations[outcome.next],
        )
    } by {
      leaf = diagram.leaf_at(decision.nodes, decision.top, answers)
      if result_at(decision.nodes, decision.top, answers) is some(stand_ins) {
        prove step.can_take(source, from, stand_ins)

        // The leaf that these answers lead to holds the stand-ins' step.
        prove is_outcome(source, search, from, decision.nodes[leaf], outcomes[leaf])
        if outcomes[leaf] is some(made) {
          stand_ins_react(
            source,
            from,
            event,
            candidates,
            answers,
            stand_ins,
            sequences[made.sequence],
            combinations[made.next],
          )
        }
      }
    }
  }
}
