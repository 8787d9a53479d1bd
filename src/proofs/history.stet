// Why what's remembered stays tidy.
part of history

proof fn remembered_are_inactive(source: Chart, from: Combination) {
  require step.is_valid(source, from)
  claim every state in from.active { not from.remembered.has(state) }

  prove every state in from.active { not from.remembered.has(state) } by {
    keeper = keeper_of(source.keepers, state)

    // An active state lies inside its keeper, so that's active too.
    chart.keeper_is_innermost(source, state)
    if keeper >= 0 {
      step.outer_is_active(source.states, from.active, state, keeper)
    }
  }
}

pub proof fn resumable_is_listed(source: Chart, from: Combination, routes: [Route]) {
  spec listed = resumable_of(source, from, routes)

  require step.is_valid(source, from)

  claim is_rising(listed)
  claim every state in listed {
    0 <= state < source.states.size
      and is_resumable(source, from, routes, state)
      and is_alternative(source.states, state)
      and keeper_of(source.keepers, state) >= 0
  }

  claim every state in 0..source.states.size {
    if is_resumable(source, from, routes, state) { listed.has(state) }
  }

  unfold resumable_of(source, from, routes)
  all = range_list(0, source.states.size)
  prove every state in 0..source.states.size { all[state] == state }
}

pub proof fn is_all_resumable(source: Chart, from: Combination, routes: [Route], list: [Int]) {
  require step.is_valid(source, from) and is_rising(list)
  require every state in list { is_resumable(source, from, routes, state) }
  require every state in 0..source.states.size {
    if is_resumable(source, from, routes, state) { list.has(state) }
  }

  claim list == resumable_of(source, from, routes)

  step.lists_in_order(list, source.states.size, state => is_resumable(source, from, routes, state))
}

pub proof fn stays_tidy(source: Chart, from: Combination, routes: [Route], active: [Int]) {
  require step.is_valid(source, from)
  claim is_tidy(source, active, remembered_of(source, resumable_of(source, from, routes), active))

  resumable_is_listed(source, from, routes)
}
