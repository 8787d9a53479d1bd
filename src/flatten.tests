import ./formula
import ./model
import ./parse
import ./random_charts
import ./rows
import ./texts { numbered }

fn random_chart(seed: Int, has_history: Bool, has_twins: Bool) -> model.Model {
  drawn = random_charts.loud_or_quiet(seed, has_history)
  if has_twins { random_charts.with_twins(drawn, seed) } else { drawn }
}

test "every reachable combination is found once, and reacts as the model does" (seed: u32) {
  expected = random_chart(seed, has_history: each(false, true), has_twins: each(false, true))
  reachable = expected.reachable()
  source = parse.parse(expected.text())
  Flattened { machine: flat, combinations, .. } = flatten(source)
  names = rows.of(source, combinations)
  expect names.sorted() == reachable.keys().sorted()
  expect names[0] == expected.row(expected.start())
  expect flat.start_actions.map(action => source.actions[action]) == expected.start().actions

  for state, row in flat.reactions {
    for event, top in row {
      for answers in model.all_answers() {
        run = expected.react(reachable[names[state]], source.events[event], answers)
        outcome =
          diagram.follow(flat.diagrams.nodes, top, guard => answers.has(source.guards[guard]))
        expect flat.sequences[outcome.sequence].map(action => source.actions[action]) == run.actions
        expect names[outcome.next] == expected.row(run)
      }
    }
  }
}

// The table's rows and the state numbers come from this order, so a user's files depend on it.
test "combinations are found breadth first, by event, and then by each guard's yes before its no" (
  seed: u32,
) {
  expected = random_chart(seed, has_history: each(false, true), has_twins: each(false, true))
  source = parse.parse(expected.text())
  in_order = formula.all_answers(source.guards.reversed()).reversed()
  var runs: List<model.Run> = [expected.start()], found = Set.of([expected.row(runs[0])]), done = 0
  while copy runs.get(done) is some(before) {
    for event in source.events {
      for answers in in_order {
        run = expected.react(before, event, answers)
        if not found.has(expected.row(run)) { runs.push(run) }
        found.add(expected.row(run))
      }
    }

    done += 1
  }

  expect rows.of(source, flatten(source).combinations) == found.keys()
}

test "many regions are cheap when few of their combinations can happen" {
  transition = each("on tick [ready] -> B / act#", "on tick [fault#] -> Failed / act#")
  regions = numbered(40, "state R# \{ state A \{ {transition} }; state B }")
  source = parse.parse("chart c \{ parallel P \{ {regions} }; state Failed }")
  expect flatten(source).combinations.size == 2
}
