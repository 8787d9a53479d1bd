import ./formula
import ./model
import ./parse
import ./random_charts
import ./rows

fn outcome_of(flat: Machine, source: Chart, top: Size, answers: formula.Answers) -> Outcome {
  match flat.diagrams.nodes[top] {
    :leaf(outcome) => outcome
    :test(test) => {
      branch = if answers.has(source.guards[test.guard]) { test.yes } else { test.no }
      outcome_of(flat, source, branch, answers)
    }
  }
}

test "every reachable combination is found once, and reacts as the model does" (seed: u32) {
  drawn = random_charts.loud_or_quiet(seed, has_history: each(false, true))
  expected = if each(false, true) { random_charts.with_twins(drawn, seed) } else { drawn }
  reachable = expected.reachable()
  source = parse.parse(expected.text())
  Flattened { machine: flat, combinations, .. } = flatten(source)
  names = rows.of(source, combinations)
  expect names.sorted() == reachable.keys().sorted()
  expect names[0] == expected.row(expected.start())
  expect flat.start_actions.map(action => source.actions[action]) == expected.start().actions

  for state, row in flat.reactions {
    for event, top in row {
      for answers in model.all_answers() {
        run = expected.react(reachable[names[state]], source.events[event], answers)
        outcome = outcome_of(flat, source, top, answers)
        expect flat.sequences[outcome.sequence].map(action => source.actions[action]) == run.actions
        expect names[outcome.next] == expected.row(run)
      }
    }
  }
}

// The table's rows and the state numbers come from this order, so a user's files depend on it.
test "combinations are found breadth first, by event, and then by each guard's yes before its no" (
  seed: u32,
) {
  drawn = random_charts.loud_or_quiet(seed, has_history: each(false, true))
  expected = if each(false, true) { random_charts.with_twins(drawn, seed) } else { drawn }
  source = parse.parse(expected.text())
  in_order = formula.all_answers(source.guards.reversed()).reversed()
  var runs: List<model.Run> = [expected.start()], found = Set.of([expected.row(runs[0])]), done = 0
  while copy runs.get(done) is some(before) {
    for event in source.events {
      for answers in in_order {
        run = expected.react(before, event, answers)
        if not found.has(expected.row(run)) { runs.push(run) }
        found.add(expected.row(run))
      }
    }

    done += 1
  }

  expect rows.of(source, flatten(source).combinations) == found.keys()
}

// Forty regions, where `#` in each one's transition stands for its number.
fn regions_with(transition: Str) -> Flattened {
  regions = List.filled_by(40, number => {
    "state R{number} \{ state A \{ {transition.replace("#", "{number}")} }; state B }"
  })

  flatten(parse.parse("chart c \{ parallel P \{ {regions.join("\n")} }; state Failed }"))
}

test "many regions are cheap when few of their combinations can happen" {
  expect regions_with("on tick [ready] -> B / act#").combinations.size == 2
  expect regions_with("on tick [fault#] -> Failed / act#").combinations.size == 2
}
