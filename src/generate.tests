import ./model
import ./random_charts
import ./trial

test "from every row of the table, the code acts as the model and ends at the right row" (
  seed: u32,
) {
  expected = random_charts.loud_or_quiet(seed, has_history: each(false, true))
  tried = trial.of(expected.text())
  reachable = expected.reachable()
  expect tried.numbers.keys().sorted() == reachable.keys().sorted()
  expect tried.start().state == tried.numbers[expected.row(expected.start())]

  for input in tried.all_inputs() {
    for row, before in reachable {
      run = expected.react(before, input.event, input.answers)
      call = tried.send(tried.numbers[row], input)
      expect call.actions == run.actions
      expect call.state == tried.numbers[expected.row(run)]
    }
  }
}

// This doesn't ask the model what should happen, so it holds even if the two share a mistake.
test "the chart's own entry actions run only at the start, and its exit actions never" (seed: u32) {
  text = random_charts.loud_or_quiet(seed, has_history: each(false, true)).text()
  tried = trial.of(text.replace("chart S0 \{", "chart S0 \{ entry boot; exit halt"))
  started = tried.start().actions
  expect started.count(action => action == "boot") == 1 and not started.has("halt")

  for input in tried.all_inputs() {
    for _, state in tried.numbers {
      actions = tried.send(state, input).actions
      expect not actions.has("boot") and not actions.has("halt")
    }
  }
}

// Follows the entry and exit actions of a loud chart, as a device that switches things on and off.
fn follow(shape: model.Model, edit active: Set<Int>, actions: [Text]) {
  for action in actions {
    if action.strip_prefix("in")?.to_int() is some(mode) {
      expect not active.has(mode)
        and (shape.parent(mode).map(parent => active.has(parent)) else true)
      active.add(mode)
    } else if action.strip_prefix("out")?.to_int() is some(mode) {
      expect active.has(mode) and not active.any(other => shape.parent(other) == mode)
      _ = active.swap_remove(mode)
    }
  }

  expect active.has(0)
  for mode in active {
    expect active.count(other => shape.parent(other) == mode) == shape.active_children(mode)
  }
}

// This too uses only the chart's shape, and none of the model's rules for a transition.
test "entries and exits pair up, and leave on just the states that the table names" (seed: u32) {
  shape = random_charts.loud(seed, has_history: each(false, true))
  tried = trial.of(shape.text())
  var active = Set<Int>()
  for call in tried.calls(tried.random_inputs(seed, 100)) {
    follow(shape, edit active, call.actions)
    innermost = shape.innermost(active)
    expect tried.numbers.any((row, number) => row.cut(';').0 == innermost and number == call.state)
  }
}

// Here the model keeps all that was ever active at an exit, and not just what its row shows.
test "after any series of events, the state's number is that of the row with what's remembered" (
  seed: u32,
) {
  expected = random_charts.loud_or_quiet(seed, has_history: true)
  tried = trial.of(expected.text())
  inputs = tried.random_inputs(seed, 300)
  runs = expected.runs(inputs)
  for at, call in tried.calls(inputs) {
    expect call.actions == runs[at].actions
    expect tried.numbers.get(expected.row(runs[at])) == call.state
  }
}

test "a tag is true at just the numbers of the rows in which an active state has it" (seed: u32) {
  untagged = random_charts.loud_or_quiet(seed, has_history: each(false, true))
  expected = random_charts.with_tags(untagged, seed)
  tried = trial.of(expected.text())
  for row, run in expected.reachable() {
    expect tried.true_tags(tried.numbers[row]) == expected.true_tags(run)
  }

  // The table by itself has the same numbers.
  for row in generate(expected.text(), :table_only).text.lines() {
    expect tried.code.contains("// {row}\n")
  }
}

// The actions are compared with those of the generator's own code for the chart without its tags.
test "tags change no action, and are right after the start and after any series of events" (
  seed: u32,
) {
  untagged = random_charts.loud_or_quiet(seed, has_history: each(false, true))
  expected = random_charts.with_tags(untagged, seed)
  tried = trial.of(expected.text())
  inputs = tried.random_inputs(seed, 100)
  (plain_calls, runs) = (trial.of(untagged.text()).calls(inputs), expected.runs(inputs))
  for at, call in tried.calls(inputs) {
    expect call.actions == plain_calls[at].actions
    expect tried.true_tags(call.state) == expected.true_tags(runs[at])
  }
}

test "a merged state has a row for each of its combinations" {
  text = `
    chart c {
      parallel P {
        state Lamp { state Off { on press -> On / light }; state On { on press -> Off } }
        state Idle {
          state A { on tick -> B }
          state B
        }
      }
    }
    `

  expect generate(text, :table_only).text.lines() == [
    "State  Active in the chart (line)",
    "    0  P.Lamp.Off (3), P.Idle.A (5)",
    "    0  P.Lamp.Off (3), P.Idle.B (6)",
    "    1  P.Lamp.On (3), P.Idle.A (5)",
    "    1  P.Lamp.On (3), P.Idle.B (6)",
  ]
}
