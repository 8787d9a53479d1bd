import random
import ./device
import ./model
import ./random_charts
import ./rows

const separators = ascii_set(". ")

// Reads the table at the top of the code: each combination's number, by its row.
fn read_table(output: Str, chart_text: Str) -> Map<Text, Int> {
  chart_lines = chart_text.lines()
  var numbers = Map<Text, Int>()
  for row in output.lines()[3..] {
    if row.is_empty() { break }

    (number, some(rest)) = row.trim_prefix("//").trim().cut(' ') else panic("a bad row")
    for member in rest.trim_suffix(")").split(')') {
      (path, some(line)) = member.cut_text(" (") else panic("no line")
      name = path.split_in(separators).last() else panic("no name")
      heading = chart_lines[(line.to_int() else panic("a bad line")) - 1]
      expect heading == "state {name} \{"
        or (heading == "parallel {name} \{" and path.contains("remembers"))
    }

    names = rows.without_lines(rest.trim())
    expect not numbers.has(names)
    numbers[names] = number.to_int() else panic("a bad number")
  }

  numbers
}

test "from every row of the table, the code acts as the model and ends at the right row" (
  seed: u32,
) {
  expected = random_charts.loud_or_quiet(seed, has_history: each(false, true))
  text = expected.text()
  output = generate(text, :code_and_table).text
  numbers = read_table(output, text)
  reachable = expected.reachable()
  expect numbers.keys().sorted() == reachable.keys().sorted()

  running = device.load(output, "S0")
  expect running.call("start", -1, []).state == numbers[expected.row(expected.start())]
  for event in model.events.filter(event => text.contains("on {event}")) {
    for names, before in reachable {
      for answers in model.all_answers() {
        run = expected.react(before, event, answers)
        call = running.call("on_{event}", numbers[names], answers)
        expect call.actions == run.actions
        expect call.state == numbers[expected.row(run)]
      }
    }
  }
}

// This doesn't ask the model what should happen, so it holds even if the two share a mistake.
test "the chart's own entry actions run only at the start, and its exit actions never" (seed: u32) {
  text = random_charts.loud_or_quiet(seed, has_history: each(false, true))
    .text()
    .replace("chart S0 \{", "chart S0 \{ entry boot; exit halt")
  output = generate(text, :code_and_table).text
  running = device.load(output, "S0")
  started = running.call("start", -1, []).actions
  expect started.count(action => action == "boot") == 1 and not started.has("halt")

  for event in model.events.filter(event => text.contains("on {event}")) {
    for _, state in read_table(output, text) {
      for answers in model.all_answers() {
        actions = running.call("on_{event}", state, answers).actions
        expect not actions.has("boot") and not actions.has("halt")
      }
    }
  }
}

// Follows the entry and exit actions of a loud chart, as a device that switches things on and off.
fn follow(shape: model.Model, edit active: Set<Int>, actions: [Text]) {
  for action in actions {
    if action.strip_prefix("in")?.to_int() is some(mode) {
      expect not active.has(mode)
        and (shape.parent(mode).map(parent => active.has(parent)) else true)
      active.add(mode)
    } else if action.strip_prefix("out")?.to_int() is some(mode) {
      expect active.has(mode) and not active.any(other => shape.parent(other) == mode)
      _ = active.swap_remove(mode)
    }
  }

  expect active.has(0)
  for mode in active {
    expect active.count(other => shape.parent(other) == mode) == shape.active_children(mode)
  }
}

// This too uses only the chart's shape, and none of the model's rules for a transition.
test "entries and exits pair up, and leave on just the states that the table names" (seed: u32) {
  shape = random_charts.loud(seed, has_history: each(false, true))
  text = shape.text()
  output = generate(text, :code_and_table).text
  (running, numbers) = (device.load(output, "S0"), read_table(output, text))
  events = model.events.filter(event => text.contains("on {event}"))
  var rng = random.new(seed), active = Set<Int>(), call = running.call("start", -1, [])
  for _ in 0..100 {
    follow(shape, edit active, call.actions)
    innermost = shape.innermost(active)
    expect numbers.any((row, number) => row.cut(';').0 == innermost and number == call.state)

    answers = model.guards.filter(_ => rng.below(2) == 0)
    call = running.call("on_{events[rng.below(events.size)]}", call.state, answers)
  }
}

// Here the model keeps all that was ever active at an exit, and not just what its row shows.
test "after any series of events, the state's number is that of the row with what's remembered" (
  seed: u32,
) {
  expected = random_charts.loud_or_quiet(seed, has_history: true)
  text = expected.text()
  output = generate(text, :code_and_table).text
  (running, numbers) = (device.load(output, "S0"), read_table(output, text))
  events = model.events.filter(event => text.contains("on {event}"))
  var rng = random.new(seed), run = expected.start(), call = running.call("start", -1, [])
  for _ in 0..300 {
    expect call.actions == run.actions and numbers.get(expected.row(run)) == call.state

    event = events[rng.below(events.size)]
    answers = model.guards.filter(_ => rng.below(2) == 0)
    call = running.call("on_{event}", call.state, answers)
    run = expected.react(run, event, answers)
  }
}

test "a tag is true at just the numbers of the rows in which an active state has it" (seed: u32) {
  untagged = random_charts.loud_or_quiet(seed, has_history: each(false, true))
  expected = random_charts.with_tags(untagged, seed)
  text = expected.text()
  output = generate(text, :code_and_table).text
  (running, numbers) = (device.load(output, "S0"), read_table(output, text))
  tags = model.tags.filter(tag => text.contains("tag {tag}"))
  for row, run in expected.reachable() {
    expect tags.filter(tag => running.is_true(tag, numbers[row])) == expected.true_tags(run)
  }

  // The table by itself has the same numbers.
  for row in generate(text, :table_only).text.lines() { expect output.contains("// {row}\n") }
}

// The actions are compared with those of the generator's own code for the chart without its tags.
test "tags change no action, and are right after the start and after any series of events" (
  seed: u32,
) {
  untagged = random_charts.loud_or_quiet(seed, has_history: each(false, true))
  expected = random_charts.with_tags(untagged, seed)
  text = expected.text()
  plain = device.load(generate(untagged.text(), :code_and_table).text, "S0")
  running = device.load(generate(text, :code_and_table).text, "S0")
  events = model.events.filter(event => text.contains("on {event}"))
  tags = model.tags.filter(tag => text.contains("tag {tag}"))
  var rng = random.new(seed), run = expected.start()
  var call = running.call("start", -1, []), plain_call = plain.call("start", -1, [])
  for _ in 0..100 {
    expect call.actions == plain_call.actions
    expect tags.filter(tag => running.is_true(tag, call.state)) == expected.true_tags(run)

    event = events[rng.below(events.size)]
    answers = model.guards.filter(_ => rng.below(2) == 0)
    call = running.call("on_{event}", call.state, answers)
    plain_call = plain.call("on_{event}", plain_call.state, answers)
    run = expected.react(run, event, answers)
  }
}

test "a merged state has a row for each of its combinations" {
  text = `
    chart c {
      parallel P {
        state Lamp { state Off { on press -> On / light }; state On { on press -> Off } }
        state Idle {
          state A { on tick -> B }
          state B
        }
      }
    }
    `

  expect generate(text, :table_only).text.lines() == [
    "State  Active in the chart (line)",
    "    0  P.Lamp.Off (3), P.Idle.A (5)",
    "    0  P.Lamp.Off (3), P.Idle.B (6)",
    "    1  P.Lamp.On (3), P.Idle.A (5)",
    "    1  P.Lamp.On (3), P.Idle.B (6)",
  ]
}
