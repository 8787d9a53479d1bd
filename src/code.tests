import random
import ./device
import ./formula { Answers, Formula }
import ./generate
import ./model
import ./random_charts
import ./texts { numbered }
import ./trial

fn code_of(chart_text: Str) -> Text { generate.generate(chart_text, :code_and_table).text }

test "the code does what the model does, for any series of events" (
  seed: u32,
  series: List<(u8, u8)>,
) {
  expected = random_charts.loud_or_quiet(seed, has_history: each(false, true))
  tried = trial.of(expected.text())
  all_answers = model.all_answers()
  inputs = series.map(((event, answers)) => model.Input {
    event: tried.events[Int(event) % tried.events.size],
    answers: all_answers[Int(answers) % all_answers.size],
  })

  runs = expected.runs(inputs)
  for at, call in tried.calls(inputs) {
    expect call.actions == runs[at].actions
    expect Set.of(call.asked).size == call.asked.size
  }
}

// Long conditions over many guards share many nodes, so their code is full of jumps.
test "tangled conditions run the first transition that's enabled, and ask their guards in order" (
  seed: u32,
) {
  var rng = random.new(seed)
  guards = List.filled_by(7, number => "g{number}")
  conditions = List.filled_by(1 + rng.below(4), _ => {
    size = 1 + rng.below(10)
    formula.random_formula(edit rng, guards, size)
  })

  var text = "chart c \{ state A \{\n"
  for at, condition in conditions { text += "on e [{condition.text()}] / p{at % 3}\n" }
  running = device.load(code_of(text + "} }"), "c")
  for answers in formula.all_answers(guards) {
    call = running.call("on_e", 0, answers)
    first = conditions.find_where(condition => condition.holds(answers))
    expect call.actions.join(" ") == (first.map(at => "p{at % 3}") else "")

    places = call.asked.map(guard => text.find_bytes(guard) else panic("the chart has it"))
    expect call.state == 0 and every at in 1..places.size { places[at - 1] < places[at] }
  }
}

// The statements of a chart with one state and one event.
fn body(transitions: Str) -> Text {
  lines = code_of("chart c \{ state A \{ {transitions} } }").lines().map(line => "{line.trim()}")
  first = lines.find("case 0:") else return ""
  lines[first + 1..lines.size - 2].join(" ").replace("c_if_", "").replace("c_do_", "")
}

expect body("on e") == ""
expect body("on e [a or not a] / p") == "p(); return;"
expect body("on e [a and b] / p; on e / q") == `if (a() && b()) { p(); return; } q(); return;`
expect body("on e [a or b] / p") == `if (!a() && !b()) { return; } p(); return;`

expect body("on e [a and b or c] / p")
  == `if (a() && b()) { goto case_0_1; } if (!c()) { return; } case_0_1: p(); return;`

test "the code grows in step with a long list of guarded transitions" {
  transitions = numbered(50, "on e [a# and b#] / p#", ";")
  expect body(transitions).count("if (") == 50
  expect body(transitions).count("()") == 150
}

test "a long `and` isn't nested, which would make its indentation grow as a square" {
  guards = List.filled_by(1000, n => "g{n}")
  expect body("on e [{guards.join(" and ")}] / p")
    == "if ({guards.join("() && ")}()) \{ p(); return; } return;"
}

// How deep the blocks are nested, as C counts them: an `if` or a `switch` is one, and so are
// braces.
fn nesting(code: Str) -> Int {
  var depth = 0, deepest = 0
  for byte in code.bytes {
    if byte == '{' { depth += 2 }
    if byte == '}' { depth -= 2 }
    deepest = max(deepest, depth - 1)  // The function has only its braces.
  }

  deepest
}

// A C99 compiler may refuse anything deeper.
const c_nesting_limit = 127

test "a long list of checks that each refuse an event isn't nested once for each" {
  checks = numbered(200, "on start [not ok#] / refuse#")
  expect nesting(code_of("chart c \{ state A \{ {checks} } }")) <= c_nesting_limit
}

// How a guard is joined to the guards after it.
type Joint = both | either | next_transition
type Link { joint: Joint, is_negated: Bool }

// One state's conditions, over the guards g0, g1 and so on, and then `last`.
fn chain_of(links: [Link]) -> List<Formula> {
  var conditions: List<Formula> = [:guard("last")]
  for at, link in reverse links {
    part: Formula = if link.is_negated { :opposite(:guard("g{at}")) } else { :guard("g{at}") }
    match link.joint {
      :both => conditions[0] = :both(part, conditions[0])
      :either => conditions[0] = :either(part, conditions[0])
      :next_transition => conditions.insert(0, part)
    }
  }

  conditions
}

test "every kind of long chain of guards gives code that's right, and isn't too deep for C" {
  odd = Link { joint: each(Joint.all), is_negated: each(false, true) }
  even = Link { joint: each(Joint.all), is_negated: each(false, true) }
  links = List.filled_by(130, at => if at % 2 == 0 { even } else { odd })
  conditions = chain_of(links)

  // Another event may have named the guards first, and in the opposite order.
  backward = List.filled_by(links.size, at => "g{at}").reversed().join(" and ")
  var text = "chart c \{ state A \{\n" + each("", "on other [{backward}]\n")
  for at, condition in conditions { text += "on e [{condition.text()}] / p{at}\n" }
  code = code_of(text + "} }")
  expect nesting(code) <= c_nesting_limit

  // These answers leave the result to `last`. Changing one stops the chain at that guard.
  var onward: Answers = ["last"]
  for at, link in links {
    if (link.joint is :both) != link.is_negated { onward.push("g{at}") }
  }

  running = device.load(code, "c")
  for stop in ["g0", "g1", "g64", "g65", "g128", "g129", "last", "nowhere"] {
    answers = if onward.has(stop) { onward.filter(guard => guard != stop) } else { onward + [stop] }
    first = conditions.find_where(condition => condition.holds(answers))
    expect running.call("on_e", 0, answers).actions.join(" ") == (first.map(at => "p{at}") else "")
  }
}

test "the state's type is the smallest that holds its numbers" {
  expect state_type(256) == "unsigned char" and state_type(257) == "unsigned short"
  expect state_type(65_536) == "unsigned short" and state_type(65_537) == "unsigned long"
}

// The type that's declared for regions that each count an event of their own up to their size.
fn declared_type(sizes: [Size]) -> Text {
  var text = "chart c \{ parallel P \{\n"
  for region, size in sizes {
    text += "state R{region} \{\n"
    for at in 0..size {
      action = if at == 0 { "/ p" } else { "" }
      text += "state S{at} \{ on e{region} -> S{(at + 1) % size} {action} }\n"
    }

    text += "}\n"
  }

  code_of(text + "} }").lines().filter_map(line => line.strip_suffix(" c_state;")).join(" ")
}

// A type that's too small would wrap, and send the device to the wrong state.
test "the state's type goes by the flat machine's states, however few the chart has" {
  expect declared_type([256]) == "unsigned char" and declared_type([257]) == "unsigned short"
  expect declared_type([16, 16]) == "unsigned char" and declared_type([16, 17]) == "unsigned short"
}
