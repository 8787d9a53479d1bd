import ./generate
import ./model
import ./parse
import ./random_charts

test "what can never happen is reported, and nothing else" {
  source = parse.parse(`
    chart c {
      state A {
        on e / hidden_by_both_children
        on f / only_hidden_sometimes
        state A1 { on e -> A2; on f [g] }
        state A2 { on e [g]; on e [not g]; on f }
        on h [g and not g] -> B
      }
      state B {
        state B1 { on e -> A }
      }
    }
    `)

  expect warnings(source, flatten.flatten(source)) == [
    Warning { line: 3, message: "this transition on `e` is never taken" },
    Warning { line: 7, message: "this transition on `h` is never taken" },
    Warning { line: 9, message: "`B` is never entered" },
  ]
}

// In a loud chart, the action doN_K shows that a transition of state N is taken.
test "the warnings are on just the lines that the model never reaches" (seed: u32) {
  expected = random_charts.loud(seed, has_history: each(false, true))
  var reached = Set<Int>(), ran = Set<Text>()
  for _, run in expected.reachable() {
    reached.add_all(run.active)
    for event in model.events {
      for answers in model.all_answers() { ran.extend(expected.react(run, event, answers).actions) }
    }
  }

  text = expected.text()
  var unused_lines = List<Int>()
  for index, line in text.lines() {
    if line.cut_text(" / do").1 is some(name) {
      from = name.cut('_').0.to_int() else panic("it names a state")
      if reached.has(from) and not ran.has("do{name}") { unused_lines.push(index + 1) }
    } else if line.strip_suffix(" \{")?.cut_text(" S").1 is some(number) {
      mode = number.to_int() else panic("it names a state")
      if not reached.has(mode) and expected.parent(mode) is some(parent) and reached.has(parent) {
        unused_lines.push(index + 1)
      }
    }
  }

  source = parse.parse(text)
  expect warnings(source, flatten.flatten(source)).map(warning => warning.line) == unused_lines
}

test "a transition's warning doesn't depend on whether others have the same actions" (seed: u32) {
  drawn = random_charts.loud_or_quiet(seed, has_history: false)
  alike = random_charts.with_twins(drawn, seed).text()
  var distinct = ""
  for index, line in alike.lines() {
    distinct += if line.starts_with("on ") { "{line.cut('/').0} / do{index}\n" } else { "{line}\n" }
  }

  expect generate.generate(alike, :table_only).warnings
    == generate.generate(distinct, :table_only).warnings
}

test "a transition that can only be taken after resuming gets no warning" {
  text = `
    chart c {
      state Off { on power -> On }
      parallel On {
        on power -> Off
        on poke / only_if_neither_region_reacts
        state Door { <history>; state Shut { on poke; on tick -> Open }; state Open }
        state Latch { state Free { on tick -> Held }; state Held { on poke } }
      }
    }
    `

  (forgetful, resuming) = (text.replace("<history>", ""), text.replace("<history>", "history"))
  expect generate.generate(forgetful, :table_only).warnings.map(warning => warning.line) == [5]
  expect generate.generate(resuming, :table_only).warnings.is_empty()
}
