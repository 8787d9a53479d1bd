import ./parse

// Every state's entry action is named after it with "in", and its exit action with "out".
fn nested(transitions: Str) -> Chart {
  text = `
    chart c {
      parallel P {
        entry inP; exit outP
        state A {
          entry inA; exit outA
          state A1 { entry inA1; exit outA1; <A1> }
          state A2 { entry inA2; exit outA2 }
          <A>
        }
        state B {
          entry inB; exit outB
          initial B2
          state B1 { entry inB1; exit outB1 }
          state B2 { entry inB2; exit outB2; <B2> }
        }
      }
      state Q {
        entry inQ; exit outQ
        state Q1 { entry inQ1 }
        state Q2 { entry inQ2 }
      }
    }
    `

  var filled = "{text}"
  for written in transitions.split(';') {
    (from, some(rest)) = written.trim().cut(' ') else continue
    filled = filled.replace("<{from}>", "on e {rest}")
  }

  parse.parse(filled.replace("<A1>", "").replace("<A>", "").replace("<B2>", ""))
}

fn describe(source: Chart, made: Step) -> Text {
  actions = made.actions.map(action => source.actions[action]).join(" ")
  states = made.next.active[1..].map(state => source.states[state].name).join(" ")
  "{actions} => {states}"
}

// Takes all the transitions at once, from the chart's first combination.
fn taking(transitions: Str) -> Text {
  source = nested(transitions)
  all = List.filled_by(source.transitions.size, index => Size(index))
  describe(source, step(source, start(source).next, all))
}

expect describe(nested(""), start(nested(""))) == "inP inA inA1 inB inB2 => P A A1 B B2"
expect taking("A1 / t") == "t => P A A1 B B2"
expect taking("A1 -> A2 / t") == "outA1 t inA2 => P A A2 B B2"
expect taking("A1 -> A1") == "outA1 inA1 => P A A1 B B2"
expect taking("A1 -> Q / t") == "outB2 outB outA1 outA outP t inQ inQ1 => Q Q1"
expect taking("A1 -> Q2") == "outB2 outB outA1 outA outP inQ inQ2 => Q Q2"

test "a transition between a region and its child leaves the other regions alone" {
  expect taking("A -> A2") == "outA1 outA inA inA2 => P A A2 B B2"
  expect taking("A1 -> A") == "outA1 outA inA inA1 => P A A1 B B2"
}

test "a transition to another region restarts them all" {
  expect taking("A1 -> B1") == "outB2 outB outA1 outA outP inP inA inA1 inB inB1 => P A A1 B B1"
}

test "two regions' transitions make one step" {
  expect taking("A1 -> A2 / t; B2 -> B1 / u") == "outB2 outA1 t u inA2 inB1 => P A A2 B B1"
}
