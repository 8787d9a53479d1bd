import ./device
import ./generate
import ./rows

// The table's row once the events have arrived, without its number or its lines. Merged rows are
// joined by a bar.
fn row_after(text: Str, events: Str) -> Text {
  code = generate.generate(text, :code_and_table).text
  running = device.load(code, "c")
  var state = running.call("start", -1, []).state
  for event in events.words() { state = running.call("on_{event}", state, []).state }

  found = code.lines().filter_map(line => line.trim_prefix("//").trim().strip_prefix("{state}  "))
  found.map(row => rows.without_lines(row)).join(" | ")
}

const nested = `
  chart c {
    state Off { on on -> On; on dark -> Dark; on calm -> Fan afresh; on new -> On afresh }
    parallel On {
      history deep
      on off -> Off
      state Fan {
        history
        state Still { entry still; on fan -> Spin }
        state Spin {
          state Slow { entry slow; on fan -> Fast }
          state Fast { entry fast }
        }
      }
      state Lamp {
        state Dark { entry dark; on lamp -> Lit }
        state Lit {
          history
          on lamp -> Dark
          state Warm { entry warm; on tint -> Cold }
          state Cold { entry cold }
        }
      }
    }
  }
  `

test "each state with history has its own clause, and an outer deep history prevails" {
  expect row_after(nested, "on fan fan off")
    == "Off; On remembers Fan.Spin.Fast, Lamp.Dark; On.Fan remembers Spin"
  expect row_after(nested, "on fan fan off on") == "On.Fan.Spin.Fast, On.Lamp.Dark"
}

test "with the target inside a state, its other regions use only their own history" {
  expect row_after(nested, "on fan fan off dark") == "On.Fan.Spin.Slow, On.Lamp.Dark"
}

test "a deep history doesn't take in what an inactive state inside it remembers" {
  expect row_after(nested, "on lamp tint lamp off") == "Off; On.Lamp.Lit remembers Cold"
  expect row_after(nested, "on lamp tint lamp off on lamp") == "On.Fan.Still, On.Lamp.Lit.Cold"
}

test "afresh reaches the states inside the target, and no others" {
  expect row_after(nested, "on fan lamp tint lamp off new") == "On.Fan.Still, On.Lamp.Dark"
  expect row_after(nested, "on fan lamp tint off calm")
    == "On.Fan.Still, On.Lamp.Dark; On.Lamp.Lit remembers Cold"
}

test "a resumed child uses its own history" {
  text = `
    chart c {
      state On {
        history
        on off -> Off
        state Tuner { entry tune; on mode -> Disc }
        state Disc {
          history deep
          state Tray { state Stop { entry park; on play -> Play }; state Play { entry spin } }
        }
      }
      state Off { on on -> On }
    }
    `

  expect row_after(text, "mode play off") == "Off; On remembers Disc; On.Disc remembers Tray.Play"
  expect row_after(text, "mode play off on") == "On.Disc.Tray.Play"
}
