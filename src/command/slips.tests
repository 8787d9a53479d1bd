// The command refuses the two slips, and accepts what only looks like them.
import server/scenarios
import ../main { expect_refusal, expect_rows }

test "a state whose braces were forgotten is refused" with scenarios {
  kettle = `
    chart kettle {
      state Idle { on boil -> Heating }
      state Heating
        entry heat_on
        exit heat_off
        on done -> Idle
    }
    `

  expect_refusal(
    kettle,
    "3:9: error: `Heating` is missing its braces, since line 4 is indented under it",
  )

  tabbed = "chart lamp \{\n\tstate Off \{ on press -> On }\n\tstate On;  # Two levels.\n\n"
    + "\t\t# The first is the initial one.\n\t\tstate Dim \{ on press -> Bright }\n"
    + "\t\tstate Bright \{ entry boost }\n}\n"
  expect_refusal(
    tabbed,
    "3:8: error: `On` is missing its braces, since line 6 is indented under it",
  )
}

test "an item with only a `;` before it begins its line" with scenarios {
  text = `
    chart kettle {
      state Idle { on boil -> Heating }
      state Heating
        ; entry heat_on
    }
    `

  expect_refusal(
    text,
    "3:9: error: `Heating` is missing its braces, since line 4 is indented under it",
  )
}

test "the rule for braces doesn't look past a closing brace" with scenarios {
  text = `
    chart lamp {
      state On {
        state Dim
      }
          on press -> Off
      state Off { entry darken; on press -> On }
    }
    `

  expect_rows(text, ["    0  On.Dim (3)", "    1  Off (6)"])
}

test "a comma that was left before `history` is refused" with scenarios {
  washer = `
    chart washer {
      state Run {
        tag busy,
        history
        on pause -> Paused
        state Fill { on tick -> Wash }
        state Wash { entry drum_on }
      }
      state Paused { on start -> Run }
    }
    `

  expect_refusal(washer, "3:13: error: this comma makes the `history` on line 4 a tag's name")
}

test "`history` is still a name, and an indented comment or brace is no item" with scenarios {
  logger = `
    chart logger {
      state Idle {
        entry wake, history
        on dump -> Full / open,
          history,
          close
      }
      state Full
          # Nothing more is logged.
      on wipe -> Done
      state Done
        }
    `

  expect_rows(logger, ["    0  Idle (2)", "    1  Full (8)", "    1  Done (11)"])
}
