// What the command writes for transitions, and above all for those on the chart itself.
import server/scenarios
import ../main { expect_code, expect_rows }

test "a transition on the chart runs neither its entry nor its exit actions" with scenarios {
  expect_code("chart_transition_runs_no_own_actions")
}

test "a transition on the chart exits and enters the active top-level state again" with scenarios {
  expect_code("chart_transition_reenters_top_state")
}

test "a transition on the chart yields to an inner one, and may have no target" with scenarios {
  expect_code("chart_transition_yields_to_inner")
}

test "a state's transition to its child exits that state, but the chart's doesn't" with scenarios {
  expect_code("chart_transition_never_exits_chart")
}

test "a state that spells out the chart's transition is merged with one that doesn't"
    with scenarios {
  text = `
    chart door {
      entry boot
      state Shut { on push -> Ajar / creak; on pull -> Wide }
      state Ajar { on reset -> Shut / click }
      state Wide
      on reset -> Shut / click
    }
    `

  expect_rows(text, ["    0  Shut (3)", "    1  Ajar (4)", "    1  Wide (5)"])
}
