// What the command writes for transitions, in a state or on the chart itself.
import server/scenarios
import ../main { expect_code, expect_refusal, expect_rows }

test "an earlier region's small step drops a later region's way out" with scenarios {
  expect_code("earlier_region_drops_fault")
}

test "two ways to meet a condition share their code" with scenarios {
  expect_code("branches_share_code_by_goto")
}

test "a target beside a state beats that state's own child" with scenarios {
  text = `
    chart pump {
      state Pump {
        on reset -> Idle
        on rest -> Pump.Idle
        state Busy { entry motor_on }
        state Idle { entry motor_off; on quit -> .Idle; on go -> Busy }
      }
      state Idle { entry park; on go -> Pump; on go -> Idle }
    }
    `

  rows = ["    0  Pump.Busy (5)", "    1  Idle (8)", "    2  Pump.Idle (6)"]
  expect_rows(text, rows, warnings: ["8: warning: this transition on `go` is never taken"])
}

test "a target that fits two states is refused" with scenarios {
  text = `
    chart hood {
      state Off { on power -> Low }
      parallel On {
        state Fan { state Low; state High }
        state Lamp { state Low; state High }
      }
    }
    `

  expect_refusal(text, "2:27: error: `Low` could be `.On.Fan.Low` or `.On.Lamp.Low`")
}

test "a transition on the chart runs neither its entry nor its exit actions" with scenarios {
  expect_code("chart_transition_runs_no_own_actions")
}

test "a transition on the chart exits and enters the active top-level state again" with scenarios {
  expect_code("chart_transition_reenters_top_state")
}

test "a transition on the chart yields to an inner one, and may have no target" with scenarios {
  expect_code("chart_transition_yields_to_inner")
}

test "a state's transition to its child exits that state, but the chart's doesn't" with scenarios {
  expect_code("chart_transition_never_exits_chart")
}

test "a state that spells out the chart's transition is merged with one that doesn't"
    with scenarios {
  text = `
    chart door {
      entry boot
      state Shut { on push -> Ajar / creak; on pull -> Wide }
      state Ajar { on reset -> Shut / click }
      state Wide
      on reset -> Shut / click
    }
    `

  expect_rows(text, ["    0  Shut (3)", "    1  Ajar (4)", "    1  Wide (5)"])
}
