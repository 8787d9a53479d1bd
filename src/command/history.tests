// What the command writes for charts with history.
import server/scenarios
import ../main { expect_code, expect_refusal, expect_rows }

test "plain history resumes the child, which starts at its own initial state" with scenarios {
  text = `
    chart radio {
      state On {
        history
        on power -> Off
        state Tuner { entry tune; on mode -> Disc }
        state Disc {
          state Stopped { entry park; on play -> Playing }
          state Playing { entry spin }
        }
      }
      state Off { on power -> On }
    }
    `

  expect_rows(text, [
    "    0  On.Tuner (5)",
    "    1  Off (11)",
    "    2  On.Disc.Stopped (7)",
    "    3  Off (11); On remembers Disc (6)",
    "    4  On.Disc.Playing (8)",
  ])
}

test "deep history resumes the innermost state, but not on a transition inside" with scenarios {
  text = `
    chart player {
      state On {
        history deep
        on power -> Off
        state Tuner { entry tune; on mode -> Disc }
        state Disc {
          on mode -> Tuner
          state Stopped { entry park; on play -> Playing }
          state Playing { entry spin }
        }
      }
      state Off { on power -> On }
    }
    `

  expect_rows(text, [
    "    0  On.Tuner (5)",
    "    1  Off (12)",
    "    2  On.Disc.Stopped (8)",
    "    3  Off (12); On remembers Disc.Stopped (8)",
    "    4  On.Disc.Playing (9)",
    "    5  Off (12); On remembers Disc.Playing (9)",
  ])
}

test "deep history resumes every region, unless the target is in one of them" with scenarios {
  expect_code("history_deep_resumes_every_region")
}

test "a pause is resumed, and rows merge whatever they remember" with scenarios {
  expect_code("history_resumes_after_pause")
}

test "a state that's exited and entered by one transition resumes, unless it's afresh"
    with scenarios {
  expect_code("history_on_reentry_or_afresh")
}

test "afresh makes every state inside the target forget, entered or not" with scenarios {
  text = `
    chart oven {
      state On {
        on power -> Off
        state Bake {
          history
          on mode -> Grill
          state Low { entry low; on knob -> High }
          state High { entry high }
        }
        state Grill {
          history
          on mode -> Bake
          state Half { entry half; on knob -> Full }
          state Full { entry full }
        }
      }
      state Off { on power -> On afresh }
    }
    `

  expect_rows(text, [
    "    0  On.Bake.Low (7)",
    "    1  Off (17)",
    "    1  Off (17); On.Bake remembers High (8)",
    "    1  Off (17); On.Grill remembers Full (14)",
    "    1  Off (17); On.Bake remembers High (8); On.Grill remembers Full (14)",
    "    2  On.Grill.Half (13)",
    "    3  On.Bake.High (8)",
    "    4  On.Grill.Full (14)",
    "    5  On.Grill.Half (13); On.Bake remembers High (8)",
    "    6  On.Bake.Low (7); On.Grill remembers Full (14)",
    "    7  On.Grill.Full (14); On.Bake remembers High (8)",
    "    8  On.Bake.High (8); On.Grill remembers Full (14)",
  ])
}

test "history, deep and afresh are still names" with scenarios {
  text = `
    chart words {
      state history { on deep -> afresh / history }
      state afresh { on history -> deep afresh }
      state deep { on afresh -> history / deep }
    }
    `

  expect_rows(text, [
    "    0  history (2)",
    "    1  afresh (3)",
    "    2  deep (4)",
  ])
}

test "plain history in a parallel state is refused" with scenarios {
  text = `
    chart heater {
      state Off { on power -> On }
      parallel On {
        history
        state Fan
        state Coil
      }
    }
    `

  expect_refusal(
    text,
    "4:5: error: a parallel state enters all its regions, so write `history deep`",
  )
}
