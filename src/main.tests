// These tests run the real main on a simulated machine.
import server/scenarios {
  CommandResult, check_all_or_nothing, check_concurrent, read_file, run_command, start_command,
  write_file,
}

// Each NAME.chart has its code beside it, in NAME.expected.
const charts = embed "command/charts/"

fn embedded(file_name: Str) -> Text {
  (_, bytes) = charts.first_where(file => file.0 == file_name) else panic("no file {file_name}")
  bytes.utf8() else panic("it's text")
}

const lamp = embedded("nested_states.chart")

fn with_tool(scene: fn()) {
  files = [("lamp", lamp), ("bad", "chart c \{\n  state A \{ on e -> B }\n}\n"), ("old.c", "old")]
  scenarios.run(main, autostart: false, files: files.map(x => (x.0, x.1.bytes)), scene)
}

test "the code goes to standard output or to a file" with scenarios {
  with_tool(() => {
    expected = embedded("nested_states.expected")
    expect run_command("lamp") == CommandResult { stdout: expected }
    expect run_command("-", input: lamp) == CommandResult { stdout: expected }
    expect run_command("lamp -o old.c") == CommandResult {}
    expect read_file("old.c") == expected
  })
}

test "--table writes just the table" with scenarios {
  with_tool(() => {
    rows = "    0  Off (2)\n    1  On.Dim (6)\n    2  On.Bright (7)\n"
    expect run_command("lamp --table")
      == CommandResult { stdout: "State  Active in the chart (line)\n{rows}" }
  })
}

fn expect_code(name: Str, warnings: [Str] = []) {
  with_tool(() => {
    expect run_command("-", input: embedded("{name}.chart")) == CommandResult {
      stdout: embedded("{name}.expected"),
      stderr: warnings.map(warning => "<stdin>:{warning}\n").join(""),
    }
  })
}

test "a transition on the chart runs neither its entry nor its exit actions" with scenarios {
  expect_code("chart_transition_runs_no_own_actions")
}

test "a transition on the chart exits and enters the active top-level state again" with scenarios {
  expect_code("chart_transition_reenters_top_state")
}

test "a transition on the chart yields to an inner one, and may have no target" with scenarios {
  expect_code("chart_transition_yields_to_inner")
}

test "a state's transition to its child exits that state, but the chart's doesn't" with scenarios {
  expect_code("chart_transition_never_exits_chart")
}

test "a state that spells out the chart's transition is merged with one that doesn't"
    with scenarios {
  text = `
    chart door {
      entry boot
      state Shut { on push -> Ajar / creak; on pull -> Wide }
      state Ajar { on reset -> Shut / click }
      state Wide
      on reset -> Shut / click
    }
    `

  with_tool(() => {
    rows = "    0  Shut (3)\n    1  Ajar (4)\n    1  Wide (5)\n"
    expect run_command("- --table", input: text)
      == CommandResult { stdout: "State  Active in the chart (line)\n{rows}" }
  })
}

fn expect_rows(chart_text: Str, rows: [Str]) {
  with_tool(() => {
    expect run_command("- --table", input: chart_text)
      == CommandResult { stdout: "State  Active in the chart (line)\n{rows.join("\n")}\n" }
  })
}

test "plain history resumes the child, which starts at its own initial state" with scenarios {
  text = `
    chart radio {
      state On {
        history
        on power -> Off
        state Tuner { entry tune; on mode -> Disc }
        state Disc {
          state Stopped { entry park; on play -> Playing }
          state Playing { entry spin }
        }
      }
      state Off { on power -> On }
    }
    `

  expect_rows(text, [
    "    0  On.Tuner (5)",
    "    1  Off (11)",
    "    2  On.Disc.Stopped (7)",
    "    3  Off (11); On remembers Disc (6)",
    "    4  On.Disc.Playing (8)",
  ])
}

test "deep history resumes the innermost state, but not on a transition inside" with scenarios {
  text = `
    chart player {
      state On {
        history deep
        on power -> Off
        state Tuner { entry tune; on mode -> Disc }
        state Disc {
          on mode -> Tuner
          state Stopped { entry park; on play -> Playing }
          state Playing { entry spin }
        }
      }
      state Off { on power -> On }
    }
    `

  expect_rows(text, [
    "    0  On.Tuner (5)",
    "    1  Off (12)",
    "    2  On.Disc.Stopped (8)",
    "    3  Off (12); On remembers Disc.Stopped (8)",
    "    4  On.Disc.Playing (9)",
    "    5  Off (12); On remembers Disc.Playing (9)",
  ])
}

test "deep history resumes every region, unless the target is in one of them" with scenarios {
  expect_code("history_deep_resumes_every_region")
}

test "a pause is resumed, and rows merge whatever they remember" with scenarios {
  expect_code("history_resumes_after_pause")
}

test "a state that's exited and entered by one transition resumes, unless it's afresh"
    with scenarios {
  expect_code("history_on_reentry_or_afresh")
}

test "afresh makes every state inside the target forget, entered or not" with scenarios {
  text = `
    chart oven {
      state On {
        on power -> Off
        state Bake {
          history
          on mode -> Grill
          state Low { entry low; on knob -> High }
          state High { entry high }
        }
        state Grill {
          history
          on mode -> Bake
          state Half { entry half; on knob -> Full }
          state Full { entry full }
        }
      }
      state Off { on power -> On afresh }
    }
    `

  expect_rows(text, [
    "    0  On.Bake.Low (7)",
    "    1  Off (17)",
    "    1  Off (17); On.Bake remembers High (8)",
    "    1  Off (17); On.Grill remembers Full (14)",
    "    1  Off (17); On.Bake remembers High (8); On.Grill remembers Full (14)",
    "    2  On.Grill.Half (13)",
    "    3  On.Bake.High (8)",
    "    4  On.Grill.Full (14)",
    "    5  On.Grill.Half (13); On.Bake remembers High (8)",
    "    6  On.Bake.Low (7); On.Grill remembers Full (14)",
    "    7  On.Grill.Full (14); On.Bake remembers High (8)",
    "    8  On.Bake.High (8); On.Grill remembers Full (14)",
  ])
}

test "history, deep and afresh are still names" with scenarios {
  text = `
    chart words {
      state history { on deep -> afresh / history }
      state afresh { on history -> deep afresh }
      state deep { on afresh -> history / deep }
    }
    `

  expect_rows(text, [
    "    0  history (2)",
    "    1  afresh (3)",
    "    2  deep (4)",
  ])
}

test "each tag gets a function, with a case for each state that has it" with scenarios {
  expect_code("tag_functions")
}

test "a tag is true if any region has it, and the functions come as the tags first appear"
    with scenarios {
  expect_code("tag_in_any_region")
}

test "a state that's only remembered doesn't make its tags true" with scenarios {
  expect_code("tag_of_remembered_state")
}

test "the chart's own tag is always true, and that of a state that's never entered never is"
    with scenarios {
  expect_code("tag_always_or_never_true", warnings: ["5: warning: `Service` is never entered"])
}

test "`tag` is still a name, and a tag may be repeated or share its name" with scenarios {
  expect_code("tag_as_a_name")
}

test "the table doesn't show tags" with scenarios {
  text = `
    chart door {
      state Shut { tag safe; on push -> Open / chime }
      state Open { tag draughty; on pull -> Shut }
    }
    `

  expect_rows(text, ["    0  Shut (2)", "    1  Open (3)"])
}

test "a chart with a mistake is refused with its line, and nothing is written" with scenarios {
  with_tool(() => {
    refusal = CommandResult { exit_code: 1, stderr: "bad:2:21: error: there's no state `B`\n" }
    expect run_command("bad") == refusal
    expect run_command("bad -o old.c") == refusal
    expect read_file("old.c") == "old"
    expect run_command("-", input: "")
      == CommandResult { exit_code: 1, stderr: "<stdin>:1:1: error: expected `chart`\n" }
  })
}

test "plain history in a parallel state is refused" with scenarios {
  text = `
    chart heater {
      state Off { on power -> On }
      parallel On {
        history
        state Fan
        state Coil
      }
    }
    `

  with_tool(() => {
    message = "a parallel state enters all its regions, so write `history deep`"
    expect run_command("-", input: text)
      == CommandResult { exit_code: 1, stderr: "<stdin>:4:5: error: {message}\n" }
  })
}

test "a tag with no name is refused" with scenarios {
  text = `
    chart oven {
      state Cold { on heat -> Hot }
      state Hot { tag; on cool -> Cold }
    }
    `

  with_tool(() => {
    write_file("oven.chart", text)
    expect run_command("oven.chart")
      == CommandResult { exit_code: 1, stderr: "oven.chart:3:18: error: expected a tag's name\n" }
  })
}

fn expect_refusal(chart_text: Str, error: Str) {
  with_tool(() => {
    write_file("slip", chart_text)
    for options in ["", "--table", "-o old.c"] {
      expect run_command("slip {options}")
        == CommandResult { exit_code: 1, stderr: "slip:{error}\n" }
    }

    expect read_file("old.c") == "old"
  })
}

test "a state whose braces were forgotten is refused" with scenarios {
  kettle = `
    chart kettle {
      state Idle { on boil -> Heating }
      state Heating
        entry heat_on
        exit heat_off
        on done -> Idle
    }
    `

  expect_refusal(
    kettle,
    "3:9: error: `Heating` is missing its braces, since line 4 is indented under it",
  )

  tabbed = "chart lamp \{\n\tstate Off \{ on press -> On }\n\tstate On;  # Two levels.\n\n"
    + "\t\t# The first is the initial one.\n\t\tstate Dim \{ on press -> Bright }\n"
    + "\t\tstate Bright \{ entry boost }\n}\n"
  expect_refusal(
    tabbed,
    "3:8: error: `On` is missing its braces, since line 6 is indented under it",
  )
}

test "a comma that was left before `history` is refused" with scenarios {
  washer = `
    chart washer {
      state Run {
        tag busy,
        history
        on pause -> Paused
        state Fill { on tick -> Wash }
        state Wash { entry drum_on }
      }
      state Paused { on start -> Run }
    }
    `

  expect_refusal(washer, "3:13: error: this comma makes the `history` on line 4 a tag's name")
}

test "`history` is still a name, and an indented comment or brace is no item" with scenarios {
  logger = `
    chart logger {
      state Idle {
        entry wake, history
        on dump -> Full / open,
          history,
          close
      }
      state Full
          # Nothing more is logged.
      on wipe -> Done
      state Done
        }
    `

  with_tool(() => {
    rows = "    0  Idle (2)\n    1  Full (8)\n    1  Done (11)\n"
    expect run_command("- --table", input: logger)
      == CommandResult { stdout: "State  Active in the chart (line)\n{rows}" }
  })
}

test "a warning goes to standard error, and doesn't stop the output" with scenarios {
  with_tool(() => {
    expect run_command("- --table", input: "chart c \{ state A\n state B }") == CommandResult {
      stdout: "State  Active in the chart (line)\n    0  A (1)\n",
      stderr: "<stdin>:2: warning: `B` is never entered\n",
    }
  })
}

test "a byte that isn't UTF-8 is only allowed in a comment" with scenarios {
  with_tool(() => {
    write_file("comment", concat(["chart c \{ state A } # 90", [0xb0]]))
    expect run_command("comment").exit_code == 0
    write_file("name", concat(["chart c \{ state A", [0xb0], " }"]))
    expect run_command("name").stderr == "name:1:18: error: expected the end of the line\n"
  })
}

test "trouble with files has its own exit codes, and the chart is never overwritten"
    with scenarios {
  with_tool(() => {
    expect run_command("x")
      == CommandResult { exit_code: 2, stderr: "flatchart: \"x\": no such file or folder\n" }
    expect run_command("lamp -o ./lamp")
      == CommandResult { exit_code: 2, stderr: "flatchart: --out is the chart\n" }
    expect read_file("lamp") == lamp
    expect run_command("lamp -o missing/lamp.c").exit_code == 3
    expect run_command("").exit_code == 2
    expect run_command("--help").stdout.contains("usage")
  })
}

test "a chart that comes from standard input isn't overwritten either" with scenarios {
  with_tool(() => {
    expect run_command("- -o lamp", input: lamp)
      == CommandResult { exit_code: 2, stderr: "flatchart: --out is the chart\n" }
    expect read_file("lamp") == lamp
  })
}

test "whatever fails, the output file is the old one or the new one" with scenarios {
  with_tool(() => check_all_or_nothing("lamp -o old.c"))
}

test "two runs that write one file act as if one ran after the other" with scenarios {
  with_tool(() => check_concurrent("lamp -o old.c", "lamp --table -o old.c"))
}

test "a reader that goes away ends the tool with 141" with scenarios {
  with_tool(() => {
    process = start_command("lamp")
    process.close_output()
    expect process.wait_for_exit(1m) == 141
  })
}
