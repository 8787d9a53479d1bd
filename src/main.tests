// These tests run the real main on a simulated machine.
import server/scenarios {
  CommandResult, check_all_or_nothing, check_concurrent, read_file, run_command, start_command,
  write_file,
}

const lamp = `
  chart lamp {
    state Off { on press [charged] -> On }
    state On {
      entry light; exit darken
      on press -> Off
      state Dim { on press [held] -> Bright }
      state Bright { entry boost; exit relax }
    }
  }
  `

const lamp_code: [u8] = embed "../test/lamp.expected"

fn with_tool(scene: fn()) {
  files = [("lamp", lamp), ("bad", "chart c \{\n  state A \{ on e -> B }\n}\n"), ("old.c", "old")]
  scenarios.run(main, autostart: false, files: files.map(x => (x.0, x.1.bytes)), scene)
}

test "the code goes to standard output or to a file" with scenarios {
  with_tool(() => {
    expected = lamp_code.utf8() else panic("it's text")
    expect run_command("lamp") == CommandResult { stdout: expected }
    expect run_command("-", input: lamp) == CommandResult { stdout: expected }
    expect run_command("lamp -o old.c") == CommandResult {}
    expect read_file("old.c") == expected
  })
}

test "--table writes just the table" with scenarios {
  with_tool(() => {
    rows = "    0  Off (2)\n    1  On.Dim (6)\n    2  On.Bright (7)\n"
    expect run_command("lamp --table")
      == CommandResult { stdout: "State  Active in the chart (line)\n{rows}" }
  })
}

test "a chart with a mistake is refused with its line, and nothing is written" with scenarios {
  with_tool(() => {
    refusal = CommandResult { exit_code: 1, stderr: "bad:2:21: error: there's no state `B`\n" }
    expect run_command("bad") == refusal
    expect run_command("bad -o old.c") == refusal
    expect read_file("old.c") == "old"
    expect run_command("-", input: "")
      == CommandResult { exit_code: 1, stderr: "<stdin>:1:1: error: expected `chart`\n" }
  })
}

test "a warning goes to standard error, and doesn't stop the output" with scenarios {
  with_tool(() => {
    expect run_command("- --table", input: "chart c \{ state A\n state B }") == CommandResult {
      stdout: "State  Active in the chart (line)\n    0  A (1)\n",
      stderr: "<stdin>:2: warning: `B` is never entered\n",
    }
  })
}

test "a byte that isn't UTF-8 is only allowed in a comment" with scenarios {
  with_tool(() => {
    write_file("comment", concat(["chart c \{ state A } # 90", [0xb0]]))
    expect run_command("comment").exit_code == 0
    write_file("name", concat(["chart c \{ state A", [0xb0], " }"]))
    expect run_command("name").stderr == "name:1:18: error: expected the end of the line\n"
  })
}

test "trouble with files has its own exit codes, and the chart is never overwritten"
    with scenarios {
  with_tool(() => {
    expect run_command("x")
      == CommandResult { exit_code: 2, stderr: "flatchart: \"x\": no such file or folder\n" }
    expect run_command("lamp -o ./lamp")
      == CommandResult { exit_code: 2, stderr: "flatchart: --out is the chart\n" }
    expect read_file("lamp") == lamp
    expect run_command("lamp -o missing/lamp.c").exit_code == 3
    expect run_command("").exit_code == 2
    expect run_command("--help").stdout.contains("usage")
  })
}

test "whatever fails, the output file is the old one or the new one" with scenarios {
  with_tool(() => check_all_or_nothing("lamp -o old.c"))
}

test "two runs that write one file act as if one ran after the other" with scenarios {
  with_tool(() => check_concurrent("lamp -o old.c", "lamp --table -o old.c"))
}

test "a reader that goes away ends the tool with 141" with scenarios {
  with_tool(() => {
    process = start_command("lamp")
    process.close_output()
    expect process.wait_for_exit(1m) == 141
  })
}
