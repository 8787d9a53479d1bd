// These tests run the real main on a simulated machine, to try its options, files and exit codes.
// Those in command/ use the helpers here to try what it writes for each part of the language.
import server/scenarios {
  CommandResult, check_all_or_nothing, check_concurrent, read_file, run_command, start_command,
  write_file,
}

// Each NAME.chart has its code beside it, in NAME.expected.
const charts = embed "command/charts/"

fn embedded(file_name: Str) -> Text {
  (_, bytes) = charts.first_where(file => file.0 == file_name) else panic("no file {file_name}")
  bytes.utf8() else panic("it's text")
}

const lamp = embedded("nested_states.chart")

fn with_tool(scene: fn()) {
  files = [("lamp", lamp), ("bad", "chart c \{\n  state A \{ on e -> B }\n}\n"), ("old.c", "old")]
  scenarios.run(main, autostart: false, files: files.map(x => (x.0, x.1.bytes)), scene)
}

fn table_of(rows: [Str]) -> Text { "State  Active in the chart (line)\n{rows.join("\n")}\n" }

// Each of the warnings begins with its line.
fn expect_output(options: Str, chart_text: Str, stdout: Str, warnings: [Str]) {
  stderr = warnings.map(warning => "<stdin>:{warning}\n").join("")
  with_tool(() => {
    expect run_command("- {options}", input: chart_text) == CommandResult { stdout, stderr }
  })
}

// `name` is that of a pair of files in command/charts/.
pub fn expect_code(name: Str, warnings: [Str] = []) {
  expect_output("", embedded("{name}.chart"), embedded("{name}.expected"), warnings)
}

pub fn expect_rows(chart_text: Str, rows: [Str], warnings: [Str] = []) {
  expect_output("--table", chart_text, table_of(rows), warnings)
}

// Wherever the chart comes from and whatever is asked for, nothing is written but the error.
pub fn expect_refusal(chart_text: Str, error: Str) {
  with_tool(() => {
    write_file("refused", chart_text)
    for options in ["", "--table", "-o old.c"] {
      expect run_command("refused {options}")
        == CommandResult { exit_code: 1, stderr: "refused:{error}\n" }
    }

    expect read_file("old.c") == "old"
    expect run_command("-", input: chart_text)
      == CommandResult { exit_code: 1, stderr: "<stdin>:{error}\n" }
  })
}

test "the code goes to standard output or to a file" with scenarios {
  with_tool(() => {
    expected = embedded("nested_states.expected")
    expect run_command("lamp") == CommandResult { stdout: expected }
    expect run_command("-", input: lamp) == CommandResult { stdout: expected }
    expect run_command("lamp -o old.c") == CommandResult {}
    expect read_file("old.c") == expected
  })
}

test "--table writes just the table" with scenarios {
  with_tool(() => {
    rows = ["    0  Off (2)", "    1  On.Dim (6)", "    2  On.Bright (7)"]
    expect run_command("lamp --table") == CommandResult { stdout: table_of(rows) }
  })
}

test "a warning goes to standard error, and doesn't stop the output" with scenarios {
  expect_rows("chart c \{ state A\n state B }", ["    0  A (1)"], warnings: [
    "2: warning: `B` is never entered",
  ])
}

test "a chart with a mistake is refused with its line, and nothing is written" with scenarios {
  with_tool(() => {
    refusal = CommandResult { exit_code: 1, stderr: "bad:2:21: error: there's no state `B`\n" }
    expect run_command("bad") == refusal
    expect run_command("bad -o old.c") == refusal
    expect read_file("old.c") == "old"
    expect run_command("-", input: "")
      == CommandResult { exit_code: 1, stderr: "<stdin>:1:1: error: expected `chart`\n" }
  })
}

test "a byte that isn't UTF-8 is only allowed in a comment" with scenarios {
  with_tool(() => {
    write_file("comment", concat(["chart c \{ state A } # 90", [0xb0]]))
    expect run_command("comment").exit_code == 0
    write_file("name", concat(["chart c \{ state A", [0xb0], " }"]))
    expect run_command("name").stderr == "name:1:18: error: expected the end of the line\n"
  })
}

test "trouble with files has its own exit codes, and the chart is never overwritten"
    with scenarios {
  with_tool(() => {
    expect run_command("x")
      == CommandResult { exit_code: 2, stderr: "flatchart: \"x\": no such file or folder\n" }
    expect run_command("lamp -o ./lamp")
      == CommandResult { exit_code: 2, stderr: "flatchart: --out is the chart\n" }
    expect read_file("lamp") == lamp
    expect run_command("lamp -o missing/lamp.c").exit_code == 3
    expect run_command("").exit_code == 2
    expect run_command("--help").stdout.contains("usage")
  })
}

test "a chart still gives its table after -o was refused for it" with scenarios {
  text = `
    chart door {
      state Shut { on push -> Open / chime }
      state Open { on pull -> Shut }
    }
    `

  with_tool(() => {
    write_file("door.chart", text)
    expect run_command("door.chart -o ./door.chart")
      == CommandResult { exit_code: 2, stderr: "flatchart: --out is the chart\n" }
    expect read_file("door.chart") == text
    expect run_command("door.chart --table")
      == CommandResult { stdout: table_of(["    0  Shut (2)", "    1  Open (3)"]) }
  })
}

test "a chart that comes from standard input isn't overwritten either" with scenarios {
  with_tool(() => {
    expect run_command("- -o lamp", input: lamp)
      == CommandResult { exit_code: 2, stderr: "flatchart: --out is the chart\n" }
    expect read_file("lamp") == lamp
  })
}

test "whatever fails, the output file is the old one or the new one" with scenarios {
  with_tool(() => check_all_or_nothing("lamp -o old.c"))
}

test "two runs that write one file act as if one ran after the other" with scenarios {
  with_tool(() => check_concurrent("lamp -o old.c", "lamp --table -o old.c"))
}

test "a reader that goes away ends the tool with 141" with scenarios {
  with_tool(() => {
    process = start_command("lamp")
    process.close_output()
    expect process.wait_for_exit(1m) == 141
  })
}
