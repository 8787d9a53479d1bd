import random
import tasks

fn mistake(text: Str) -> Text {
  _ = parse(text) catch e { return "{e.line}:{e.column}: {e.message}" }
  "accepted"
}

const sample = `
  # A lamp
  chart lamp {
    initial Off
    parallel On {
      entry a, b; exit c
      entry a
      on press [not x and (y or z)] -> Off / b,
        d
      state Left { state Off; state On { on tick } }
      state Right { tag lit, warm }
    }
    state Off
  }
  `

test "states, names and transitions are numbered as they're written" {
  lamp = parse(sample)
  expect lamp.name() == "lamp"
  expect lamp.states.map(state => state.name).join(" ") == "lamp On Left Off On Right Off"
  expect lamp.states.map(state => state.span.end) == [7, 6, 5, 4, 5, 6, 7]
  expect lamp.states.map(state => state.kind)[..4]
    == [:compound(6), :parallel, :compound(3), :simple]
  expect lamp.states[1].on_entry == [0, 1, 0] and lamp.states[1].on_exit == [2]
  expect lamp.events == ["press", "tick"] and lamp.guards == ["x", "y", "z"]
  expect lamp.transitions.map(transition => transition.line) == [7, 9]
  expect lamp.transitions[0].actions == [1, 3] and lamp.transitions[1].route is none
  expect chart.path_of(lamp.states, 4) == "On.Left.On"
}

test "repeated entries and exits add up, in the order in which they're written" {
  state = parse("chart c \{ state A \{ entry a; exit b; entry c, a; exit d; exit b } }").states[1]
  expect state.on_entry == [0, 2, 0] and state.on_exit == [1, 3, 1]
}

fn condition_of(text: Str) -> Condition {
  parse("chart c \{ state A \{ on e [{text}] } }").transitions[0].condition
}

test "a line may be broken anywhere inside a condition" {
  text = " not a and ( b or c ) "
  gap = each("\n", " # why\n\n", "\n# why\n# and how\n")
  expect condition_of(text.replace(" ", gap)) == condition_of(text)
}

test "CR LF and a byte-order mark change nothing" {
  expect parse("\u{feff}" + sample.replace("\n", "\r\n")) == parse(sample)
}

test "events and actions may be named like keywords" {
  named = parse("chart c \{ state A \{ on on [nothing or order] / exit } }")
  expect named.events == ["on"]
    and named.guards == ["nothing", "order"]
    and named.actions == ["exit"]
}

fn target_from_fan_on(target: Str) -> Text {
  text =
    "chart c \{ state Off; parallel P \{ state Fan \{ state Off; state On \{ on e -> {target} } }"
      + "\n state Lamp \{ state Off; state Dim; state Low }; state Pump \{ state Low } } }"
  parsed = parse(text) catch e { return e.message }
  chart.path_of(parsed.states, parsed.transitions[0].route?.target else panic("it has a target"))
}

expect target_from_fan_on("Off") == "P.Fan.Off"
expect target_from_fan_on(".Off") == "Off"
expect target_from_fan_on("Lamp.Off") == "P.Lamp.Off"
expect target_from_fan_on("Dim") == "P.Lamp.Dim"
expect target_from_fan_on(".Dim") == "there's no state `.Dim`"
expect target_from_fan_on("c") == "there's no state `c`"
expect target_from_fan_on("Low") == "`Low` could be `.P.Lamp.Low` or `.P.Pump.Low`"

test "the chart's own transition looks among its top-level states first" {
  parsed = parse("chart c \{ state A \{ state Off }; state Off; on e -> Off }")
  expect parsed.transitions[0].route?.target == 3
}

// Puts the lines in a chart that already has a state A. They start on line 2.
fn mistake_in(lines: Str) -> Text { mistake("chart c \{ state A\n{lines}\n}") }

expect mistake("") == "1:1: expected `chart`"
expect mistake("chart \{}") == "1:7: expected the chart's name"
expect mistake("chart c") == "1:8: expected `\{`"
expect mistake("chart c \{}") == "1:1: `c` needs a state inside it"
expect mistake("chart c \{\n state A \{") == "2:8: `A` has no closing brace"
expect mistake_in("}") == "3:1: expected nothing after the chart"

expect mistake_in("stat B")
  == "2:1: expected `state`, `parallel`, `initial`, `history`, `tag`, `entry`, `exit` or `on`"

expect mistake_in("state A") == "2:7: there's already a state `A` on line 1"
expect mistake_in("state 9lives") == "2:7: expected a state's name"
expect mistake_in("state B state C") == "2:9: expected the end of the line"
expect mistake_in("parallel P") == "2:10: `P` needs a state inside it"
expect mistake_in("initial B") == "2:9: `B` isn't a state directly inside `c`"
expect mistake_in("initial A; initial A") == "2:20: `initial` is given twice"

expect mistake_in("parallel P \{ initial B; state B }")
  == "2:22: a parallel state has no `initial`, since all its regions start"

expect mistake_in("entry") == "2:6: expected an action's name"
expect mistake_in("on -> A") == "2:4: expected an event's name"
expect mistake_in("on e -> B") == "2:9: there's no state `B`"
expect mistake_in("on e [] -> A") == "2:7: expected a guard's name"
expect mistake_in("on e [a and or]") == "2:13: expected a guard's name"
expect mistake_in("on e [(a] -> A") == "2:9: expected `and`, `or` or `)`"
expect mistake_in("on e / a -> A") == "2:10: expected the end of the line"

test "history may stand anywhere in a state with states inside" {
  parsed = parse(`
    chart c {
      state history { history; state deep }
      parallel P { state A; history  deep # why
      }
    }
    `)

  expect parsed.states.map(state => state.history) == [none, :shallow, none, :deep, none]
}

test "history is refused where it has nothing to remember, or is given twice" {
  item = each("history", "history deep")
  expect mistake_in(item) == "2:1: the chart itself has no `history`, since it's never exited"
  expect mistake_in("state B \{\n{item}\n}")
    == "3:1: `B` has no states inside it for `history` to remember"
  expect mistake_in("state B \{ {each("history", "history deep")}; state C\n{item} }")
    == "3:1: `history` is given twice"
}

expect mistake_in("parallel P \{\nhistory deep\n}")
  == "3:1: `P` has no states inside it for `history` to remember"

expect mistake_in("parallel P \{ state B\nhistory }")
  == "3:1: a parallel state enters all its regions, so write `history deep`"

expect mistake_in("state B \{ state C; history deeper }") == "2:28: expected the end of the line"
expect mistake_in("parallel P \{ state B; history deeper }") == "2:31: expected the end of the line"
expect mistake_in("state B \{ state C; history\ndeep }").starts_with("3:1: expected `state`")

test "afresh follows a target, which may have that name too" {
  parsed =
    parse("chart c \{ state afresh \{ on a -> afresh; on b [g] -> .afresh afresh / afresh } }")

  expect parsed.transitions.map(transition => transition.route?.is_afresh) == [false, true]
  expect parsed.actions == ["afresh"]
}

expect mistake_in("on start afresh") == "2:10: `afresh` needs a target before it"
expect mistake_in("on e [g] afresh -> A") == "2:10: `afresh` needs a target before it"
expect mistake_in("on e -> A afresh afresh") == "2:18: expected the end of the line"
expect mistake_in("on e -> A / a afresh") == "2:15: expected the end of the line"
expect mistake_in("on e -> A\nafresh").starts_with("3:1: expected `state`")

test "tags may stand in any state, add up, and are numbered as they first appear" {
  parsed = parse(`
    chart c {
      parallel P {
        state A { tag busy, # why

          hot; entry hot; tag busy }
        tag awake
      }
      tag powered, hot
    }
    `)

  expect parsed.tags == ["busy", "hot", "awake", "powered"] and parsed.actions == ["hot"]
  expect parsed.states.map(state => state.tags) == [[3, 1], [2], [0, 1, 0]]
}

test "a tag needs a name, on its own line" {
  expect mistake_in(each("tag", "tag; entry a", "tag\nbusy")) == "2:4: expected a tag's name"
}

expect mistake_in("tag 9lives") == "2:5: expected a tag's name"
expect mistake_in("tag busy,; entry a") == "2:10: expected a tag's name"
expect mistake_in("tag busy hot") == "2:10: expected the end of the line"
expect mistake_in("tags busy").starts_with("2:1: expected `state`")

const indentations: List<Text> = ["", " ", "  ", "\t", "\t\t", " \t", "\t ", "  \t"]

// What may lie between two items, up to the start of the second one's line.
const gaps: List<Text> = ["\n", ";\n", " ; # why\n", "\n\n", "\n      \n", "\n\t\t\t# why\n;\n"]

const items: List<Text> = [
  "state C",
  "parallel C \{ state D }",
  "initial B",
  "history",
  "history deep",
  "tag t",
  "entry a",
  "exit a",
  "on e -> B",
]

fn unindented(text: Str) -> Text { text.lines().map(line => line.trim()).join("\n") }

test "an item indented under a state never goes to its parent, and other indentation means nothing" (
  seed: u32,
) {
  var rng = random.new(seed)
  for outer in indentations {
    for inner in indentations {
      (gap, item) = (gaps[rng.below(gaps.size)], items[rng.below(items.size)])
      (before, after) = [("", ""), ("", ""), ("", " \{}"), ("state A; ", "")][rng.below(4)]
      lead = ["", "", "; "][rng.below(3)]
      text =
        "chart c \{ state P \{\n{outer}{before}state B{after}{gap}{inner}{lead}{item}\n} }".replace(
          "\n",
          ["\n", "\r\n"][rng.below(2)],
        )

      is_deeper = inner.size > outer.size and inner.first_bytes(outer.size) == outer
      if is_deeper and before == "" and after == "" {
        expect mistake(text).starts_with("2:{outer.size + 7}: `B` is missing its braces")
      } else {
        expect parse(text) == parse(unindented(text))
      }
    }
  }
}

test "a state without braces may have anything after it but an item that's indented under it" {
  rest = each(
    "; entry a\n  exit a }",
    "\n  # why\n}",
    "\n  } state C",
    "\n}\n  state C",
    "\n\rentry a }",
  )
  expect mistake("chart c \{ state P \{\nstate B{rest}\n}") == "accepted"
}

expect mistake_in("parallel P\n  state B").starts_with("2:10: `P` is missing its braces")
expect mistake_in("state B\n  \{ entry a }").starts_with("3:3: expected `state`")
expect mistake("chart c \{\nstate A\n  ") == "1:1: `c` has no closing brace"

// What may follow a comma.
const breaks: List<Text> = ["", " ", "\n", " # why\n  ", "\r\n\n# why,\n\t"]

test "a list never swallows a `history` from a later line, and takes that name anywhere else" (
  seed: u32,
) {
  var rng = random.new(seed)
  for keyword in ["tag", "entry", "exit", "on e /", "on e [g] -> B /"] {
    names = List<Text>.filled_by(1 + rng.below(4), _ => ["a", "history", "history2"][rng.below(3)])
    var text = "chart c \{ state P \{ state B\n{keyword} {names[0]}", comma_line = 0, gap = ""
    for name in names[1..] {
      comma_line = text.lines().size
      gap = breaks[rng.below(breaks.size)]
      text += ",{gap}{name}"
    }

    text += ["\n", "; ", " ", " # why,\n"][rng.below(4)] + "} }"
    if names.last() == "history" and gap.has('\n') {
      expect mistake(text).starts_with("{comma_line}:") and mistake(text).contains("this comma")
    } else {
      parsed = parse(text)
      state = parsed.states[1]
      actions = state.on_entry + state.on_exit + parsed.transitions.flat_map(it => it.actions)
      expect state.tags.map(tag => parsed.tags[tag]) + actions.map(action => parsed.actions[action])
        == names
      expect state.history is none
    }
  }
}

expect mistake_in("state B \{ state C; exit a,\nhistory deep }")
  == "2:26: this comma makes the `history` on line 3 an action's name"

test "a missing state is only reported once all that could hold it has been read" {
  expect mistake_in("on e -> B\nentry") == "3:6: expected an action's name"
  expect mistake_in("initial B\nentry") == "3:6: expected an action's name"
  expect mistake_in("on e -> B\non e -> C") == "2:9: there's no state `B`"
}

test "a damaged chart is read or refused, and never hangs or crashes" (position: u16, byte: u8?) {
  var input = copy sample.bytes
  index = Int(position) % input.size
  if byte is some(new_byte) { input[index] = new_byte } else { input.truncate(index) }
  _ = tasks.isolated(
    limits: tasks.Limits { cpu: :total(1s), memory: 1 << 28 },
    () => mistake(input.utf8_lossy()),
  )
}
