// Charts with many regions that guard one event, but whose code is small. None may cost much.
import tasks
import ./device
import ./generate { Output }

// The time is far more than any of them needs, so that a busy machine passes too.
fn generated(text: Str) -> Output {
  tasks.isolated(
    limits: tasks.Limits { cpu: :total(10s), memory: 300_000_000 },
    () => generate.generate(text, :code_and_table),
  )
}

// A copy of the text for each number, which `#` stands for.
fn numbered(count: Int, text: Str, separator: Str = "\n") -> Text {
  List.filled_by(count, number => text.replace("#", "{number}")).join(separator)
}

fn rack(condition: Str, ports: Str) -> Text {
  "chart rack \{ parallel On \{ on power {condition} -> Off\n{ports}\n"
    + "}; state Off \{ entry shut_down } }"
}

test "32 ports that can each hold back the power give what one condition on their parent does" {
  busy = each("busy#", "busy# and linked#", "busy# or not idle#")
  held_back = rack("", numbered(32, "state Port# \{ on power [{busy}] }"))
  plain = rack("[not ({numbered(32, busy, " or ")})]", numbered(32, "state Port#"))
  expect generated(held_back) == generated(plain)
}

test "32 zones count just those that are open" {
  open = each("open#", "open# and not bypassed#")
  zones = numbered(32, "state Zone# \{ on poll [{open}] / count }")
  output = generated("chart alarm \{ parallel Armed \{\n{zones}\n} }")
  expect output.warnings.is_empty()

  running = device.load(output.text, "alarm")
  for count in 0..=32 {
    answers = List.filled_by(count, at => "open{at * 7 % 32}")
    expect running.call("on_poll", 0, answers).actions == List<Text>.filled(count, "count")
  }
}
