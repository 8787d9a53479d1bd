// Charts with many regions that guard one event, but whose code is small. None may cost much.
import random
import tasks
import ./device
import ./generate { Output }
import ./model
import ./parse
import ./random_charts
import ./texts { numbered }

// Fails if it takes too much time or memory. A test measures the time in steps, so it's the same on
// any machine.
fn generate_cheaply(text: Str) -> Output {
  tasks.isolated(
    limits: tasks.Limits { cpu: :total(2s), memory: 300_000_000 },
    () => generate.generate(text, :code_and_table),
  )
}

fn rack(condition: Str, ports: Str) -> Text {
  "chart rack \{ parallel On \{ on power {condition} -> Off\n{ports}\n"
    + "}; state Off \{ entry shut_down } }"
}

test "32 ports that can each hold back the power give what one condition on their parent does" {
  busy = each("busy#", "busy# and linked#", "busy# or not idle#")
  held_back = rack("", numbered(32, "state Port# \{ on power [{busy}] }"))
  plain = rack("[not ({numbered(32, busy, " or ")})]", numbered(32, "state Port#"))
  expect generate_cheaply(held_back) == generate_cheaply(plain)
}

test "32 zones count just those that are open" {
  open = each("open#", "open# and not bypassed#")
  zones = numbered(32, "state Zone# \{ on poll [{open}] / count }")
  output = generate_cheaply("chart alarm \{ parallel Armed \{\n{zones}\n} }")
  expect output.warnings.is_empty()

  running = device.load(output.text, "alarm")
  for count in 0..=32 {
    answers = List.filled_by(count, at => "open{at * 7 % 32}")
    expect running.call("on_poll", 0, answers).actions == List<Text>.filled(count, "count")
  }
}

// Tries the code from the start, with anything from none to all of the guards true.
fn expect_cheap_and_right(expected: model.Model) {
  text = expected.text()
  running = device.load(generate_cheaply(text).text, "S0")
  guards = parse.parse(text).guards
  var rng = random.new(0)
  for tenths in 0..=10 {
    answers = guards.filter(_ => rng.below(10) < tenths)
    expect running.call("on_e", 0, answers).actions
      == expected.react(expected.start(), "e", answers).actions
  }
}

test "regions that do nothing or the same thing are cheap, however they're nested and guarded" {
  expect_cheap_and_right(random_charts.wide(each(0..12), regions: 40, do_leave: false))
}

test "192 cells that can each trip the pack give the code of one plain state" {
  also = each("", " and fitted#")
  cell = "on sample [high#{also}] -> Fault / log_high#; on sample [low#{also}] -> Fault / log_low#"
  fault = "state Fault \{ entry cut_off }"
  cells = generate_cheaply(
    "chart pack \{ parallel Run \{ {numbered(192, "state Cell# \{ {cell} }")} }; {fault} }"
  )
  plain = generate_cheaply("chart pack \{ state Run \{ {numbered(192, cell)} }; {fault} }")
  expect cells.text.cut_text("#include").1 == plain.text.cut_text("#include").1
  expect cells.warnings.is_empty()

  paths = List.filled_by(192, number => "Run.Cell{number} ({number + 1})").join(", ")
  expect cells.text.lines()[3..6] == ["//     0  {paths}", "//     1  Fault (192)", ""]
}

test "regions of which only the earliest can leave are cheap, however they're nested and guarded" {
  expect_cheap_and_right(random_charts.wide(each(0..6), regions: 192, do_leave: true))
}
