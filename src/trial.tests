// A random chart's generated code, loaded on a device and ready to be sent events.
import random
import ./device { Call, Device }
import ./generate
import ./model { Input }
import ./rows

pub data Trial {
  code: Text,
  running: Device,
  numbers: Map<Text, Int>,  // Each combination's number, by its row in the table.
  events: List<Text>,       // The code only has functions for the events and tags that are used.
  tags: List<Text>,
}

// Takes the text of a model.Model.
pub fn of(chart_text: Str) -> Trial {
  code = generate.generate(chart_text, :code_and_table).text
  Trial {
    code,
    running: device.load(code, "S0"),
    numbers: read_table(code, chart_text),
    events: model.events.filter(event => chart_text.contains("on {event}")),
    tags: model.tags.filter(tag => chart_text.contains("tag {tag}")),
  }
}

const separators = ascii_set(". ")

// Reads the table at the top of the code, and checks the lines that it gives.
fn read_table(output: Str, chart_text: Str) -> Map<Text, Int> {
  chart_lines = chart_text.lines()
  var numbers = Map<Text, Int>()
  for row in output.lines()[3..] {
    if row.is_empty() { break }

    (number, some(rest)) = row.trim_prefix("//").trim().cut(' ') else panic("a bad row")
    for member in rest.trim_suffix(")").split(')') {
      (path, some(line)) = member.cut_text(" (") else panic("no line")
      name = path.split_in(separators).last() else panic("no name")
      heading = chart_lines[(line.to_int() else panic("a bad line")) - 1]
      expect heading == "state {name} \{"
        or (heading == "parallel {name} \{" and path.contains("remembers"))
    }

    names = rows.without_lines(rest.trim())
    expect not numbers.has(names)
    numbers[names] = number.to_int() else panic("a bad number")
  }

  numbers
}

// Every event, with all answers of the guards.
pub fn Trial.all_inputs(self) -> List<Input> {
  @events.flat_map(event => model.all_answers().map(answers => Input { event, answers }))
}

pub fn Trial.random_inputs(self, seed: Int, count: Int) -> List<Input> {
  var rng = random.new(seed)
  all = @all_inputs()
  List.filled_by(count, _ => all[rng.below(all.size)])
}

pub fn Trial.start(self) -> Call { @running.call("start", -1, []) }

pub fn Trial.send(self, state: Int, input: Input) -> Call {
  @running.call("on_{input.event}", state, input.answers)
}

// What the code does at the start, and then for each input in turn.
pub fn Trial.calls(self, inputs: [Input]) -> List<Call> {
  var calls: List<Call> = [@start()]
  for at, input in inputs { calls.push(@send(calls[at].state, input)) }
  calls
}

pub fn Trial.true_tags(self, state: Int) -> List<Text> {
  @tags.filter(tag => @running.is_true(tag, state))
}
