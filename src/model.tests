// A slow interpreter of charts that's written from README.md. It shares nothing with the generator,
// and must stay that way. The charts that it runs come from random_charts.tests.
import ./formula { Answers, Formula }

pub const events: List<Text> = ["e", "f", "g"]
pub const guards: List<Text> = ["a", "b", "c", "d"]

// A guard, an event and a state have these names too.
pub const tags: List<Text> = ["a", "e", "S1"]

pub fn all_answers() -> List<Answers> { formula.all_answers(guards) }

// A transition.
pub data Rule {
  from: Int,
  event: Text,
  condition: Formula?,
  to: Int?,
  is_afresh: Bool,
  actions: List<Text>,
}

pub type Recall = nothing | child | everything

// A state, or the chart itself.
pub data Mode {
  parent: Int?,
  children: List<Int> = [],
  is_parallel: Bool = false,
  initial: Int = 0,  // A position in `children`.
  history: Recall = :nothing,
  entry: List<Text>,
  exit: List<Text>,
  rules: List<Rule> = [],
  tags: List<Text> = [],
}

// Mode n is named Sn, and mode 0 is the chart itself.
pub data Model { modes: List<Mode> }

pub fn Model.parent(self, number: Int) -> Int? { @modes[number].parent }

// How many children a mode has active while it's active itself.
pub fn Model.active_children(self, number: Int) -> Int {
  mode = @modes[number]
  if mode.is_parallel { mode.children.size } else { min(mode.children.size, 1) }
}

pub data Run {
  active: Set<Int> = Set(),
  last_exit: Map<Int, Set<Int>> = Map(),  // All that was active when a mode was last exited.
  actions: List<Text> = [],
}

// A tag is true just when some active mode has it.
pub fn Model.true_tags(self, run: Run) -> List<Text> {
  tags.filter(tag => run.active.any(mode => @modes[mode].tags.has(tag)))
}

fn Model.path(self, number: Int, below: Int) -> Text {
  parent = @modes[number].parent else panic("it's below something")
  if parent == below { "S{number}" } else { "{@path(parent, below)}.S{number}" }
}

// The paths of the active states inside `outer` that have no children, in the chart's order.
pub fn Model.innermost(self, active: Set<Int>, outer: Int = 0) -> Text {
  inner = active.keys().filter(mode => @modes[mode].children.is_empty() and @is_within(mode, outer))
  inner.sorted().map(mode => @path(mode, outer)).join(", ")
}

// What a mode's history would resume, if `then` was active at its last exit.
fn Model.recalled(self, number: Int, then: Set<Int>) -> Text {
  match @modes[number].history {
    :nothing => ""
    :child =>
      @modes[number].children.filter(child => then.has(child)).map(child => "S{child}").join("")
    :everything => @innermost(then, number)
  }
}

// A run's row in the table, without the lines.
pub fn Model.row(self, run: Run) -> Text {
  var row = @innermost(run.active)
  for number in run.last_exit.keys().sorted() {
    if run.active.has(number) or @modes[number].history is :nothing { continue }

    var first_entry = Run {}
    @enter(edit first_entry, number, number)
    recalled = @recalled(number, run.last_exit[number])
    if recalled != @recalled(number, first_entry.active) {
      row += "; {@path(number, 0)} remembers {recalled}"
    }
  }

  row
}

fn Model.is_within(self, inner: Int, outer: Int) -> Bool {
  inner == outer or (@modes[inner].parent is some(parent) and @is_within(parent, outer))
}

fn Model.enter(self, edit run: Run, number: Int, target: Int) {
  mode = @modes[number]
  run.active.add(number)
  run.actions += mode.entry
  is_on_the_way = mode.children.any(child => @is_within(target, child))
  if not is_on_the_way and copy run.last_exit.get(number) is some(then) {
    for child in mode.children.filter(child => then.has(child)) {
      if mode.history is :child {
        @enter(edit run, child, target)
      } else {
        @restore(edit run, child, then)
      }
    }

    return
  }

  for position, child in mode.children {
    is_chosen = if is_on_the_way { @is_within(target, child) } else { position == mode.initial }
    if mode.is_parallel or is_chosen { @enter(edit run, child, target) }
  }
}

fn Model.restore(self, edit run: Run, number: Int, then: Set<Int>) {
  run.active.add(number)
  run.actions += @modes[number].entry
  for child in @modes[number].children {
    if then.has(child) { @restore(edit run, child, then) }
  }
}

fn Model.exit(self, edit run: Run, number: Int) {
  if @modes[number].history is not :nothing { run.last_exit[number] = run.active }
  for child in reverse @modes[number].children {
    if run.active.has(child) { @exit(edit run, child) }
  }

  run.actions += @modes[number].exit
  _ = run.active.swap_remove(number)
}

pub fn Model.start(self) -> Run {
  var run = Run {}
  @enter(edit run, 0, 0)
  run
}

// A state is only asked if nothing inside it has an enabled transition.
fn Model.ask(self, number: Int, active: Set<Int>, event: Str, answers: Answers) -> List<Rule> {
  var inner = List<Rule>()
  for child in @modes[number].children {
    if active.has(child) { inner += @ask(child, active, event, answers) }
  }

  if not inner.is_empty() { return inner }
  enabled = @modes[number].rules.filter(rule => {
    rule.event == event and (rule.condition?.holds(answers) else true)
  })

  copy enabled.first_items(1)
}

// The outermost state that a transition between `side` and `other` crosses, on `side`'s side.
fn Model.crossed(self, side: Int, other: Int) -> Int {
  if @is_within(other, side) { return side }

  parent = @modes[side].parent else panic("everything is within the root")
  is_enough = @is_within(other, parent) and parent != other and not @modes[parent].is_parallel
  if is_enough { side } else { @crossed(parent, other) }
}

// A transition on the chart itself exits every active state, but not the chart.
fn Model.outermost_exited(self, from: Int, to: Int, active: Set<Int>) -> Int {
  if from != 0 { return @crossed(from, to) }
  @modes[0].children.first_where(top => active.has(top)) else panic("a state is active")
}

// It then enters the states down to its target.
fn Model.outermost_entered(self, from: Int, to: Int) -> Int {
  if from != 0 { return @crossed(to, from) }
  @modes[0].children.first_where(top => @is_within(to, top)) else panic("a target is a state")
}

fn Model.exited_by(self, rule: Rule, active: Set<Int>) -> List<Int> {
  to = rule.to else return []
  active.keys().filter(mode => @is_within(mode, @outermost_exited(rule.from, to, active)))
}

pub fn Model.react(self, before: Run, event: Str, answers: Answers) -> Run {
  active = before.active
  var taken = List<Rule>(), exited = List<Int>()
  for rule in @ask(0, active, event, answers) {
    exits = @exited_by(rule, active)
    if exits.any(mode => exited.has(mode)) { continue }
    exited += exits
    taken.push(rule)
  }

  var run = Run { ..before, actions: [] }
  for rule in reverse taken {
    if rule.to is some(to) { @exit(edit run, @outermost_exited(rule.from, to, active)) }
  }

  for rule in taken {
    run.actions += rule.actions
    if rule.is_afresh and rule.to is some(to) {
      run.last_exit.retain((mode, _) => not @is_within(mode, to))
    }
  }

  for rule in taken {
    if rule.to is some(to) { @enter(edit run, @outermost_entered(rule.from, to), to) }
  }

  run
}

pub data Input { event: Text, answers: Answers }

// The run at the start, and then after each input in turn.
pub fn Model.runs(self, inputs: [Input]) -> List<Run> {
  var runs: List<Run> = [@start()]
  for at, input in inputs { runs.push(@react(runs[at], input.event, input.answers)) }
  runs
}

// Every reachable combination, by its row. The first is the start.
pub fn Model.reachable(self) -> Map<Text, Run> {
  var found = Map<Text, Run>(), pending: List<Run> = [@start()]
  while pending.pop() is some(run) {
    row = @row(run)
    if found.has(row) { continue }

    found[row] = run
    for event in events {
      for answers in all_answers() { pending.push(@react(run, event, answers)) }
    }
  }

  found
}

// The chart as a user would write it, for the generator to read.
pub fn Model.text(self, number: Int = 0) -> Text {
  mode = @modes[number]
  keyword = if number == 0 { "chart" } else if mode.is_parallel { "parallel" } else { "state" }
  var text = "{keyword} S{number} \{\n"
  for action in mode.entry { text += "entry {action}\n" }
  for action in mode.exit { text += "exit {action}\n" }
  if mode.initial > 0 and not mode.is_parallel {
    text += "initial S{mode.children[mode.initial]}\n"
  }

  text += match mode.history {
    :nothing => ""
    :child => "history\n"
    :everything => "history deep\n"
  }

  for child in mode.children { text += @text(child) }
  for tag in mode.tags { text += "tag {tag}\n" }
  for rule in mode.rules {
    text += "on {rule.event}"
    if rule.condition is some(condition) { text += " [{condition.text()}]" }
    if rule.to is some(to) { text += " -> S{to}" }
    if rule.is_afresh { text += " afresh" }
    if not rule.actions.is_empty() { text += " / {rule.actions.join(", ")}" }
    text += "\n"
  }

  text + "}\n"
}
