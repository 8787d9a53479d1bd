// Random charts, and a slow interpreter for them that's written from README.md. It shares nothing
// with the generator, and must stay that way.
import random
import ./formula { Answers, Formula }

pub const events: List<Text> = ["e", "f", "g"]
pub const guards: List<Text> = ["a", "b", "c", "d"]

pub fn all_answers() -> List<Answers> { formula.all_answers(guards) }

type Rule { from: Int, event: Text, condition: Formula?, to: Int?, actions: List<Text> }

type Mode {
  parent: Int?,
  children: List<Int> = [],
  is_parallel: Bool = false,
  initial: Int = 0,  // A position in `children`.
  entry: List<Text>,
  exit: List<Text>,
  rules: List<Rule> = [],
}

// Mode n is named Sn.
pub type Model { modes: List<Mode> }

// In a loud chart everything has an action of its own, so any wrong order shows. A quiet one has
// few, so that many of its states can be merged.
type Author { rng: random.Rng, is_loud: Bool, modes: List<Mode> = [] }

fn Author.actions(edit self, name: Str) -> List<Text> {
  if @is_loud { [name] } else if @rng.below(20) == 0 { ["beep"] } else { [] }
}

fn Author.add_mode(edit self, parent: Int?, depth: Int) -> Int {
  number = @modes.size
  entry = @actions("in{number}")
  exit = @actions("out{number}")
  @modes.push(Mode { parent, entry, exit })
  is_region = parent is some(outer) and @modes[outer].is_parallel
  if depth > 0 and (number > 18 or @rng.below(6) < (if is_region { 1 } else { depth + 1 })) {
    return number
  }

  @modes[number].is_parallel = depth > 0 and @rng.below(5) < (if is_region { 1 } else { 4 })
  count = 2 + @rng.below(2)
  @modes[number].initial = @rng.below(count)
  for _ in 0..count {
    child = @add_mode(number, depth + 1)
    @modes[number].children.push(child)
  }

  number
}

// Most transitions go to a sibling, since too many long ones keep restarting the regions.
fn Author.add_rule(edit self, from: Int) {
  to = match (@rng.below(8), @modes[from].parent) {
    (0, _) => none
    (1..=5, some(parent)) => @rng.choice(@modes[parent].children)
    else => some(1 + @rng.below(@modes.size - 1))
  }

  event = events[@rng.below(events.size)]
  size = [0, 0, 0, 1, 1, 1, 2, 2, 3, 4, 5][@rng.below(11)]
  condition = if size == 0 { none } else { some(formula.random_formula(edit @rng, guards, size)) }
  actions = @actions("do{from}_{@modes[from].rules.size}")
  @modes[from].rules.push(Rule { from, event, condition, to, actions })
}

pub fn random_model(seed: Int) -> Model {
  var author = Author { rng: random.new(seed), is_loud: seed % 2 == 0 }
  _ = author.add_mode(none, 0)
  for from in 0..author.modes.size {
    fewest = if author.modes[from].children.is_empty() { 2 } else { 0 }
    for _ in 0..fewest + author.rng.below(3) { author.add_rule(from) }
  }

  Model { modes: author.modes }
}

pub fn Model.text(self, number: Int = 0) -> Text {
  mode = @modes[number]
  keyword = if number == 0 { "chart" } else if mode.is_parallel { "parallel" } else { "state" }
  var text = "{keyword} S{number} \{\n"
  for action in mode.entry { text += "entry {action}\n" }
  for action in mode.exit { text += "exit {action}\n" }
  if mode.initial > 0 and not mode.is_parallel {
    text += "initial S{mode.children[mode.initial]}\n"
  }

  for child in mode.children { text += @text(child) }
  for rule in mode.rules {
    text += "on {rule.event}"
    if rule.condition is some(condition) { text += " [{condition.text()}]" }
    if rule.to is some(to) { text += " -> S{to}" }
    for action in rule.actions { text += " / {action}" }
    text += "\n"
  }

  text + "}\n"
}

pub fn Model.parent(self, number: Int) -> Int? { @modes[number].parent }

// How many children a mode has active while it's active itself.
pub fn Model.active_children(self, number: Int) -> Int {
  mode = @modes[number]
  if mode.is_parallel { mode.children.size } else { min(mode.children.size, 1) }
}

pub data Run { active: Set<Int> = Set(), actions: List<Text> = [] }

// The names of the active states that have no children, sorted.
pub fn Model.innermost(self, active: Set<Int>) -> List<Text> {
  active.keys().filter(mode => @modes[mode].children.is_empty()).map(mode => "S{mode}").sorted()
}

fn Model.is_within(self, inner: Int, outer: Int) -> Bool {
  inner == outer or (@modes[inner].parent is some(parent) and @is_within(parent, outer))
}

fn Model.enter(self, edit run: Run, number: Int, target: Int) {
  mode = @modes[number]
  run.active.add(number)
  run.actions += mode.entry
  for position, child in mode.children {
    is_on_the_way = mode.children.any(each_child => @is_within(target, each_child))
    is_chosen = if is_on_the_way { @is_within(target, child) } else { position == mode.initial }
    if mode.is_parallel or is_chosen { @enter(edit run, child, target) }
  }
}

fn Model.exit(self, edit run: Run, number: Int) {
  for child in reverse @modes[number].children {
    if run.active.has(child) { @exit(edit run, child) }
  }

  run.actions += @modes[number].exit
  _ = run.active.swap_remove(number)
}

pub fn Model.start(self) -> Run {
  var run = Run {}
  @enter(edit run, 0, 0)
  run
}

// A state is only asked if nothing inside it has an enabled transition.
fn Model.ask(self, number: Int, active: Set<Int>, event: Str, answers: Answers) -> List<Rule> {
  var inner = List<Rule>()
  for child in @modes[number].children {
    if active.has(child) { inner += @ask(child, active, event, answers) }
  }

  if not inner.is_empty() { return inner }
  enabled = @modes[number].rules.filter(rule => {
    rule.event == event and (rule.condition?.holds(answers) else true)
  })

  copy enabled.first_items(1)
}

// The outermost state that a transition between `side` and `other` crosses, on `side`'s side.
fn Model.crossed(self, side: Int, other: Int) -> Int {
  if @is_within(other, side) { return side }

  parent = @modes[side].parent else panic("everything is within the root")
  is_enough = @is_within(other, parent) and parent != other and not @modes[parent].is_parallel
  if is_enough { side } else { @crossed(parent, other) }
}

// A transition on the chart itself exits every active state, but not the chart.
fn Model.outermost_exited(self, from: Int, to: Int, active: Set<Int>) -> Int {
  if from != 0 { return @crossed(from, to) }
  @modes[0].children.first_where(top => active.has(top)) else panic("a state is active")
}

// It then enters the states down to its target.
fn Model.outermost_entered(self, from: Int, to: Int) -> Int {
  if from != 0 { return @crossed(to, from) }
  @modes[0].children.first_where(top => @is_within(to, top)) else panic("a target is a state")
}

fn Model.exited_by(self, rule: Rule, active: Set<Int>) -> List<Int> {
  to = rule.to else return []
  active.keys().filter(mode => @is_within(mode, @outermost_exited(rule.from, to, active)))
}

pub fn Model.react(self, active: Set<Int>, event: Str, answers: Answers) -> Run {
  var taken = List<Rule>(), exited = List<Int>()
  for rule in @ask(0, active, event, answers) {
    exits = @exited_by(rule, active)
    if exits.any(mode => exited.has(mode)) { continue }
    exited += exits
    taken.push(rule)
  }

  var run = Run { active }
  for rule in reverse taken {
    if rule.to is some(to) { @exit(edit run, @outermost_exited(rule.from, to, active)) }
  }

  for rule in taken { run.actions += rule.actions }
  for rule in taken {
    if rule.to is some(to) { @enter(edit run, @outermost_entered(rule.from, to), to) }
  }

  run
}

// Every reachable set of active states, by its innermost states. The first is the start.
pub fn Model.reachable(self) -> Map<List<Text>, Set<Int>> {
  var found = Map<List<Text>, Set<Int>>(), pending: List<Set<Int>> = [@start().active]
  while pending.pop() is some(active) {
    if found.has(@innermost(active)) { continue }

    found[@innermost(active)] = active
    for event in events {
      for answers in all_answers() { pending.push(@react(active, event, answers).active) }
    }
  }

  found
}
