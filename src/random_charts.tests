// Makes random charts for the interpreter in model.tests. Like it, they share nothing with the
// generator.
import random
import ./formula
import ./model { Mode, Model, Rule }

// Every entry, exit and transition has an action of its own, so any wrong order shows. State N runs
// inN and outN, and its transitions run doN_0, doN_1 and so on.
pub fn loud(seed: Int, has_history: Bool) -> Model { drawn(seed, is_loud: true, has_history) }

// Hardly anything has an action, so many of the states can be merged.
pub fn quiet(seed: Int, has_history: Bool) -> Model { drawn(seed, is_loud: false, has_history) }

// Half of the seeds give each kind.
pub fn loud_or_quiet(seed: Int, has_history: Bool) -> Model {
  drawn(seed, is_loud: seed % 2 == 0, has_history)
}

fn drawn(seed: Int, is_loud: Bool, has_history: Bool) -> Model {
  var author = Author { rng: random.new(seed), is_loud, has_history }
  _ = author.add_mode(none, 0)
  for from in 0..author.modes.size {
    // The innermost modes always have some transitions, so that a chart seldom gets stuck.
    fewest = if author.modes[from].children.is_empty() { 2 } else { 0 }
    for _ in 0..between(edit author.rng, fewest, fewest + 2) { author.add_rule(from) }
  }

  Model { modes: author.modes }
}

fn chance(edit rng: random.Rng, times: Int, out_of: Int) -> Bool { rng.below(out_of) < times }

fn between(edit rng: random.Rng, least: Int, most: Int) -> Int {
  least + rng.below(most - least + 1)
}

type Author { rng: random.Rng, is_loud: Bool, has_history: Bool, modes: List<Mode> = [] }

fn Author.actions(edit self, name: Str) -> List<Text> {
  if @is_loud { [name] } else if chance(edit @rng, 1, out_of: 20) { ["beep"] } else { [] }
}

// No later mode has children. History multiplies the combinations, so a chart that has it gets
// fewer states.
const last_parent = 18
const last_parent_with_history = 13

// Deeper modes are likelier to have no children. A region nearly always has some, so that it can
// change, and so does any mode that could remember one.
fn Author.is_childless(edit self, number: Int, depth: Int, is_region: Bool) -> Bool {
  if number > (if @has_history { last_parent_with_history } else { last_parent }) { return true }
  chance(edit @rng, if is_region or @has_history { 1 } else { depth + 1 }, out_of: 6)
}

// Regions multiply the combinations too, so there are fewer inside regions or beside history.
fn Author.is_parallel(edit self, is_region: Bool) -> Bool {
  chance(edit @rng, if is_region { 1 } else if @has_history { 2 } else { 4 }, out_of: 5)
}

// Two in three parents get history. A parallel one's has to be deep.
fn Author.history(edit self, is_parallel: Bool) -> model.Recall {
  if not @has_history or chance(edit @rng, 1, out_of: 3) { return :nothing }
  if is_parallel or chance(edit @rng, 1, out_of: 2) { :everything } else { :child }
}

fn Author.add_mode(edit self, parent: Int?, depth: Int) -> Int {
  number = @modes.size
  entry = @actions("in{number}")
  exit = @actions("out{number}")
  @modes.push(Mode { parent, entry, exit })

  // The chart itself always has children, and is never parallel or has history.
  if parent is some(outer) {
    is_region = @modes[outer].is_parallel
    if @is_childless(number, depth, is_region) { return number }

    is_parallel = @is_parallel(is_region)
    @modes[number].is_parallel = is_parallel
    @modes[number].history = @history(is_parallel)
  }

  child_count = between(edit @rng, 2, 3)
  @modes[number].initial = @rng.below(child_count)
  for _ in 0..child_count {
    child = @add_mode(number, depth + 1)
    @modes[number].children.push(child)
  }

  number
}

// One transition in eight has no target. Five go to a sibling, since too many long ones keep
// restarting the regions. The others may go to any state.
fn Author.target(edit self, from: Int) -> Int? {
  match (@rng.below(8), @modes[from].parent) {
    (0, _) => none
    (1..=5, some(parent)) => @rng.choice(@modes[parent].children)
    else => some(between(edit @rng, 1, @modes.size - 1))
  }
}

// How many guards a transition's condition names. The sizes that are repeated are likelier.
const condition_sizes: List<Int> = [0, 0, 0, 1, 1, 1, 2, 2, 3, 4, 5]

fn Author.add_rule(edit self, from: Int) {
  to = @target(from)
  event = model.events[@rng.below(model.events.size)]
  size = condition_sizes[@rng.below(condition_sizes.size)]
  condition = if size == 0 {
    none
  } else {
    some(formula.random_formula(edit @rng, model.guards, size))
  }

  actions = @actions("do{from}_{@modes[from].rules.size}")
  is_afresh = @has_history and to is not none and chance(edit @rng, 1, out_of: 4)
  @modes[from].rules.push(Rule { from, event, condition, to, is_afresh, actions })
}

// The same chart with a few tags. A mode may get several, or the same one twice.
pub fn with_tags(original: Model, seed: Int) -> Model {
  var rng = random.new(seed), modes = original.modes
  for _ in 0..between(edit rng, 1, 6) {
    number = rng.below(modes.size)
    modes[number].tags.push(model.tags[rng.below(model.tags.size)])
  }

  Model { modes }
}

// The same chart, but about half of its transitions have no target, and many of those look alike.
pub fn with_twins(original: Model, seed: Int) -> Model {
  var rng = random.new(seed), modes = original.modes
  choices: List<List<Text>> = [[], ["beep"], ["beep", "beep"], ["ring"]]
  for edit mode in modes {
    for edit rule in mode.rules {
      if chance(edit rng, 1, out_of: 2) { continue }
      rule = Rule { ..rule, to: none, is_afresh: false, actions: choices[rng.below(choices.size)] }
    }
  }

  Model { modes }
}

// A parallel state with many regions, each one to three states deep, and any of whose states may
// guard `e`. Such a transition may do nothing. The others either all run the same actions, or all
// leave the parallel state with actions of their own.
pub fn wide(seed: Int, regions: Int, do_leave: Bool) -> Model {
  var author = Author { rng: random.new(seed), is_loud: false, has_history: false }
  top = author.add_plain_mode(none)
  (on, off) = (author.add_plain_mode(top), author.add_plain_mode(top))
  author.modes[on].is_parallel = true

  // For every other seed, the parallel state has a transition that its regions can hold back.
  if seed % 2 == 0 { author.add_own_rule(on, off, ["stop"]) }

  shared: List<Text> = if chance(edit author.rng, 1, out_of: 2) {
    ["count"]
  } else {
    ["count", "beep"]
  }

  for _ in 0..regions {
    var from = on
    depth = between(edit author.rng, 1, 3)
    for _ in 0..depth {
      from = author.add_plain_mode(from)
      rule_count = between(edit author.rng, 0, 2)
      for _ in 0..rule_count {
        if chance(edit author.rng, 1, out_of: 3) {
          author.add_own_rule(from, none, [])
        } else if do_leave {
          author.add_own_rule(from, off, ["log{from}"])
        } else {
          author.add_own_rule(from, none, shared)
        }
      }
    }
  }

  Model { modes: author.modes }
}

fn Author.add_plain_mode(edit self, parent: Int?) -> Int {
  number = @modes.size
  @modes.push(Mode { parent, entry: [], exit: [] })
  if parent is some(outer) { @modes[outer].children.push(number) }
  number
}

// A transition on `e`, with up to two guards that no other has.
fn Author.add_own_rule(edit self, from: Int, to: Int?, actions: [Text]) {
  name = "{from}_{@modes[from].rules.size}"
  size = between(edit @rng, 1, 2)
  condition = formula.random_formula(edit @rng, ["a{name}", "b{name}"], size)
  @modes[from].rules.push(Rule { from, event: "e", condition, to, is_afresh: false, actions })
}
