// A statechart, once it has been read and its names have been resolved.
//
// States are numbered in the order in which they're written, so the states inside any one of them
// have the numbers that follow its own. State 0 is the chart itself. Events, guards, actions and
// tags are numbered in the order in which they first appear.

part proofs/chart

pub const root = 0

// Any state but the chart itself, which is entered once, at the start, and is never exited.
pub type Substate = Size where it != root

// The numbers of a state and of everything inside it. `first` is the state itself. What a Route
// leaves may also be several siblings, with everything inside them.
pub data Span { first: Size, end: Size } where first < end

pub fn Span.has(self, state: Int) -> Bool { @first <= state < @end }

pub fn Span.overlaps(self, other: Span) -> Bool { @first < other.end and other.first < @end }

pub type Kind =
  | simple
  | compound(initial: Substate)  // One child is active at a time.
  | parallel                     // Every child is a region, and all of them are active together.

// What a state resumes: just its child, or everything inside it.
pub type History = shallow | deep

pub data State {
  name: Text,
  line: Int,
  kind: Kind,
  history: History?,
  span: Span,
  parent: Size?,
  children: List<Substate>,
  on_entry: List<Size>,
  on_exit: List<Size>,
  tags: List<Size>,  // As they're written, so one may be repeated.
}

// A transition with no guard has `:all([])`.
pub type Condition = guard(Size) | negated(Condition) | all(List<Condition>) | one(List<Condition>)

// The guards that answer true while an event is handled.
pub type Answers = Set<Size>

pub spec fn holds(condition: Condition, answers: Answers) -> Bool {
  match condition {
    :guard(guard) => answers.has(guard)
    :negated(inner) => not holds(inner, answers)
    :all(parts) => every part in parts { holds(part, answers) }
    :one(parts) => any part in parts { holds(part, answers) }
  }
}

// Where a transition goes, and the outermost states that it exits and enters on the way.
pub data Route {
  target: Size,
  leaves: Span,
  enters: Substate,
  is_afresh: Bool = false,  // The target and the states inside it forget what they remember.
} where not leaves.has(root)

pub data Transition {
  line: Int,
  source: Span,
  event: Size,
  condition: Condition,
  route: Route?,  // With none, the transition only runs its actions.
  actions: List<Size>,
}

pub type Chart {
  pub readonly states: List<State>,
  // For each state, the innermost one whose history covers it. It's empty if there's no history.
  pub readonly keepers: List<Size?>,
  pub readonly transitions: List<Transition> = [],
  pub readonly events: List<Text>,
  pub readonly guards: List<Text>,
  pub readonly actions: List<Text>,
  pub readonly tags: List<Text>,
}
  claim is_tree(@states)
  claim are_keepers(@states, @keepers)
  claim every transition in @transitions {
    transition.source.first < @states.size
      and transition.source == @states[transition.source.first].span
      and if transition.route is some(route) { is_route(@states, transition.source.first, route) }
  }

// The states' spans, parents, children and kinds all describe the same tree.
pub spec fn is_tree(states: [State]) -> Bool {
  passes_tree_check(states)
    and (every at in 0..states.size {
      states[at].span.first == at and states[at].span.end <= states.size
    })
    and (every at in 1..states.size {
      states[at].parent is some(parent)
        and is_inside(states, at, parent)
        and states[parent].children.has(at)
    })
    and (every outer in 0..states.size {
      every inner in outer + 1..states[outer].span.end {
        states[inner].span.end <= states[outer].span.end and parent_of(states, inner) >= outer
      }
    })
    and (every state in states { is_rising(state.children) })
}

pub spec fn is_rising(numbers: [Int]) -> Bool {
  every later in 0..numbers.size {
    every earlier in 0..later { numbers[earlier] < numbers[later] }
  }
}

pub spec fn is_inside(states: [State], inner: Int, outer: Int) -> Bool {
  0 <= outer < states.size and outer < inner < states[outer].span.end
}

pub spec fn is_within(states: [State], inner: Int, outer: Int) -> Bool {
  0 <= outer < states.size and outer <= inner < states[outer].span.end
}

// This is -1 for the chart itself.
pub spec fn parent_of(states: [State], state: Int) -> Int {
  if 0 <= state < states.size and states[state].parent is some(parent) { parent } else { -1 }
}

// A tag is true just when some active state has it.
pub spec fn is_tag_true(states: [State], active: [Size], tag: Int) -> Bool {
  any state in active { state < states.size and states[state].tags.has(tag) }
}

// Plain history covers a state's children, and deep history all that's inside it.
pub spec fn covers(states: [State], owner: Int, state: Int) -> Bool {
  is_inside(states, state, owner)
    and (states[owner].history is some(:deep)
      or (states[owner].history is some(:shallow) and parent_of(states, state) == owner))
}

// This is -1 for a state that no history covers.
pub spec fn keeper_of(keepers: [Size?], state: Int) -> Int {
  if 0 <= state < keepers.size and keepers[state] is some(keeper) { keeper } else { -1 }
}

spec fn is_keeper(states: [State], state: Int, keeper: Int) -> Bool {
  (keeper == -1 or covers(states, keeper, state))
    and every owner in keeper + 1..state { not covers(states, owner, state) }
}

spec fn are_keepers(states: [State], keepers: [Size?]) -> Bool {
  opaque

  every state in 0..states.size { is_keeper(states, state, keeper_of(keepers, state)) }
}

// A check in linear time, from which all of `is_tree` follows.
fn passes_tree_check(states: [State]) -> Bool {
  states.size > 0
    and states[root].parent is none
    and states[root].kind is :compound(_)
    and states[root].span.end == states.size
    and every at in 0..states.size { is_filled_by_children(states, at) }
}

// Whether a state's children follow it one after another, up to the end of its span.
fn is_filled_by_children(states: [State], at: Size) -> Bool {
  if at >= states.size { return false }

  State { kind, span, children, .. } = states[at]
  span.first == at
    and span.end <= states.size
    and (children.all(child => child < states.size and states[child].parent == at))
    and (every place in 1..children.size {
      children[place] == states[children[place - 1]].span.end
    })
    and if children.is_empty() {
      kind is :simple and span.end == at + 1
    } else {
      children[0] == at + 1
        and states[children[children.size - 1]].span.end == span.end
        and (kind is :parallel or (kind is :compound(initial) and children.has(initial)))
    }
}

// A chart with no transitions yet.
pub fn Chart.new(
  take states: List<State>,
  take events: List<Text>,
  take guards: List<Text>,
  take actions: List<Text>,
  take tags: List<Text>,
) -> Chart {
  if not passes_tree_check(states) { panic("the states don't form a tree") }

  proof checked_states_are_tree(states)
  Chart { keepers: keepers_of(states), states, events, guards, actions, tags }
}

fn keepers_of(states: [State]) -> List<Size?> {
  proved require is_tree(states)
  claim are_keepers(states, result)

  if states.all(state => state.history is none) { return [] }

  // For each state, the innermost one with deep history that it's within.
  var deep_ones = List<Size?>(), keepers = List<Size?>()
  for at, state in states {
    invariant deep_ones.size == at and keepers.size == at
    invariant every done in 0..at { is_deep_one(states, done, keeper_of(deep_ones, done)) }
    invariant every done in 0..at { is_keeper(states, done, keeper_of(keepers, done)) }

    var deep: Size? = none, keeper: Size? = none
    if state.parent is some(parent) {
      deep = deep_ones[parent]
      keeper = if states[parent].history is none { deep } else { parent }
    }

    deep_ones.push(if state.history is :deep { at } else { deep })
    keepers.push(keeper)
  }

  keepers
}

pub fn Chart.add_transition(
  edit self,
  line: Int,
  source: Size,
  event: Size,
  take condition: Condition,
  target: Substate?,
  is_afresh: Bool,
  take actions: List<Size>,
) {
  claim @states == old @states and @transitions.size == old @transitions.size + 1
  claim @transitions.last() is some(added)
    and added.source.first == source
    and added.route?.target == target
    and if added.route is some(way) { way.is_afresh == is_afresh }

  route = target.map(state => Route { ..route_between(@states, source, state), is_afresh })
  @transitions.push(Transition {
    line,
    source: @states[source].span,
    event,
    condition,
    route,
    actions,
  })
}

pub fn Chart.name(self) -> Str { @states[root].name }

// A state's full name, such as On.Heating, or the part of it that's below an outer state.
pub fn path_of(states: [State], state: Size, below: Size = root) -> Text {
  var names = List<Str>(), at = state
  while at != below and states[at].parent is some(parent) {
    names.push(states[at].name)
    at = parent
  }

  names.reverse()
  names.join(".")
}

// The child of `outer` that is `inner` or has it inside.
pub fn child_toward(states: [State], outer: Size, inner: Size) -> Substate {
  proved require is_tree(states)
  require outer < inner and states[outer].span.has(inner)
  claim parent_of(states, result) == outer and is_within(states, inner, result)

  children = states[outer].children
  prove is_filled_by_children(states, outer) and is_rising(children)
  place = children.partition_point(child => child <= inner) - 1
  children[place]
}

// Whether a state around a transition's source or target stays active while it's taken. The chart
// always does. Another has to have both inside it, and if it's parallel, in one of its regions.
pub spec fn stays_active(states: [State], source: Int, target: Int, state: Int) -> Bool {
  state == root
    or (is_inside(states, source, state)
      and is_inside(states, target, state)
      and (states[state].kind is not :parallel or any region in states[state].children {
        is_within(states, source, region) and is_within(states, target, region)
      }))
}

// On each side, a route crosses the outermost state that doesn't stay active. The chart's own
// transition leaves all that's inside it.
pub spec fn is_route(states: [State], source: Int, route: Route) -> Bool {
  (left, entered) = (route.leaves.first, route.enters)
  is_within(states, route.target, entered)
    and not stays_active(states, source, route.target, entered)
    and stays_active(states, source, route.target, parent_of(states, entered))
    and if source == root {
      left == root + 1 and route.leaves.end == states.size
    } else {
      is_within(states, source, left)
        and route.leaves == states[left].span
        and not stays_active(states, source, route.target, left)
        and parent_of(states, left) == parent_of(states, entered)
    }
}

fn route_between(states: [State], source: Size, target: Substate) -> Route {
  proved require is_tree(states)
  require source < states.size and target < states.size
  claim result.target == target and is_route(states, source, result)

  // The chart's own transition leaves whatever is active inside it, even if the target is there.
  if source == root {
    leaves = Span { first: root + 1, end: states[root].span.end }
    return Route { target, leaves, enters: child_toward(states, root, target) }
  }

  var common = source
  proof children_are_inside(states, source)
  while not states[common].span.has(target) {
    invariant is_within(states, source, common)
    invariant every child in states[common].children {
      not (is_within(states, source, child) and is_within(states, target, child))
    }

    common = states[common].parent else panic("the root has every state")
  }

  // A region can't be left while its siblings stay, so crossing to another restarts them all.
  if common == source or common == target or states[common].kind is :parallel {
    return Route { target, leaves: states[common].span, enters: common }
  }

  Route {
    target,
    leaves: states[child_toward(states, common, source)].span,
    enters: child_toward(states, common, target),
  }
}
