// A statechart, once it has been read and its names have been resolved.
//
// States are numbered in the order in which they're written, so the states inside any one of them
// have the numbers that follow its own. State 0 is the chart itself. Events, guards and actions are
// numbered in the order in which they first appear.

pub const root = 0

// Any state but the chart itself, which is entered once, at the start, and is never exited.
pub type Substate = Size where it != root

// The numbers of a state and of everything inside it. `first` is the state itself. What a Route
// leaves may also be several siblings, with everything inside them.
pub data Span { first: Size, end: Size } where first < end

pub fn Span.has(self, state: Int) -> Bool { @first <= state < @end }

pub fn Span.overlaps(self, other: Span) -> Bool { @first < other.end and other.first < @end }

pub type Kind =
  | simple
  | compound(initial: Substate)  // One child is active at a time.
  | parallel                     // Every child is a region, and all of them are active together.

pub data State {
  name: Text,
  line: Int,
  kind: Kind,
  span: Span,
  parent: Size?,
  children: List<Substate>,
  on_entry: List<Size>,
  on_exit: List<Size>,
}

// A transition with no guard has `:all([])`.
pub type Condition = guard(Size) | negated(Condition) | all(List<Condition>) | one(List<Condition>)

// The guards that answer true while an event is handled.
pub type Answers = Set<Size>

pub spec fn holds(condition: Condition, answers: Answers) -> Bool {
  match condition {
    :guard(guard) => answers.has(guard)
    :negated(inner) => not holds(inner, answers)
    :all(parts) => every part in parts { holds(part, answers) }
    :one(parts) => any part in parts { holds(part, answers) }
  }
}

// Where a transition goes, and the outermost states that it exits and enters on the way.
pub data Route { target: Size, leaves: Span, enters: Substate } where not leaves.has(root)

pub data Transition {
  line: Int,
  source: Span,
  event: Size,
  condition: Condition,
  route: Route?,  // With none, the transition only runs its actions.
  actions: List<Size>,
}

pub data Chart {
  states: List<State>,
  transitions: List<Transition>,
  events: List<Text>,
  guards: List<Text>,
  actions: List<Text>,
}

pub fn Chart.name(self) -> Str { @states[root].name }

// A state's full name, such as On.Heating.
pub fn path_of(states: [State], state: Size) -> Text {
  var names = List<Str>(), at = state
  while states[at].parent is some(parent) {
    names.push(states[at].name)
    at = parent
  }

  names.reversed().join(".")
}

// The child of `outer` that is `inner` or has it inside.
pub fn child_toward(states: [State], outer: Size, inner: Size) -> Substate {
  require outer < inner and states[outer].span.has(inner)

  children = states[outer].children
  children[children.partition_point(child => child <= inner) - 1]
}

pub fn route_between(states: [State], source: Size, target: Size) -> Route {
  // The chart's own transition leaves whatever is active inside it, even if the target is there.
  if source == root {
    leaves = Span { first: root + 1, end: states[root].span.end }
    return Route { target, leaves, enters: child_toward(states, root, target) }
  }

  var common = source
  while not states[common].span.has(target) {
    common = states[common].parent else panic("the root has every state")
  }

  // A region can't be left while its siblings stay, so crossing to another restarts them all.
  if common == source or common == target or states[common].kind is :parallel {
    return Route { target, leaves: states[common].span, enters: common }
  }

  Route {
    target,
    leaves: states[child_toward(states, common, source)].span,
    enters: child_toward(states, common, target),
  }
}
