// Finds the state that a transition's target names. Only siblings need different names, since
// regions often each have an On and an Off.
import ./chart { State }

// Such as `Idle`, `Fan.Off`, or `.Off` for a path from the top of the chart.
pub data Target { is_from_top: Bool, names: List<Text> }

fn Target.text(self) -> Text {
  (if @is_from_top { "." } else { "" }) + @names.join(".")
}

pub data BadTarget { message: Text }

pub type Directory { children: Map<(Size, Text), Size>, by_name: Map<Text, List<Size>> }

pub fn Directory.new() -> Directory { Directory { children: Map(), by_name: Map() } }

pub fn Directory.add(edit self, parent: Size, name: Str, state: Size) {
  @children[(parent, name)] = state
  @by_name.get_or_insert(name, []).push(state)
}

pub fn Directory.child(self, parent: Size, name: Str) -> Size? { @children.get((parent, name)) }

fn Directory.descend(self, from: Size, names: [Text]) -> Size? {
  var at = from
  for name in names { at = try @child(at, name) }
  at
}

// A path that starts beside the source wins. Otherwise it may start anywhere, but must fit once.
pub fn Directory.find(self, states: [State], source: Size, target: Target) -> Size {
  beside = if target.is_from_top { chart.root } else { states[source].parent else chart.root }
  if @descend(beside, target.names) is some(state) { return state }

  var matches = List<Size>()
  if not target.is_from_top and @by_name.get(target.names[0]) is some(starts) {
    matches = starts.filter_map(start => @descend(start, target.names[1..]))
  }

  match matches {
    [] => fail BadTarget { message: "there's no state `{target.text()}`" }
    [state] => state
    else => {
      paths = matches.map(state => "`.{chart.path_of(states, state)}`").join(" or ")
      fail BadTarget { message: "`{target.text()}` could be {paths}" }
    }
  }
}
