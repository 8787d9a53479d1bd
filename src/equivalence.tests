import ./flatten
import ./parse

// Whether the check lets A and B become one state. Ring and Knock stay apart.
fn may_merge(a: Str, b: Str) -> Bool {
  text = "chart c \{ state Start \{ on w -> A; on x -> B; on y -> Ring; on z -> Knock }"
    + "; state A \{ {a} }; state B \{ {b} }"
    + "; state Ring \{ on e / ring }; state Knock \{ on e / knock } }"
  original = flatten.flatten(parse.parse(text)).machine
  state_of: List<Size> = [0, 1, 1, 2, 3]
  var diagrams = diagram.new<Outcome>()
  node_of = diagrams.add_all_changed(original.diagrams, outcome => outcome.renumbered(state_of))
  reactions = [0, 1, 3, 4].map(state => original.reactions[state].map(top => node_of[top]))
  tags = [0, 1, 3, 4].map(state => original.tags[state])
  is_faithful(original, Machine { ..original, diagrams, reactions, tags }, state_of, node_of)
}

test "the check accepts a right merge" {
  expect may_merge("on e [g] -> Ring / p", "on e [g] -> Ring / p")
  expect may_merge("on e [g] -> B", "")
  expect may_merge("tag hot", "tag hot")
}

test "the check refuses a merge that changes a guard, an action or a destination" {
  expect not may_merge("on e [g] / p", "on e [h] / p")
  expect not may_merge("on e [g] / p", "on e [g] / q")
  expect not may_merge("on e [g] -> Ring", "on e [g] -> Knock")
}

test "the check refuses a merge that changes a tag" {
  expect not may_merge("tag hot", "") and not may_merge("", "tag hot")
  expect not may_merge("tag hot", "tag cold")
}
