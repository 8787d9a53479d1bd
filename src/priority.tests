import ./parse

// Each transition has a guard that names it. Those with no target have actions of their own, so
// that each is its own stand-in.
const regions = `
  chart c {
    on e [top] / top
    parallel P {
      on e [p] -> Q
      state A {
        state A1 { on e [a1] -> A2; on e [a1_stays] / a1_stays; on e [a1_leaves] -> Q }
        on e [a] / a
        state A2
      }
      state B {
        on e [b] / b
        state B1 { on e [b1] -> B1; on e [b1_stays] / b1_stays; on e [b1_leaves] -> Q }
      }
    }
    state Q
  }
  `

fn taken_of(enabled: Str) -> Text {
  source = parse.parse(regions)
  candidates = List.filled_by(source.transitions.size, number => Size(number))
  var is_taken = List.filled(candidates.size, false)
  decision = decide(source.transitions, candidates, edit is_taken)
  var at = decision.top
  loop {
    match decision.nodes[at] {
      :leaf(taken) => return taken.map(number => source.guards[number]).join(" ")
      :test(test) => at = if enabled.words().has(source.guards[test.guard]) {
        test.yes
      } else {
        test.no
      }
    }
  }
}

test "an inner state outranks every state around it" {
  expect taken_of("") == ""
  expect taken_of("top") == "top"
  expect taken_of("top p") == "p"
  expect taken_of("top p a a1") == "a1"
  expect taken_of("top p b1_stays") == "b1_stays"
}

test "a state takes the first of its enabled transitions" {
  expect taken_of("a1 a1_stays a1_leaves") == "a1"
  expect taken_of("a1_stays a1_leaves") == "a1_stays"
}

test "each region reacts for itself" {
  expect taken_of("a1 b1") == "a1 b1"
  expect taken_of("a1 b") == "a1 b"
  expect taken_of("a b1") == "a b1"
}

test "the earlier region wins a clash, and a transition with no target never clashes" {
  expect taken_of("a1 b1_leaves") == "a1"
  expect taken_of("a1_leaves b1") == "a1_leaves"
  expect taken_of("a1_leaves b1_leaves") == "a1_leaves"
  expect taken_of("a1_stays b1_leaves") == "a1_stays b1_leaves"
  expect taken_of("a1_leaves b1_stays") == "a1_leaves b1_stays"
}

test "a transition that loses a clash still outranks its parent's" {
  expect taken_of("a1 b b1_leaves") == "a1"
}
