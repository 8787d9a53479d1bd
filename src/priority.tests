import ./parse

// Each transition has a guard that names it. Those with no target have actions of their own, so
// that each is its own stand-in.
const regions = `
  chart c {
    on e [top] / top
    parallel P {
      on e [p] -> Q
      state A {
        state A1 { on e [a1] -> A2; on e [a1_stays] / a1_stays; on e [a1_leaves] -> Q }
        on e [a] / a
        state A2
      }
      state B {
        on e [b] / b
        state B1 { on e [b1] -> B1; on e [b1_stays] / b1_stays; on e [b1_leaves] -> Q }
      }
    }
    state Q
  }
  `

fn stand_ins_for(enabled: Str) -> Text {
  source = parse.parse(regions)
  candidates = List.filled_by(source.transitions.size, number => Size(number))
  decision = decide(source.transitions, candidates).decision
  stand_ins =
    diagram.follow(decision.nodes, decision.top, guard => enabled.words().has(source.guards[guard]))
  stand_ins.map(number => source.guards[number]).join(" ")
}

test "an inner state outranks every state around it" {
  expect stand_ins_for("") == ""
  expect stand_ins_for("top") == "top"
  expect stand_ins_for("top p") == "p"
  expect stand_ins_for("top p a a1") == "a1"
  expect stand_ins_for("top p b1_stays") == "b1_stays"
}

test "a state takes the first of its enabled transitions" {
  expect stand_ins_for("a1 a1_stays a1_leaves") == "a1"
  expect stand_ins_for("a1_stays a1_leaves") == "a1_stays"
}

test "each region reacts for itself" {
  expect stand_ins_for("a1 b1") == "a1 b1"
  expect stand_ins_for("a1 b") == "a1 b"
  expect stand_ins_for("a b1") == "a b1"
}

test "the earlier region wins a clash, and a transition with no target never clashes" {
  expect stand_ins_for("a1 b1_leaves") == "a1"
  expect stand_ins_for("a1_leaves b1") == "a1_leaves"
  expect stand_ins_for("a1_leaves b1_leaves") == "a1_leaves"
  expect stand_ins_for("a1_stays b1_leaves") == "a1_stays b1_leaves"
  expect stand_ins_for("a1_leaves b1_stays") == "a1_leaves b1_stays"
}

test "a transition that loses a clash still outranks its parent's" {
  expect stand_ins_for("a1 b b1_leaves") == "a1"
}

test "the transitions that are ever taken are the real ones, and not their stand-ins" {
  source = parse.parse(`
    chart c {
      parallel P {
        state A { on e / beep; on e / hidden }
        state B { on e [g] / beep }
        state C { on e }
      }
    }
    `)

  expect decide(source.transitions, [0, 1, 2, 3]).ever_taken == [0, 2, 3]
}
