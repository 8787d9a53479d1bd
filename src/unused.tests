import ./parse

test "what can never happen is reported, and nothing else" {
  source = parse.parse(`
    chart c {
      state A {
        on e / hidden_by_both_children
        on f / only_hidden_sometimes
        state A1 { on e -> A2; on f [g] }
        state A2 { on e [g]; on e [not g]; on f }
        on h [g and not g] -> B
      }
      state B {
        state B1 { on e -> A }
      }
    }
    `)

  expect warnings(source, flatten.flatten(source)) == [
    Warning { line: 3, message: "this transition on `e` is never taken" },
    Warning { line: 7, message: "this transition on `h` is never taken" },
    Warning { line: 9, message: "`B` is never entered" },
  ]
}
