import ./flatten
import ./model
import ./parse
import ./random_charts
import ./rows

fn numbers_of(states: Str) -> List<Size> {
  merge(flatten.flatten(parse.parse("chart c \{ {states} }")).machine).state_of
}

// Whether A and B are merged, given their transitions.
fn are_merged(a: Str, b: Str) -> Bool {
  numbers = numbers_of(
    "state Start \{ on x -> A; on y -> B }; state A \{ {a} }; state B \{ {b} }"
      + "; state Ring \{ on e / ring }; state Knock \{ on e / knock }"
  )

  numbers[1] == numbers[2]
}

test "states are merged however their equivalent transitions are spelled" {
  expect are_merged("on e [g] -> Ring / p", "on e [g] -> Ring / p")
  expect are_merged("on e [not (g or h)] / p", "on e [not h and not g] / p")
  expect are_merged("on e [g] / p; on e / q", "on e [not g] / q; on e / p")
  expect are_merged("on e [g] / p; on e [not g] / p", "on e / p")
  expect are_merged("exit p; on e -> Ring / q", "on e -> Ring / p, q")
  expect are_merged("on e -> B / p", "on e -> A / p")
  expect are_merged("on e [g and not g] -> Ring", "")
}

test "states stay apart if a guard, an action, a destination or an event differs" {
  expect not are_merged("on e [g] / p", "on e [h] / p")
  expect not are_merged("on e [g] / p", "on e / p")
  expect not are_merged("on e [g] / p; on e [h] / q", "on e [h] / q; on e [g] / p")
  expect not are_merged("on e / p, q", "on e / q, p")
  expect not are_merged("on e / p, p", "on e / p")
  expect not are_merged("on e -> Ring", "on e -> Knock")
  expect not are_merged("on e / p", "on f / p")
}

test "states stay apart if their tags differ, however those are written" {
  expect not are_merged("tag hot", "")
  expect not are_merged("tag hot", "tag cold")
  expect not are_merged("tag hot, busy", "tag hot")
  expect are_merged("tag hot, busy", "tag busy; tag hot, busy")
  expect are_merged("tag hot; state A1 \{ tag hot }", "state B1 \{ tag hot }")
}

test "states stay apart if they only lead to different tags" {
  expect numbers_of(
    "state A \{ on e -> B }; state B \{ on e -> C }; state C \{ tag hot; on e -> D }"
      + "; state D \{ on e -> B }"
  ) == [0, 1, 2, 0]
}

test "a difference that's far away keeps states apart, and a repeated pattern is folded" {
  ring = List.filled_by(600, at => {
    "state S{at} \{ on e -> S{(at + 1) % 600} {if at % 200 == 199 { "/ p" } else { "" }} }"
  })

  expect numbers_of(ring.join("\n")) == List.filled_by(600, at => Size(at % 200))
}

// Crosses out the pairs of combinations that the model can tell apart, until no more can be.
fn alike_pairs(expected: model.Model) -> Set<(Text, Text)> {
  var runs = Map<Text, List<(List<Text>, Text)>>(), tags = Map<Text, List<Text>>()
  for names, before in expected.reachable() {
    tags[names] = expected.true_tags(before)
    for event in model.events {
      for answers in model.all_answers() {
        run = expected.react(before, event, answers)
        runs.get_or_insert(names, []).push((run.actions, expected.row(run)))
      }
    }
  }

  var alike = Set.of(runs.keys().flat_map(a => runs.keys().map(b => (a, b))))
  alike.retain(((a, b)) => tags[a] == tags[b])
  loop {
    before = copy alike
    for (a, b) in before {
      for at, (actions, next) in runs[a] {
        (other_actions, other_next) = runs[b][at]
        if actions != other_actions or not before.has((next, other_next)) {
          _ = alike.swap_remove((a, b))
        }
      }
    }

    if alike.size == before.size { return alike }
  }
}

fn expect_merged_as(expected: model.Model) {
  source = parse.parse(expected.text())
  flat = flatten.flatten(source)
  state_of = merge(flat.machine).state_of
  names = rows.of(source, flat.combinations)
  alike = alike_pairs(expected)
  for a, a_names in names {
    for b, b_names in names {
      expect (state_of[a] == state_of[b]) == alike.has((a_names, b_names))
    }
  }
}

test "combinations are merged exactly when the model can't tell them apart" (seed: u32) {
  expect_merged_as(random_charts.loud_or_quiet(seed, has_history: each(false, true)))
}

// In a quiet chart, it's often only a tag that tells two states apart.
test "with tags too, combinations are merged exactly when the model can't tell them apart" (
  seed: u32,
) {
  quiet = random_charts.quiet(seed, has_history: each(false, true))
  expect_merged_as(random_charts.with_tags(quiet, seed))
}
