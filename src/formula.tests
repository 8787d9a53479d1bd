// Random conditions, which know their own text and meaning. Like the model, they share nothing with
// the generator.
import random

// The guards that answer true.
pub type Answers = List<Text>

pub fn all_answers(guards: [Text]) -> List<Answers> {
  var all: List<Answers> = [[]]
  for guard in guards { all += all.map(answers => answers + [guard]) }
  all
}

pub type Formula =
  | guard(Text)
  | opposite(Formula)
  | both(Formula, Formula)
  | either(Formula, Formula)

// It names a guard `size` times, and not always a different one.
pub fn random_formula(edit rng: random.Rng, guards: [Text], size: Int) -> Formula {
  if rng.below(4) == 0 { return :opposite(random_formula(edit rng, guards, size)) }
  if size == 1 { return :guard(guards[rng.below(guards.size)]) }

  left_size = 1 + rng.below(size - 1)
  left = random_formula(edit rng, guards, left_size)
  right = random_formula(edit rng, guards, size - left_size)
  if rng.below(2) == 0 { :both(left, right) } else { :either(left, right) }
}

pub fn Formula.holds(self, answers: Answers) -> Bool {
  match self {
    :guard(name) => answers.has(name)
    :opposite(inner) => not inner.holds(answers)
    :both(left, right) => left.holds(answers) and right.holds(answers)
    :either(left, right) => left.holds(answers) or right.holds(answers)
  }
}

// Has only the parentheses that it needs, given how tightly the operator around it binds.
pub fn Formula.text(self, around: Int = 0) -> Text {
  (binding, text) = match self {
    :guard(name) => (3, name)
    :opposite(inner) => (2, "not {inner.text(2)}")
    :both(left, right) => (1, "{left.text(1)} and {right.text(1)}")
    :either(left, right) => (0, "{left.text()} or {right.text()}")
  }

  if binding < around { "({text})" } else { text }
}
