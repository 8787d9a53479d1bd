// Makes a chart's merged machine, and joins the claims of each stage into one about the statements.
import ./chart { Answers, Chart }
import ./diagram { result_at }
import ./equivalence
import ./flatten { Flattened }
import ./layout { Statement }
import ./merge { Merged }
import ./running
import ./step

pub data Compiled { flat: Flattened, merged: Merged }

// The table has a row for each of `flat.combinations`, under the number in `merged.state_of`.
pub fn compile(source: Chart) -> Compiled {
  spec rows = result.flat.combinations
  spec numbers = result.merged.state_of

  // The code starts in a legal row, whose number is 0.
  claim rows.size == numbers.size > 0 and numbers[0] == 0
  claim step.is_start(source, result.merged.machine.start_actions, rows[0])

  // No row is repeated, and each one's number is a state that layout.cases_for covers.
  claim rows.all_distinct(combination => combination)
  claim every number in numbers { number < result.merged.machine.reactions.size }

  // From a legal row, whatever layout.cases_for writes for its number follows the chart.
  claim every row, combination in rows {
    every event in 0..source.events.size {
      every statements: List<Statement> {
        if step.is_valid(source, combination)
            and layout.is_laid_out(result.merged.machine, numbers[row], event, statements) {
          every answers: Answers {
            follows_chart(source, rows, numbers, row, event, statements, answers)
          }
        }
      }
    }
  }

  // A tag's function has a case for a row's number just when a state that's active there has the
  // tag.
  claim every tag, cases in result.merged.machine.states_by_tag(source.tags.size) {
    every row, combination in rows {
      cases.has(numbers[row]) == chart.is_tag_true(source.states, combination.active, tag)
    }
  }

  flat = flatten.flatten(source)
  merged = merge.merge(flat.machine)

  Compiled { flat, merged }
}

// The statements run just the actions that the chart asks for, and leave the state at the number of
// the row that it goes to, which is legal too.
spec fn follows_chart(
  source: Chart,
  rows: [step.Combination],
  numbers: [Size],
  row: Int,
  event: Int,
  statements: [Statement],
  answers: Answers,
) -> Bool {
  0 <= row < rows.size == numbers.size and any next in 0..rows.size {
    step.is_valid(source, rows[next]) and any actions: List<Size> {
      flatten.is_reaction(source, rows[row], event, answers, actions, rows[next])
        and running.does(statements, numbers[row], answers, actions, numbers[next])
    }
  }
}
