// Makes the generator's rows look like the model's, which have no numbers or lines.
import ./chart { Chart }
import ./state_table
import ./step { Combination }

pub fn without_lines(row: Str) -> Text {
  row.split_text(" (").map(part => part.cut(')').1 else part).join("")
}

pub fn of(source: Chart, combinations: [Combination]) -> List<Text> {
  table = state_table.rows(source, combinations, List.filled(combinations.size, 0))
  table[1..].map(row => without_lines(row.trim_prefix("    0  ")))
}
