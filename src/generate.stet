// The whole job, from a chart's text to the output's.
import ./code
import ./flatten
import ./merge
import ./parse
import ./state_table

pub type Product = code_and_table | table_only

// Fails with a scan.ParseError if the chart has a mistake.
pub fn generate(text: Str, product: Product) -> Text {
  source = parse.parse(text)
  flat = flatten.flatten(source)
  merged = merge.merge(flat.machine)
  rows = state_table.rows(source, flat.combinations, merged.state_of)
  if product is :table_only { return rows.join("\n") + "\n" }

  // The table is part of the code's own file, so the two can't get out of step.
  var output =
    "// Generated by flatchart. Edit the chart `{source.name()}`, and not this file.\n//\n"
  for row in rows { output += "// {row}\n" }
  output + "\n" + code.code_for(source, merged.machine)
}
