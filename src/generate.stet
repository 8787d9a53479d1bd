// The whole job, from a chart's text to the output's.
import ./code
import ./compile { Compiled }
import ./parse
import ./state_table
import ./unused { Warning }

pub type Product = code_and_table | table_only
pub data Output { text: Text, warnings: List<Warning> }

// Fails with a scan.ParseError if the chart has a mistake.
pub fn generate(chart_text: Str, product: Product) -> Output {
  source = parse.parse(chart_text)
  Compiled { flat, merged } = compile.compile(source)
  rows = state_table.rows(source, flat.combinations, merged.state_of)
  text = match product {
    :table_only => rows.join("\n") + "\n"
    :code_and_table => heading(source.name(), rows) + code.code_for(source, merged.machine)
  }

  Output { text, warnings: unused.warnings(source, flat) }
}

// The table is part of the code's own file, so the two can't get out of step.
fn heading(chart_name: Str, rows: [Text]) -> Text {
  var text = "// Generated by flatchart. Edit the chart `{chart_name}`, and not this file.\n//\n"
  for row in rows { text += "// {row}\n" }
  text + "\n"
}
