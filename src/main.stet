// flatchart CHART [--out FILE] [--table]
import cli
import io
import system
import ./generate { Product }

// Flattens a statechart into one plain function for each event.
data Options {
  chart: cli.FileOrDash,  // the chart, or - for standard input
  out: cli.File?,         // write to FILE instead of standard output
  table_only: Bool,       // write just the table of state numbers
}

Options is cli.Cli {
  chart as "CHART", out as "-o --out FILE", table_only as "--table"
}

// The ways that a run can fail. Each one holds the message for the user.
type Failure = bad_chart(Text) | bad_input(Text) | write_failed(Text)

table exit_code(failure: Failure) -> u8 {
  :bad_chart(_)    => 1
  :bad_input(_)    => 2
  :write_failed(_) => 3
}

fn chart_name(options: Options) -> Text {
  if options.chart.file() is some(file) { "{file}" } else { "<stdin>" }
}

fn read_chart(options: Options) -> List<u8> {
  io.reader_or_stdin(options.chart.path()).read_all() catch e {
    fail Failure.bad_input("flatchart: {e}")
  }
}

fn would_overwrite_chart(options: Options, chart_bytes: [u8]) -> Bool {
  out = options.out?.path() else return false
  if options.chart.path() is some(chart) and io.is_same_file(chart, out) { return true }

  // A chart that came through a pipe or a redirect can only be known by its contents.
  io.stat(out) is some(stat)
    and stat.kind is :file
    and stat.size == chart_bytes.size
    and io.read(out) == chart_bytes
}

fn run(options: Options) {
  // No code is written for a chart that's refused.
  claim before io.save_or_print(_, _) { generate.generate returned _ }
  claim never uses files except [files.read, io.save_or_print]
  claim never uses Stdout except [io.save_or_print]

  chart_bytes = read_chart(options)

  // A stray byte does no harm in a comment, and anywhere else it's a mistake with a line.
  text = chart_bytes.utf8_lossy()
  product: Product = if options.table_only { :table_only } else { :code_and_table }
  output = generate.generate(text, product) catch e {
    fail Failure.bad_chart("{chart_name(options)}:{e.line}:{e.column}: error: {e.message}")
  }

  for warning in output.warnings {
    io.print_error("{chart_name(options)}:{warning.line}: warning: {warning.message}")
  }

  {
    if would_overwrite_chart(options, chart_bytes) {
      fail Failure.bad_input("flatchart: --out is the chart")
    }

    io.save_or_print(options.out?.path(), add => add(output.text))
  } catch io.Error(e) {
    fail Failure.write_failed("flatchart: can't write the output: {e}")
  }
}

fn main() -> u8 {
  options = cli.read<Options>("flatchart") catch e { return cli.report(e) }
  run(options) catch failure {
    message = match failure {
      :bad_chart(text) | :bad_input(text) | :write_failed(text) => text
    }

    return io.report(exit_code(failure), system.unquoted_line(message))
  }

  0
}
