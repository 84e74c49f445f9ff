// tickcheck [FILE]
import cli
import io
import system
import ./document { Problem }
import ./report

// Reads a typed timing chart from FILE or standard input, and lists its transitions.
data Options { file: cli.FileOrDash? }

Options is cli.Cli { file as "FILE" }

fn describe_problem(problem: Problem) -> Text {
  match problem {
    :at_line(line, mistake) => match mistake.column {
      some(column) => "line {line}, column {column + 1}: {mistake.message}"
      none => "line {line}: {mistake.message}"
    }
    :no_rows => "the chart has no rows"
  }
}

fn report_error(message: Str) -> u8 { io.report(2, "tickcheck: {system.unquoted_line(message)}") }

fn main() -> u8 {
  options = cli.read<Options>("tickcheck") catch e { return cli.report(e) }
  input = io.reader_or_stdin(options.file?.path()).read_all() catch e { return report_error("{e}") }
  text = input.utf8() else return report_error("the input isn't UTF-8")
  parsed = document.parse(text) catch problem { return report_error(describe_problem(problem)) }

  io.with_stdout(add => add(report.transitions(parsed.chart))) catch e {
    return report_error("the output is incomplete: {e}")
  }

  0
}
