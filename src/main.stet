// tickcheck [FILE]
import cli
import io
import system
import ./assessment { Verdict }
import ./check
import ./document { Problem }
import ./report

// Reads a typed timing chart from FILE or standard input, lists its transitions and checks its
// requirements. Exits with 1 if one is violated, or else with 3 if one is undecided.
data Options { file: cli.FileOrDash? }

Options is cli.Cli { file as "FILE" }

fn describe_problem(problem: Problem) -> Text {
  match problem {
    :at_line(line, mistake) => match mistake.column {
      some(column) => "line {line}, column {column + 1}: {mistake.message}"
      none => "line {line}: {mistake.message}"
    }
    :no_rows => "the chart has no rows"
  }
}

fn report_error(message: Str) -> u8 { io.report(2, "tickcheck: {system.unquoted_line(message)}") }

fn exit_code(verdicts: [Verdict]) -> u8 {
  claim (result == 0) == every verdict in verdicts { verdict is :passed }
  claim (result == 1) == any verdict in verdicts { verdict is :violated }
  claim result is 0 | 1 | 3

  if verdicts.has(:violated) { 1 } else if verdicts.has(:undecided) { 3 } else { 0 }
}

pub fn main() -> u8 {
  options = cli.read<Options>("tickcheck") catch e { return cli.report(e) }
  input = io.reader_or_stdin(options.file?.path()).read_all() catch e { return report_error("{e}") }
  text = input.utf8() else return report_error("the input isn't UTF-8")
  parsed = document.parse(text) catch problem { return report_error(describe_problem(problem)) }

  results = check.run(parsed)
  io.with_stdout(add => add(report.write(results))) catch e {
    return report_error("the output is incomplete: {e}")
  }

  exit_code(results.checked.map(each => each.verdict()))
}
