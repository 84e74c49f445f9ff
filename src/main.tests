// Where the real main reads its input, and how it exits. The tests in command/ run it on the cases
// of each subject.
import server/scenarios { CommandResult, run_command, write_file }
import ./command/tool { with_tool }

test "transitions are listed in order of time" with scenarios {
  chart = """
    CLK  ___‾‾~__‾
    DATA x<A=>~<B>
    """
  expected = """
    tick  signal  change
       1  DATA    unknown -> <A>
       3  CLK     low -> high
       ~          (a wait of unspecified length)
       5  CLK     high -> low
       5  DATA    <A> -> <B>
       7  CLK     low -> high

         0     5
    CLK  ___‾‾~__‾
    DATA x<A=>~<B>

    There are no requirements to check.

    """
  with_tool(() => {
    write_file("chart", chart)
    expect run_command("chart") == CommandResult { stdout: expected }
    expect run_command("", input: chart) == CommandResult { stdout: expected }
    expect run_command("-", input: chart) == CommandResult { stdout: expected }
  })
}

test "the exit code is that of the worst verdict" with scenarios {
  passed = "A _‾~‾‾\nB __~‾‾\nrequire A high 1 before B rises\n"
  undecided = "require A high 2 before B rises\n"
  violated = "require A low 1 before B rises\n"
  with_tool(() => {
    expect run_command("", input: passed).exit_code == 0
    expect run_command("", input: passed + undecided).exit_code == 3
    expect run_command("", input: passed + violated + undecided).exit_code == 1
    expect run_command("", input: passed + undecided + violated).exit_code == 1
  })
}
