// These tests run the real main on a simulated machine.
import server/scenarios { CommandResult, run_command, write_file }

fn with_tool(scene: fn()) { scenarios.run(main, autostart: false, scene) }

fn refusal(message: Str) -> CommandResult {
  CommandResult { exit_code: 2, stderr: "tickcheck: {message}\n" }
}

test "transitions are listed in order of time" with scenarios {
  chart = """
    CLK  ___‾‾~__‾
    DATA x<A=>~<B>
    """
  expected = """
    tick  signal  change
       1  DATA    unknown -> <A>
       3  CLK     low -> high
       ~          (a wait of unspecified length)
       5  CLK     high -> low
       5  DATA    <A> -> <B>
       7  CLK     low -> high

         0     5
    CLK  ___‾‾~__‾
    DATA x<A=>~<B>

    There are no requirements to check.

    """
  with_tool(() => {
    write_file("chart", chart)
    expect run_command("chart") == CommandResult { stdout: expected }
    expect run_command("", input: chart) == CommandResult { stdout: expected }
    expect run_command("-", input: chart) == CommandResult { stdout: expected }
  })
}

test "input that can't be used is refused, with the reason" with scenarios {
  with_tool(() => {
    write_file("latin1", [u8(0x41), 0x20, 0xaf])
    expect run_command("latin1") == refusal("the input isn't UTF-8")
    expect run_command("missing") == refusal("\"missing\": no such file or folder")
    expect run_command("", input: "") == refusal("the chart has no rows")
    expect run_command("", input: "\nA ‾‾z")
      == refusal("line 2, column 5: 'z' isn't part of a waveform")
    expect run_command("", input: "A _\nA _") == refusal("line 2: there's already a row for A")
  })
}

test "the exit code is that of the worst verdict" with scenarios {
  passed = "A _‾~‾‾\nB __~‾‾\nrequire A high 1 before B rises\n"
  undecided = "require A high 2 before B rises\n"
  violated = "require A low 1 before B rises\n"
  with_tool(() => {
    expect run_command("", input: passed).exit_code == 0
    expect run_command("", input: passed + undecided).exit_code == 3
    expect run_command("", input: passed + violated + undecided).exit_code == 1
  })
}
