// Runs the real main on a simulated machine. Each other file in this folder tests one subject.
import server/scenarios { CommandResult, run_command }
import ../main

pub fn with_tool(scene: fn()) { scenarios.run(main.main, autostart: false, scene) }

pub fn expect_report(input: Str, exit_code: u8, stdout: Str) {
  with_tool(() => {
    expect run_command("", input) == CommandResult { exit_code, stdout }
  })
}

pub fn refusal(message: Str) -> CommandResult {
  CommandResult { exit_code: 2, stderr: "tickcheck: {message}\n" }
}
