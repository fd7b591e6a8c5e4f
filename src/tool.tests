// Helpers for the tests that run the real main on a simulated machine.
import server/scenarios { CommandResult, run_command }
import ./main

pub const heath: Str = embed "../examples/heath.tally"
const site: Str = embed "../examples/site.tally"

// The machine has the two examples, in the files heath and site.
pub fn with_tool(scene: fn()) {
  scenarios.run(main.main, autostart: false, files: [("heath", heath), ("site", site)], scene)
}

pub fn expect_result(arguments: Str, input: [u8], expected: CommandResult) {
  with_tool(() => { expect run_command(arguments, input: input) == expected })
}

// The command prints just this, and succeeds.
pub fn expect_report(input: Str, report: Str, arguments: Str = "") {
  expect_result(arguments, input, CommandResult { stdout: report })
}

// The tally gets just this message, and no figures.
pub fn expect_refusal(input: [u8], message: Str, arguments: Str = "") {
  expect_result(arguments, input, CommandResult { exit_code: 1, stderr: "tally: {message}\n" })
}
