// Runs the whole tool, for the tests of any module. A test that calls these says `with scenarios`.
import server/scenarios { CommandResult, run_command }
import ./main

// Runs the real main on a simulated machine, whose disk has `file` as class.txt.
pub fn run(arguments: Str, input: [u8] = [], file: [u8] = []) -> CommandResult {
  var outcome = CommandResult {}
  scenarios.run(main.main, autostart: false, files: [("class.txt", file)], () => {
    outcome = run_command(arguments, input: input)
  })

  outcome
}

// Returns the report on standard input, and expects the run to succeed.
pub fn output(arguments: Str, input: [u8]) -> Text { stdout_of(run(arguments, input)) }

pub fn output_for_file(arguments: Str, file: [u8]) -> Text {
  stdout_of(run("class.txt {arguments}", file: file))
}

fn stdout_of(outcome: CommandResult) -> Text {
  expect (outcome.exit_code, outcome.stderr) == (0, "")
  outcome.stdout
}
