// Runs the whole tool, for the tests of any module.
import server/scenarios { CommandResult, run_command }
import ./main
import ./question { Question }
import ./report { Style }
import ./review
import ./sheet
import ./tokens { Letter }

// Runs the real main on a simulated machine, whose disk has `file` as class.txt. A test that comes
// here has to say `with scenarios`.
pub fn run(arguments: Str, input: [u8] = [], file: [u8] = []) -> CommandResult {
  var outcome = CommandResult {}
  scenarios.run(main.main, autostart: false, files: [("class.txt", file)], () => {
    outcome = run_command(arguments, input: input)
  })

  outcome
}

// Returns the report on standard input, and expects the run to succeed.
pub fn output(arguments: Str, input: [u8]) -> Text { stdout_of(run(arguments, input)) }

pub fn output_for_file(arguments: Str, file: [u8]) -> Text {
  stdout_of(run("class.txt {arguments}", file: file))
}

fn stdout_of(outcome: CommandResult) -> Text {
  expect (outcome.exit_code, outcome.stderr) == (0, "")
  outcome.stdout
}

// Leaves out main and the machine, so it's quick enough for thousands of cases. It fails if the
// model is unreadable.
pub fn report_for(
  input: Str,
  style: Style,
  model_text: Str? = none,
  unknown: Letter? = none,
  from_phones: Bool = false,
) -> Text {
  answers = sheet.read(input)
  question = Question.new(model_text, unknown, from_phones)
  report.write(answers, question, review.review(answers, question, 1), style)
}

// Returns the line that tells the teacher how one answer compares with the model.
pub fn mark_for(model_text: Str, answer: Str, unknown: Letter? = none) -> Text {
  report_for(answer, :as_typed, model_text, unknown).lines()[5]
}
