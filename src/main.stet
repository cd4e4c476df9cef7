// Reads the command line and the answers, and prints the report.
import cli
import io
import system
import ./encoding
import ./question { Question }
import ./report
import ./review
import ./sheet
import ./tokens

// Groups algebra answers that are probably equivalent, largest group first.
// Give one answer on each line, with an optional name and a colon before it.
data Options {
  file: cli.FileOrDash?,  // the answers, or else standard input
  model: cli.AnyText?,    // the right answer, so that groups can be marked
  solve: OneLetter?,      // read each answer as a list of solutions for this letter
  phones: Bool,           // forgive a capital that the question has only as a small letter
  as_typed: Bool,         // show formulas in symbols, and not in words
  seed: Int = 1,          // chooses the test points
} where not phones or model is not none or solve is not none, "--phones needs --model or --solve"

Options is cli.Cli {
  file as "FILE", model as "-m --model FORMULA", solve as "--solve LETTER"
}

type OneLetter = Text
  where tokens.letter_named(it) is not none, "must be one letter, small or capital"

const bad_input_code: u8 = 2
const lost_output_code: u8 = 3

fn main() -> u8 {
  options = cli.read<Options>("grouper") catch e { return cli.report(e) }
  unknown = if options.solve is some(name) { tokens.letter_named(name) } else { none }
  question = Question.new(options.model?.text(), unknown, options.phones) catch problem {
    reason = system.unquoted_line(problem.reason)
    return io.report(bad_input_code, "grouper: the model answer is unreadable: {reason}")
  }

  input = io.reader_or_stdin(options.file?.path()).read_all() catch e {
    return io.report(bad_input_code, "grouper: {e}")
  }

  text = encoding.decode(input)
  answers = sheet.read(text)
  style: report.Style = if options.as_typed { :as_typed } else { :spoken }
  findings = review.review(answers, question, options.seed)
  output = report.write(answers, question, findings, style)
  io.with_stdout(add => add(output)) catch e {
    return io.report(lost_output_code, "grouper: the report is incomplete: {e}")
  }

  0
}
