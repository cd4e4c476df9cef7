// Reads the command line and the answers, and prints the report.
import cli
import io
import ./report
import ./review
import ./sheet

// Groups algebra answers that are probably equivalent, largest group first.
// Give one answer on each line, with an optional name and a colon before it.
data Options {
  file: cli.FileOrDash?,  // the answers, or else standard input
  as_typed: Bool,         // show formulas in symbols, and not in words
  seed: Int = 1,          // chooses the test points
}

Options is cli.Cli { file as "FILE" }

const bad_input_code: u8 = 2
const lost_output_code: u8 = 3

fn main() -> u8 {
  options = cli.read<Options>("grouper") catch e { return cli.report(e) }
  input = io.reader_or_stdin(options.file?.path()).read_all() catch e {
    return io.report(bad_input_code, "grouper: {e}")
  }

  // A byte that isn't UTF-8 spoils only the answer or the name that it's in.
  text = input.utf8_lossy()
  answers = sheet.read(text)
  style: report.Style = if options.as_typed { :as_typed } else { :spoken }
  output = report.write(answers, review.review(answers, options.seed), style)
  io.with_stdout(add => add(output)) catch e {
    return io.report(lost_output_code, "grouper: the report is incomplete: {e}")
  }

  0
}
