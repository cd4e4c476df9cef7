// Tests the command line: the file, the options, what is refused and the exit codes. The other
// rules are tested beside the modules that they are about.
import random
import server/scenarios { CommandResult, start_command }
import ./sampling { Sample }
import ./tool { output, output_for_file, run }
import ./capitals

const class = """
  Ana: x^2 + 1
  Ben: x^2 + 2x + 1
  Cy: (x+1)^2
  Di: 2(x+1
  1 + x(x + 2)

  Ben: 1 + xx
  (1 + x)(1 + x)
  Eve:
  -2x
  Fay:
  """

test "reports the groups, largest first, and then the unreadable answers" with scenarios {
  expected = """
    10 answers: 3 groups, 3 unreadable.

    Group 1: 4 answers.
    open bracket x plus 1 close bracket squared
    From Ben on line 2, Cy, lines 5, 8.

    Group 2: 2 answers.
    1 plus x x
    From Ana, Ben on line 7.

    Group 3: 1 answer.
    minus 2 x
    From line 10.

    Unreadable: 2 answers.
    Reason: it is blank.
    From Eve, Fay.

    Unreadable: 1 answer.
    Reason: its brackets do not match.
    2 open bracket x plus 1
    From Di.

    """

  expect run(each("class.txt", "", "-", "class.txt --seed 99"), class, file: class)
    == CommandResult { stdout: expected }
}

test "formulas can be shown as they were typed" with scenarios {
  report = output_for_file("--as-typed", class)
  expect report.contains("\n(x+1)^2\nFrom Ben") and report.contains("\n2(x+1\nFrom Di")
}

// This isn't 0, but it's 0 at each of the points that the seed chooses.
fn false_zero(seed: Int) -> Text {
  var rng = random.new(seed)
  Sample.draw(edit rng, capitals.none_forgiven).points
    .map(point => "(a - {point.letters[0]})")
    .join("")
}

test "the seed chooses the test points, and is 1 unless it's given" with scenarios {
  (options, fooled_line) = each(("", 2), ("--seed 1", 2), ("--seed 99", 3), ("--seed -7", 4))
  input = ["0", false_zero(1), false_zero(99), false_zero(-7)].join("\n")
  expect output(options, input)
    .starts_with("4 answers: 3 groups.\n\nGroup 1: 2 answers.\n0\nFrom lines 1, {fooled_line}.\n")
}

test "a model may begin with a minus, and may match nobody" with scenarios {
  expect output("--model -x --as-typed", "")
    == "0 answers: 0 groups.\nModel: -x\nMatched by 0 answers.\n"
}

test "--solve takes just one letter" with scenarios {
  value = each("xy", "''", "3", "pi", "π", "é", "' x'", "-x", "")
  refusal = run("--solve {value}", "x = 3\n")
  expect refusal.exit_code == 2 and refusal.stdout == ""
  expect refusal.stderr.lines()[0].contains("--solve")
}

test "--phones is refused if there's no question" with scenarios {
  expect run(each("--phones", "class.txt --phones"), "X + 1\n", file: class) == CommandResult {
    exit_code: 2,
    stderr: "grouper: --phones needs --model or --solve (see --help)\n",
  }
}

test "an unreadable model is refused, with its reason" with scenarios {
  (arguments, reason) = each(
    ("class.txt -m (x", "its brackets do not match"),
    ("class.txt -m 1/(x-x)", "it always divides by zero"),
    ("--solve x --model '2x = 6'", "it is not a plain solution"),
    ("--solve x --model 'x = 1 or 1/0'", "it always divides by zero"),
    ("--solve x --model ' '", "it is blank"),
    ("--solve x --model '0 solutions'", "it has words in it"),
    ("--solve x --model 'all reals'", "it has words in it"),
  )

  expect run(arguments, "x = 3\n", file: class)
    == CommandResult { exit_code: 2, stderr: "grouper: the model answer is unreadable: {reason}\n" }
}

test "an empty class, a missing file and help" with scenarios {
  expect output("", "") == "0 answers: 0 groups.\n"
  expect run("x")
    == CommandResult { exit_code: 2, stderr: "grouper: \"x\": no such file or folder\n" }
  expect run("--help").stdout.contains("usage")
}

test "a reader that goes away ends the tool with 141" with scenarios {
  scenarios.run(main, autostart: false, files: [("class.txt", class)], () => {
    process = start_command("class.txt")
    process.close_output()
    expect process.wait_for_exit(1m) == 141
  })
}
