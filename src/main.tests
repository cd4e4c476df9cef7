// These tests run the real main on a simulated machine.
import random
import server/scenarios { CommandResult, start_command }
import ./sampling { Sample }
import ./tool { output, output_for_file, run }

const class = """
  Ana: x^2 + 1
  Ben: x^2 + 2x + 1
  Cy: (x+1)^2
  Di: 2(x+1
  1 + x(x + 2)

  Ben: 1 + xx
  (1 + x)(1 + x)
  Eve:
  -2x
  Fay:
  """

test "reports the groups, largest first, and then the unreadable answers" with scenarios {
  expected = """
    10 answers: 3 groups, 3 unreadable.

    Group 1: 4 answers.
    open bracket x plus 1 close bracket squared
    From Ben on line 2, Cy, lines 5, 8.

    Group 2: 2 answers.
    1 plus x x
    From Ana, Ben on line 7.

    Group 3: 1 answer.
    minus 2 x
    From line 10.

    Unreadable: 2 answers.
    Reason: it is blank.
    From Eve, Fay.

    Unreadable: 1 answer.
    Reason: its brackets do not match.
    2 open bracket x plus 1
    From Di.

    """

  expect run(each("class.txt", "", "-", "class.txt --seed 99"), class, file: class)
    == CommandResult { stdout: expected }
}

test "formulas can be shown as they were typed" with scenarios {
  report = output_for_file("--as-typed", class)
  expect report.contains("\n(x+1)^2\nFrom Ben") and report.contains("\n2(x+1\nFrom Di")
}

// This isn't 0, but it's 0 at each of the points that the seed chooses.
fn false_zero(seed: Int) -> Text {
  var rng = random.new(seed)
  Sample.draw(edit rng).points.map(point => "(a - {point.letters[0]})").join("")
}

test "the seed chooses the test points, and is 1 unless it's given" with scenarios {
  (options, fooled_line) = each(("", 2), ("--seed 1", 2), ("--seed 99", 3), ("--seed -7", 4))
  input = ["0", false_zero(1), false_zero(99), false_zero(-7)].join("\n")
  expect output(options, input)
    .starts_with("4 answers: 3 groups.\n\nGroup 1: 2 answers.\n0\nFrom lines 1, {fooled_line}.\n")
}

test "a model marks each group" with scenarios {
  input = "Ana: 2x - 6\nBen: 2x + 6\nCy: 6 - 2x\nDi: 2x - 3\nEve: x\nFay: 2(x + 3)"
  expect output("--model 2(x-3)", input) == """
    6 answers: 5 groups.
    Model: 2 times open bracket x minus 3 close bracket
    Matched by 1 answer.

    Group 1: 2 answers.
    Likely mistake: flipped the sign of 3.
    2 x plus 6
    From Ben, Fay.

    Group 2: 1 answer.
    Matches the model.
    2 x minus 6
    From Ana.

    Group 3: 1 answer.
    Likely mistake: flipped the sign of the whole answer.
    6 minus 2 x
    From Cy.

    Group 4: 1 answer.
    Likely mistake: multiplied only the first term in 2 times open bracket x minus 3 close bracket.
    2 x minus 3
    From Di.

    Group 5: 1 answer.
    Differs from the model.
    x
    From Eve.

    """
}

test "a model may begin with a minus, and may match nobody" with scenarios {
  expect output("--model -x --as-typed", "")
    == "0 answers: 0 groups.\nModel: -x\nMatched by 0 answers.\n"
}

test "an unreadable model is refused, with its reason" with scenarios {
  (arguments, reason) = each(
    ("class.txt -m (x", "its brackets do not match"),
    ("class.txt -m 1/(x-x)", "it always divides by zero"),
    ("--solve x --model '2x = 6'", "it is not a plain solution"),
    ("--solve x --model 'x = 1 or 1/0'", "it always divides by zero"),
    ("--solve x --model ' '", "it is blank"),
    ("--solve x --model '0 solutions'", "it has words in it"),
  )

  expect run(arguments, "x = 3\n", file: class)
    == CommandResult { exit_code: 2, stderr: "grouper: the model answer is unreadable: {reason}\n" }
}

table Typed | text: Str {
  doubled   | "2x"
  added     | "x + x"
  squared   | "x²"
  broken    | "x +"
  undefined | "1/0"
  blank     | ""
}

test "every student is named exactly once" (answers: List<Typed>) with scenarios {
  names = List.filled_by(answers.size, i => "<{i}>")
  input = List.filled_by(answers.size, i => "{names[i]}: {answers[i].text}").join("\n")
  report = output("", input)
  expect report.starts_with("{answers.size} answer")
  expect names.all(name => report.count(name) == 1)
}

test "stray bytes and control characters never reach the terminal" with scenarios {
  odd = concat(["Ren", [u8(0xe9)], ": 1\nA\u{1b}c: 2\u{7}\n"])
  expect output_for_file("", odd) == """
    2 answers: 1 group, 1 unreadable.

    Group 1: 1 answer.
    1
    From Ren\u{fffd}.

    Unreadable: 1 answer.
    Reason: it has an unknown symbol.
    2\u{fffd}
    From A\u{fffd}c.

    """
}

test "an empty class, a missing file and help" with scenarios {
  expect output("", "") == "0 answers: 0 groups.\n"
  expect run("x")
    == CommandResult { exit_code: 2, stderr: "grouper: \"x\": no such file or folder\n" }
  expect run("--help").stdout.contains("usage")
}

test "a reader that goes away ends the tool with 141" with scenarios {
  scenarios.run(main, autostart: false, files: [("class.txt", class)], () => {
    process = start_command("class.txt")
    process.close_output()
    expect process.wait_for_exit(1m) == 141
  })
}

test "a capital that stands alone in an unreadable answer is spoken" with scenarios {
  input = "Ana: sqrt(R) - r\nBen: sqrt(r) - R\nCy: 2R @ AB\nDi: I'm not sure, Sir\n"
  expect output("", input) == """
    4 answers: 0 groups, 4 unreadable.

    Unreadable: 1 answer.
    Reason: it uses a function.
    sqrt open bracket capital R close bracket minus r
    From Ana.

    Unreadable: 1 answer.
    Reason: it uses a function.
    sqrt open bracket r close bracket minus capital R
    From Ben.

    Unreadable: 1 answer.
    Reason: it has an unknown symbol.
    2 capital R at sign AB
    From Cy.

    Unreadable: 1 answer.
    Reason: it has an unknown symbol.
    I'm not sure comma Sir
    From Di.

    """
}

test "lists with the same solutions share a group, and match the model" with scenarios {
  input = "x = 3 or x = 2\n4/2; 3 = x, 2\n4"
  expect output("--solve x --model 'x = 2, 3'", input) == """
    3 answers: 2 groups.
    Model: x equals 2 comma 3
    Matched by 2 answers.

    Group 1: 2 answers.
    Matches the model.
    4 divided by 2 semicolon 3 equals x comma 2
    From lines 1, 2.

    Group 2: 1 answer.
    Differs from the model.
    4
    From line 3.

    """
}

test "--solve takes just one letter" with scenarios {
  value = each("xy", "''", "3", "pi", "π", "é", "' x'", "-x", "")
  refusal = run("--solve {value}", "x = 3\n")
  expect refusal.exit_code == 2 and refusal.stdout == ""
  expect refusal.stderr.lines()[0].contains("--solve")
}

test "without --solve, nothing is read as a list of solutions" with scenarios {
  input = """
    Ana: +-3
    Ben: x = -3
    Cy: ±3
    Di: 2,5

    """

  expect output("--as-typed --model=-3", input) == """
    4 answers: 1 group, 3 unreadable.
    Model: -3
    Matched by 1 answer.

    Group 1: 1 answer.
    Matches the model.
    +-3
    From Ana.

    Unreadable: 1 answer.
    Reason: it has an equals sign.
    x = -3
    From Ben.

    Unreadable: 1 answer.
    Reason: it has an unknown symbol.
    ±3
    From Cy.

    Unreadable: 1 answer.
    Reason: it has an unknown symbol.
    2,5
    From Di.

    """
}

test "each list that can't be read is given its reason" with scenarios {
  input = """
    Ana: x = 2,5
    Ben: 2x = 6
    Cy: X = 3
    Di: x = 6/2 = 3
    Eve: x = 2x - 3
    Fay: x = ±1 ± 2
    Gus: (2 or -3)
    Hal: x = 2 or
    Ida: x = 3 or x = sqrt(2)
    Jo: x = 3 or x = 1/(2 ± 2)
    Kit: x = 2\tx = 3
    Lu:\u{20}
    Mo: x = 2, 5

    """

  expect output("--solve x --as-typed", input) == """
    13 answers: 1 group, 12 unreadable.

    Group 1: 1 answer.
    x = 2, 5
    From Mo.

    Unreadable: 1 answer.
    Reason: a comma between digits is unclear.
    x = 2,5
    From Ana.

    Unreadable: 1 answer.
    Reason: it is not a plain solution.
    2x = 6
    From Ben.

    Unreadable: 1 answer.
    Reason: it is not a plain solution.
    X = 3
    From Cy.

    Unreadable: 1 answer.
    Reason: it is not a plain solution.
    x = 6/2 = 3
    From Di.

    Unreadable: 1 answer.
    Reason: it is not a plain solution.
    x = 2x - 3
    From Eve.

    Unreadable: 1 answer.
    Reason: it is not a plain solution.
    x = ±1 ± 2
    From Fay.

    Unreadable: 1 answer.
    Reason: it is not a plain solution.
    (2 or -3)
    From Gus.

    Unreadable: 1 answer.
    Reason: a number or a letter is missing.
    x = 2 or
    From Hal.

    Unreadable: 1 answer.
    Reason: it uses a function.
    x = 3 or x = sqrt(2)
    From Ida.

    Unreadable: 1 answer.
    Reason: it always divides by zero.
    x = 3 or x = 1/(2 ± 2)
    From Jo.

    Unreadable: 1 answer.
    Reason: it has more than one column.
    x = 2 x = 3
    From Kit.

    Unreadable: 1 answer.
    Reason: it is blank.
    From Lu.

    """
}

test "answers that say there's no solution share a group, which is shown as typed" with scenarios {
  input = """
    No real solutions
    n = 0
    None
    no solutions
    0 = n
    n = 1 or n = -1

    """

  expect output("--solve n --model 'no solution'", input) == """
    6 answers: 3 groups.
    Model: no solution
    Matched by 3 answers.

    Group 1: 3 answers.
    Matches the model.
    None
    From lines 1, 3, 4.

    Group 2: 2 answers.
    Differs from the model.
    n equals 0
    From lines 2, 5.

    Group 3: 1 answer.
    Differs from the model.
    n equals 1 or n equals minus 1
    From line 6.

    """
}

test "the answers to a quadratic are marked" with scenarios {
  input = """
    Ana: x = -2 or x = -3
    Ben: x=-3, x=-4/2, x=-3
    Cy: -3,-2
    Di: x = (-5 ± 1)/2
    Eve: x = 2 and x = 3
    Fay: -2 = x
    Gus: x = 0, -2, and -3
    Hal: x = -1 OR x = -4
    Ida: x = -1 or x = -6
    Jo: (x+2)(x+3) = 0
    Kit: x = 3; 2

    """

  expect output_for_file("--solve x --model 'x = -2 or x = -3'", input) == """
    11 answers: 6 groups, 1 unreadable.
    Model: x equals minus 2 or x equals minus 3
    Matched by 4 answers.

    Group 1: 4 answers.
    Matches the model.
    minus 3 comma minus 2
    From Ana, Ben, Cy, Di.

    Group 2: 2 answers.
    Likely mistake: flipped the sign of the whole answer.
    x equals 3 semicolon 2
    From Eve, Kit.

    Group 3: 1 answer.
    Partly right: 1 of 2 solutions.
    minus 2 equals x
    From Fay.

    Group 4: 1 answer.
    Partly right: 2 of 2 solutions, and 1 extra.
    x equals 0 comma minus 2 comma and minus 3
    From Gus.

    Group 5: 1 answer.
    Differs from the model.
    x equals minus 1 or x equals minus 4
    From Hal.

    Group 6: 1 answer.
    Differs from the model.
    x equals minus 1 or x equals minus 6
    From Ida.

    Unreadable: 1 answer.
    Reason: it is not a plain solution.
    open bracket x plus 2 close bracket open bracket x plus 3 close bracket equals 0
    From Jo.

    """
}

test "a plus-or-minus is marked as two solutions, however it's spelled" with scenarios {
  input = """
    1. R = ±3
    2. +-3
    3. 3 or -3
    4. R = 1+-4
    5. R = 3 or R = 3.0
    6. R = (1 +/- 5)/2
    7. R = ±0
    8. 0

    """

  expect output("--solve R --model 'R = +/-3'", input) == """
    8 answers: 5 groups.
    Model: capital R equals plus or minus 3
    Matched by 3 answers.

    Group 1: 3 answers.
    Matches the model.
    plus or minus 3
    From 1, 2, 3.

    Group 2: 2 answers.
    Differs from the model.
    0
    From 7, 8.

    Group 3: 1 answer.
    Partly right: 1 of 2 solutions.
    capital R equals 1 plus minus 4
    From 4.

    Group 4: 1 answer.
    Partly right: 1 of 2 solutions.
    capital R equals 3 or capital R equals 3.0
    From 5.

    Group 5: 1 answer.
    Partly right: 1 of 2 solutions, and 1 extra.
    capital R equals open bracket 1 plus or minus 5 close bracket divided by 2
    From 6.

    """
}

test "a solution may have other letters, and a likely mistake" with scenarios {
  input = """
    Ana: y = 1 + 2x
    Ben: 2(x + 0.5) = y
    Cy: = 2x+1
    Di: y = 2x - 1
    Eve: 2x - 1 or y = -1 + 2x
    Fay: y = ±(2x + 1)
    Gus: y = 2x or y = 1
    Hal: y - 1 = 2x

    """

  expect output("--solve y --model 'y = 2x + 1'", input) == """
    8 answers: 4 groups, 1 unreadable.
    Model: y equals 2 x plus 1
    Matched by 3 answers.

    Group 1: 3 answers.
    Matches the model.
    equals 2 x plus 1
    From Ana, Ben, Cy.

    Group 2: 2 answers.
    Likely mistake: flipped the sign of 1.
    y equals 2 x minus 1
    From Di, Eve.

    Group 3: 1 answer.
    Partly right: 1 of 1 solution, and 1 extra.
    y equals plus or minus open bracket 2 x plus 1 close bracket
    From Fay.

    Group 4: 1 answer.
    Differs from the model.
    y equals 2 x or y equals 1
    From Gus.

    Unreadable: 1 answer.
    Reason: it is not a plain solution.
    y minus 1 equals 2x
    From Hal.

    """
}

test "\"no real solution\" is the empty list, but other near misses aren't" with scenarios {
  input = """
    Ana: No real solution
    Ben: none
    Cy: x = none
    Di: x = +−3
    Eve: -3

    """

  expect output("--as-typed --solve x --model 'no real solution'", input) == """
    5 answers: 3 groups.
    Model: no real solution
    Matched by 2 answers.

    Group 1: 2 answers.
    Matches the model.
    none
    From Ana, Ben.

    Group 2: 2 answers.
    Differs from the model.
    -3
    From Di, Eve.

    Group 3: 1 answer.
    Differs from the model.
    x = none
    From Cy.

    """
}

test "--phones is refused if there's no question" with scenarios {
  expect run(each("--phones", "class.txt --phones"), "X + 1\n", file: class) == CommandResult {
    exit_code: 2,
    stderr: "grouper: --phones needs --model or --solve (see --help)\n",
  }
}

test "with --solve, words don't vanish after a zero" with scenarios {
  input = """
    Ana: 0
    Ben: 0 solutions
    Cy: x = 0 is impossible
    Dimitri: x = 0
    Eve: No solutions
    Fay: x = 2pirh
    Gus: all real numbers
    Hal: 0 solutions
    Ida: 0 Twice

    """

  expect output("--solve x --model 0", input) == """
    9 answers: 3 groups, 5 unreadable.
    Model: 0
    Matched by 2 answers.

    Group 1: 2 answers.
    Matches the model.
    0
    From Ana, Dimitri.

    Group 2: 1 answer.
    Differs from the model.
    No solutions
    From Eve.

    Group 3: 1 answer.
    Differs from the model.
    x equals 2 pi r h
    From Fay.

    Unreadable: 2 answers.
    Reason: it has words in it.
    0 solutions
    From Ben, Hal.

    Unreadable: 1 answer.
    Reason: it has words in it.
    x equals 0 is impossible
    From Cy.

    Unreadable: 1 answer.
    Reason: it has words in it.
    all real numbers
    From Gus.

    Unreadable: 1 answer.
    Reason: it has words in it.
    0 Twice
    From Ida.

    """
}
