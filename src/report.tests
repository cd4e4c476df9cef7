import server/scenarios
import ./plain { counted, x }
import ./problem { Problem }
import ./tokens { Letter }
import ./tool { output, output_for_file, report_for }

test "a model marks each group" with scenarios {
  input = "Ana: 2x - 6\nBen: 2x + 6\nCy: 6 - 2x\nDi: 2x - 3\nEve: x\nFay: 2(x + 3)"
  expect output("--model 2(x-3)", input) == """
    6 answers: 5 groups.
    Model: 2 times open bracket x minus 3 close bracket
    Matched by 1 answer.

    Group 1: 2 answers.
    Likely mistake: flipped the sign of 3.
    2 x plus 6
    From Ben, Fay.

    Group 2: 1 answer.
    Matches the model.
    2 x minus 6
    From Ana.

    Group 3: 1 answer.
    Likely mistake: flipped the sign of the whole answer.
    6 minus 2 x
    From Cy.

    Group 4: 1 answer.
    Likely mistake: multiplied only the first term in 2 times open bracket x minus 3 close bracket.
    2 x minus 3
    From Di.

    Group 5: 1 answer.
    Differs from the model.
    x
    From Eve.

    """
}

test "stray bytes and control characters never reach the terminal" with scenarios {
  odd = concat(["Ren", [u8(0xe9)], ": 1\nA\u{1b}c: 2\u{7}\n"])
  expect output_for_file("", odd) == """
    2 answers: 1 group, 1 unreadable.

    Group 1: 1 answer.
    1
    From Ren\u{fffd}.

    Unreadable: 1 answer.
    Reason: it has an unknown symbol.
    2\u{fffd}
    From A\u{fffd}c.

    """
}

table Submission | text: Str {
  doubled        | "2x"
  added          | "x + x"
  squared        | "x²"
  broken         | "x +"
  undefined      | "1/0"
  blank          | ""
}

test "every student is named exactly once" (answers: List<Submission>) with scenarios {
  names = List.filled_by(answers.size, i => "<{i}>")
  input = List.filled_by(answers.size, i => "{names[i]}: {answers[i].text}").join("\n")
  report = output("", input)
  expect report.starts_with("{answers.size} answer")
  expect names.all(name => report.count(name) == 1)
}

test "a tab in the model is only a space" {
  style = each(Style.all)
  expect report_for("1 + x", style, "x\t+ 1") == report_for("1 + x", style, "x + 1")
}

table problem_case(problem: Problem) -> (Str, Str) {
  :blank            => ("", "it is blank")
  :columns          => ("2\tx", "it has more than one column")
  :unknown_symbol   => ("x!", "it has an unknown symbol")
  :equation         => ("y = x", "it has an equals sign")
  :function         => ("cos x", "it uses a function")
  :missing_operand  => ("x +", "a number or a letter is missing")
  :missing_operator => ("x2", "an operator is missing before a number")
  :unmatched        => ("(x]", "its brackets do not match")
  :bad_exponent     => ("2^n", "an exponent is not a plain whole number")
  :huge_exponent    => ("x^9^9^9", "an exponent is too large")
  :divides_by_zero  => ("1/(x - x)", "it always divides by zero")
  :unclear_comma    => ("2,5", "a comma between digits is unclear")
  :words            => ("0 solutions", "it has words in it")
  :not_plain        => ("2x = 6", "it is not a plain solution")
}

test "each kind of unreadable answer is given its reason" {
  problem = each(Problem.all)
  (answer, reason) = problem_case(problem)
  unknown: Letter? = if problem is :unclear_comma | :words | :not_plain { x } else { none }
  expect report_for("Ana: {answer}", :as_typed, none, unknown) == """
    1 answer: 0 groups, 1 unreadable.

    Unreadable: 1 answer.
    Reason: {reason}.
    {if answer.is_empty() { "" } else { "{answer.replace("\t", " ")}\n" }}From Ana.

    """
}

test "odd powers and fractions are grouped, and unclear formulas are spoken" with scenarios {
  input = """
    Ana: x/x
    Ben: 0^0
    Cy: x^2^3
    Di: x⁸
    Eve: 1
    Fay: x⁵⁻²
    Gus: x2
    Hal: (x + 1]

    """

  expect output("--seed 7", input) == """
    8 answers: 2 groups, 3 unreadable.

    Group 1: 3 answers.
    1
    From Ana, Ben, Eve.

    Group 2: 2 answers.
    x to the power 8
    From Cy, Di.

    Unreadable: 1 answer.
    Reason: an exponent is not a plain whole number.
    x to the power open bracket 5 minus 2 close bracket
    From Fay.

    Unreadable: 1 answer.
    Reason: an operator is missing before a number.
    x2
    From Gus.

    Unreadable: 1 answer.
    Reason: its brackets do not match.
    open bracket x plus 1 close square bracket
    From Hal.

    """
}

// Answers with one `kind` belong together. Its `note` is the line below the heading, when the model
// is 2x - 6.
table Typed         | text: Str | kind: Int | note: Str {
  expanded          | "2x - 6"  | 0         | "Matches the model."
  factored          | "2(x-3)"  | 0         | "Matches the model."
  fewest_characters | "2×x−6"   | 0         | "Matches the model."
  flipped           | "2x + 6"  | 1         | "Likely mistake: flipped the sign of 6."
  flipped_again     | "6+x+x"   | 1         | "Likely mistake: flipped the sign of 6."
  wrong             | "x²"      | 2         | "Differs from the model."
  broken            | "x +"     | 3         | "Reason: a number or a letter is missing."
  broken_again      | "x+"      | 4         | "Reason: a number or a letter is missing."
  undefined         | "1/0"     | 5         | "Reason: it always divides by zero."
}

fn Typed.is_readable(self) -> Bool { @kind < 3 }

type Student = ana | ben | cy | di | nameless

data Entry { student: Student, typed: Typed }

fn plain_authors(class: [Entry], members: [Int]) -> Text {
  var authors = members.filter(i => class[i].student != :nameless).map(i => {
    student = class[i].student
    is_shared = class.count(entry => entry.student == student) > 1
    if is_shared { "{student.name} on line {i + 1}" } else { "{student.name}" }
  })

  lines = members.filter(i => class[i].student == :nameless).map(i => "{i + 1}")
  if lines.size == 1 { authors.push("line {lines[0]}") }
  if lines.size > 1 { authors.push("lines {lines.join(", ")}") }
  authors.join(", ")
}

// Returns the positions of each kind's answers, the commonest kind first and then the earliest.
fn plain_batches(class: [Entry], is_readable: Bool) -> List<List<Int>> {
  var batches = List<List<Int>>()
  for size in reverse 1..=class.size {
    for first, entry in class {
      members =
        List.filled_by(class.size, i => Int(i)).filter(i => class[i].typed.kind == entry.typed.kind)
      if entry.typed.is_readable() == is_readable and members.size == size and members[0] == first {
        batches.push(members)
      }
    }
  }

  batches
}

fn plain_block(class: [Entry], heading: Str, members: [Int]) -> Text {
  var shortest = class[members[0]].typed
  for i in members {
    if class[i].typed.text.char_count() < shortest.text.char_count() { shortest = class[i].typed }
  }

  "\n{heading}: {counted(members.size, "answer")}.\n{shortest.note}\n{shortest.text}\n"
    + "From {plain_authors(class, members)}.\n"
}

test "the whole report agrees with a plain version" (class: List<Entry>) {
  groups = plain_batches(class, true)
  unreadable = class.count(entry => not entry.typed.is_readable())
  var expected = "{counted(class.size, "answer")}: {counted(groups.size, "group")}"
  if unreadable > 0 { expected.add(", {unreadable} unreadable") }
  expected.add(".\nModel: 2x - 6\n")
  expected.add("Matched by {counted(class.count(entry => entry.typed.kind == 0), "answer")}.\n")
  for i, members in groups { expected.add(plain_block(class, "Group {i + 1}", members)) }
  for members in plain_batches(class, false) {
    expected.add(plain_block(class, "Unreadable", members))
  }

  lines = class.map(entry => {
    "{if entry.student == :nameless { "" } else { "{entry.student.name}: " }}{entry.typed.text}"
  })

  expect report_for(lines.join("\n"), :as_typed, "2x - 6") == expected
}
