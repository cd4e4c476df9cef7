// Tests how `--solve` groups, marks and speaks lists of solutions. How a list is split, or refused,
// is in solutions.tests.
import server/scenarios
import ./plain { counted, runs_of, x }
import ./problem { Problem }
import ./tool { mark_for, output, output_for_file, report_for }

test "lists with the same solutions share a group, and match the model" with scenarios {
  input = "x = 3 or x = 2\n4/2; 3 = x, 2\n4"
  expect output("--solve x --model 'x = 2, 3'", input) == """
    3 answers: 2 groups.
    Model: x equals 2 comma 3
    Matched by 2 answers.

    Group 1: 2 answers.
    Matches the model.
    4 divided by 2 semicolon 3 equals x comma 2
    From lines 1, 2.

    Group 2: 1 answer.
    Differs from the model.
    4
    From line 3.

    """
}

test "the answers to a quadratic are marked" with scenarios {
  input = """
    Ana: x = -2 or x = -3
    Ben: x=-3, x=-4/2, x=-3
    Cy: -3,-2
    Di: x = (-5 ± 1)/2
    Eve: x = 2 and x = 3
    Fay: -2 = x
    Gus: x = 0, -2, and -3
    Hal: x = -1 OR x = -4
    Ida: x = -1 or x = -6
    Jo: (x+2)(x+3) = 0
    Kit: x = 3; 2

    """

  expect output_for_file("--solve x --model 'x = -2 or x = -3'", input) == """
    11 answers: 6 groups, 1 unreadable.
    Model: x equals minus 2 or x equals minus 3
    Matched by 4 answers.

    Group 1: 4 answers.
    Matches the model.
    minus 3 comma minus 2
    From Ana, Ben, Cy, Di.

    Group 2: 2 answers.
    Likely mistake: flipped the sign of the whole answer.
    x equals 3 semicolon 2
    From Eve, Kit.

    Group 3: 1 answer.
    Partly right: 1 of 2 solutions.
    minus 2 equals x
    From Fay.

    Group 4: 1 answer.
    Partly right: 2 of 2 solutions, and 1 extra.
    x equals 0 comma minus 2 comma and minus 3
    From Gus.

    Group 5: 1 answer.
    Differs from the model.
    x equals minus 1 or x equals minus 4
    From Hal.

    Group 6: 1 answer.
    Differs from the model.
    x equals minus 1 or x equals minus 6
    From Ida.

    Unreadable: 1 answer.
    Reason: it is not a plain solution.
    open bracket x plus 2 close bracket open bracket x plus 3 close bracket equals 0
    From Jo.

    """
}

test "a plus-or-minus is marked as two solutions, however it's spelled" with scenarios {
  input = """
    1. R = ±3
    2. +-3
    3. 3 or -3
    4. R = 1+-4
    5. R = 3 or R = 3.0
    6. R = (1 +/- 5)/2
    7. R = ±0
    8. 0

    """

  expect output("--solve R --model 'R = +/-3'", input) == """
    8 answers: 5 groups.
    Model: capital R equals plus or minus 3
    Matched by 3 answers.

    Group 1: 3 answers.
    Matches the model.
    plus or minus 3
    From 1, 2, 3.

    Group 2: 2 answers.
    Differs from the model.
    0
    From 7, 8.

    Group 3: 1 answer.
    Partly right: 1 of 2 solutions.
    capital R equals 1 plus minus 4
    From 4.

    Group 4: 1 answer.
    Partly right: 1 of 2 solutions.
    capital R equals 3 or capital R equals 3.0
    From 5.

    Group 5: 1 answer.
    Partly right: 1 of 2 solutions, and 1 extra.
    capital R equals open bracket 1 plus or minus 5 close bracket divided by 2
    From 6.

    """
}

test "a solution may have other letters, and a likely mistake" with scenarios {
  input = """
    Ana: y = 1 + 2x
    Ben: 2(x + 0.5) = y
    Cy: = 2x+1
    Di: y = 2x - 1
    Eve: 2x - 1 or y = -1 + 2x
    Fay: y = ±(2x + 1)
    Gus: y = 2x or y = 1
    Hal: y - 1 = 2x

    """

  expect output("--solve y --model 'y = 2x + 1'", input) == """
    8 answers: 4 groups, 1 unreadable.
    Model: y equals 2 x plus 1
    Matched by 3 answers.

    Group 1: 3 answers.
    Matches the model.
    equals 2 x plus 1
    From Ana, Ben, Cy.

    Group 2: 2 answers.
    Likely mistake: flipped the sign of 1.
    y equals 2 x minus 1
    From Di, Eve.

    Group 3: 1 answer.
    Partly right: 1 of 1 solution, and 1 extra.
    y equals plus or minus open bracket 2 x plus 1 close bracket
    From Fay.

    Group 4: 1 answer.
    Differs from the model.
    y equals 2 x or y equals 1
    From Gus.

    Unreadable: 1 answer.
    Reason: it is not a plain solution.
    y minus 1 equals 2x
    From Hal.

    """
}

test "likely mistakes are only looked for in a list of one solution" with scenarios {
  input = """
    Ana: x = -2/3
    Ben: 1.5 = x
    Cy: x = ±2/3
    Di: 4/6; 2/3
    Eve: 3/2 or 1

    """

  expect output("--solve x --model 'x = 2/3'", input) == """
    5 answers: 5 groups.
    Model: x equals 2 divided by 3
    Matched by 1 answer.

    Group 1: 1 answer.
    Likely mistake: flipped the sign of the whole answer.
    x equals minus 2 divided by 3
    From Ana.

    Group 2: 1 answer.
    Likely mistake: inverted the fraction 2 divided by 3.
    1.5 equals x
    From Ben.

    Group 3: 1 answer.
    Partly right: 1 of 1 solution, and 1 extra.
    x equals plus or minus 2 divided by 3
    From Cy.

    Group 4: 1 answer.
    Matches the model.
    4 divided by 6 semicolon 2 divided by 3
    From Di.

    Group 5: 1 answer.
    Differs from the model.
    3 divided by 2 or 1
    From Eve.

    """
}

test "answers that say there's no solution share a group, which is shown as typed" with scenarios {
  input = """
    No real solutions
    n = 0
    None
    no solutions
    0 = n
    n = 1 or n = -1

    """

  expect output("--solve n --model 'no solution'", input) == """
    6 answers: 3 groups.
    Model: no solution
    Matched by 3 answers.

    Group 1: 3 answers.
    Matches the model.
    None
    From lines 1, 3, 4.

    Group 2: 2 answers.
    Differs from the model.
    n equals 0
    From lines 2, 5.

    Group 3: 1 answer.
    Differs from the model.
    n equals 1 or n equals minus 1
    From line 6.

    """
}

test "without --solve, nothing is read as a list of solutions" with scenarios {
  input = """
    Ana: +-3
    Ben: x = -3
    Cy: ±3
    Di: 2,5

    """

  expect output("--as-typed --model=-3", input) == """
    4 answers: 1 group, 3 unreadable.
    Model: -3
    Matched by 1 answer.

    Group 1: 1 answer.
    Matches the model.
    +-3
    From Ana.

    Unreadable: 1 answer.
    Reason: it has an equals sign.
    x = -3
    From Ben.

    Unreadable: 1 answer.
    Reason: it has an unknown symbol.
    ±3
    From Cy.

    Unreadable: 1 answer.
    Reason: it has an unknown symbol.
    2,5
    From Di.

    """
}

test mark_for {
  "±3", "-3, 3", x          => "Matches the model."
  "0", "±0", x              => "Matches the model."
  "x\t=\t1\tor 2", "2;1", x => "Matches the model."
  "2", "-2, -2", x          => "Likely mistake: flipped the sign of the whole answer."
  "0, 2", "-2, 0", x        => "Likely mistake: flipped the sign of the whole answer."
  "1, 2", "-1", x           => "Differs from the model."
  "x = 2/3", "1.5, 3/2", x  => "Likely mistake: inverted the fraction 2/3."
  "π + 1 = x", "1", x       => "Likely mistake: left out π."
  "2/3", "3/2, 1", x        => "Differs from the model."
  "2/3, 2/3", "3/2", x      => "Differs from the model."
  "2/3 ± 0", "3/2", x       => "Differs from the model."
  "1, 2, 2", "1, 1", x      => "Partly right: 1 of 2 solutions."
  "1, 1", "±1, 3, 3", x     => "Partly right: 1 of 1 solution, and 2 extra."
  "0", "none", x            => "Differs from the model."
}

// These are a formula, its solutions and how it's spoken. They overlap, so lists often do too.
table Root | text: Str   | values: (Int, Int) | spoken: Str {
  zero     | "y - y"     | (0, 0)             | "y minus y"
  one      | "1"         | (1, 1)             | "1"
  two      | "4/2"       | (2, 2)             | "4 divided by 2"
  less_one | "1+-2"      | (-1, -1)           | "1 plus minus 2"
  less_two | "−2.0"      | (-2, -2)           | "minus 2.0"
  ones     | "+-1"       | (1, -1)            | "plus or minus 1"
  twos     | "±2"        | (2, -2)            | "plus or minus 2"
  evens    | "(1 +/- 1)" | (2, 0)             | "open bracket 1 plus or minus 1 close bracket"
}

// The formula goes in place of the underscore.
table Frame | text: Str | spoken: Str {
  alone     | "_"       | "_"
  equals    | "=_"      | "equals _"
  named     | "x = _"   | "x equals _"
  reversed  | "_=x"     | "_ equals x"
}

table Link  | text: Str | spoken: Str {
  comma     | ", "      | " comma "
  semicolon | ";"       | " semicolon "
  word_or   | " Or "    | " or "
  word_and  | " and "   | " and "
  comma_or  | ",or "    | " comma or "
  comma_and | " , AND " | " comma and "
}

// The first place's link isn't used.
data Place { link: Link, frame: Frame, root: Root }
type Places = List<Place> where it.size <= 4

fn typed_and_spoken(places: Places) -> (Text, Text) {
  if places.is_empty() { return ("No solutions", "No solutions") }
  var typed = "", spoken = ""
  for i, place in places {
    if i > 0 {
      typed.add(place.link.text)
      spoken.add(place.link.spoken)
    }

    typed.add(place.frame.text.replace("_", place.root.text))
    spoken.add(place.frame.spoken.replace("_", place.root.spoken))
  }

  (typed, spoken)
}

fn plain_solutions(places: Places) -> Set<Int> {
  Set.of(places.flat_map(place => [place.root.values.0, place.root.values.1]))
}

// This leaves out the likely mistakes that only a model of one formula has.
fn plain_mark(wanted: Set<Int>, given: Set<Int>) -> Text {
  if given == wanted { return "Matches the model." }
  if given == Set.of(wanted.map(value => -value)) {
    return "Likely mistake: flipped the sign of the whole answer."
  }

  (shared, extra) = (given.intersection(wanted).size, given.difference(wanted).size)
  if shared == 0 { return "Differs from the model." }
  "Partly right: {shared} of {counted(wanted.size, "solution")}"
    + if extra == 0 { "." } else { ", and {extra} extra." }
}

test "lists are grouped, marked and spoken as a plain version says" (
  wanted: Places,
  class: [Places],
) {
  (model_text, model_words) = typed_and_spoken(wanted)
  answers = class.map(typed_and_spoken)
  positions = List.filled_by(class.size, i => i)
  input = positions.map(i => "S{i}: {answers[i].0}").join("\n")
  report = report_for(input, :spoken, model_text, x)
  expect report.lines()[1] == "Model: {model_words}"

  is_one_formula = wanted is [only] and only.root.values.0 == only.root.values.1
  for places in class {
    given = plain_solutions(places)
    members = positions.filter(i => plain_solutions(class[i]) == given)
    shortest = members.min_by(i => answers[i].0.char_count()) else panic("it's a member itself")
    block = "\n{answers[shortest].1}\nFrom {members.map(i => "S{i}").join(", ")}.\n"
    expect report.contains(block)

    mark = plain_mark(plain_solutions(wanted), given)
    may_be_a_slip = is_one_formula and given.size == 1 and mark == "Differs from the model."
    if not may_be_a_slip { expect report.contains("\n{mark}{block}") }
  }
}

const list_pieces = [
  "x", "=", "2", "y", "±", "+", "-", "/", "^", ",", ";", "or", "(", ")", "π", " ",
]

test "any short run of pieces is either unreadable, or can be spoken and matches itself" {
  first = list_pieces[each(0..list_pieces.size)]
  var unreadable = List<Text>()
  for text in runs_of(first, list_pieces) {
    report = report_for("A: {text}", :spoken, text, x) catch Problem(_) {
      unreadable.push("A: {text}")
      continue
    }

    expect (text, report.lines()[2]) == (text, "Matched by 1 answer.")
  }

  expect report_for(unreadable.join("\n"), :spoken, none, x).contains(" answers: 0 groups, ")
}
