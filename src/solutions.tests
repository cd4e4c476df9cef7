import server/scenarios
import ./plain { x }
import ./tool { output }

fn for_x(text: Str) -> List<Text> { formulas(text, Reading.strict(x)) }

test for_x {
  "3"                       => ["3"]
  "x=1;= 2; 3 = x"          => ["1", "2", "3"]
  "x = -2 OR x = -3"        => ["-2", "-3"]
  "0, -2, aNd -3,or 4"      => ["0", "-2", "-3", "4"]
  "-3,-2"                   => ["-3", "-2"]
  "2,.5 ,y²,3"              => ["2", ".5", "y²", "3"]
  "2or-3and(4)orπ"          => ["2", "-3", "(4)", "π"]
  "2 orb + nor + band"      => ["2 orb + nor + band"]
  "(1) or [2] or \{3}; 4"   => ["(1)", "[2]", "\{3}", "4"]
  "x\u{a0}=1,\u{200b} or 2" => ["1", "2"]
}

test "a comma between digits is unclear" {
  expect for_x(each("2,5", "x = 1,000", "1, 2 or 0.9,9")) fails :unclear_comma
}

test "any other equals sign is not plain" {
  place = each("2x = 6", "X = 3", "3 = y", "x = 6/2 = 3", "x == 3", "x = 3 = x", "= 3 = x", "3 =")
  expect for_x(each(place, "1 or {place}", "{place}; 1")) fails :not_plain
}

test "a formula that has the unknown is not plain" {
  expect for_x(each("x", "x = x", "x = 2x - 3", "0x = x", "1, x^0")) fails :not_plain
}

test "the letters of pi or of a function aren't the unknown" {
  name = each("p", "P", "i")
  unknown = tokens.letter_named(name) else panic("it's a letter")
  expect formulas("{name} = pi + Pi", Reading.strict(unknown)) == ["pi + Pi"]
  expect for_x("x = exp(2)") fails :function
}

test "a separator inside brackets is not plain" {
  expect for_x(each("(2 or -3)", "x = \{2, 3}", "[2; 3]", "((1) and 2)", "(2, 3")) fails :not_plain
}

test "an empty place has something missing, unless it's the whole answer" {
  text =
    each("x = 2 or", "and 2", "2,", "2,, 3", "2; or 3", "2 or, 3", "2 or and 3", "x =", "=", ";")
  expect for_x(text) fails :missing_operand
  expect for_x(each("", " \u{a0}")) fails :blank
}

test "each list that can't be read is given its reason" with scenarios {
  input = """
    Ana: x = 2,5
    Ben: 2x = 6
    Cy: X = 3
    Di: x = 6/2 = 3
    Eve: x = 2x - 3
    Fay: x = ±1 ± 2
    Gus: (2 or -3)
    Hal: x = 2 or
    Ida: x = 3 or x = sqrt(2)
    Jo: x = 3 or x = 1/(2 ± 2)
    Kit: x = 2\tx = 3
    Lu:\u{20}
    Mo: x = 2, 5

    """

  expect output("--solve x --as-typed", input) == """
    13 answers: 1 group, 12 unreadable.

    Group 1: 1 answer.
    x = 2, 5
    From Mo.

    Unreadable: 1 answer.
    Reason: a comma between digits is unclear.
    x = 2,5
    From Ana.

    Unreadable: 1 answer.
    Reason: it is not a plain solution.
    2x = 6
    From Ben.

    Unreadable: 1 answer.
    Reason: it is not a plain solution.
    X = 3
    From Cy.

    Unreadable: 1 answer.
    Reason: it is not a plain solution.
    x = 6/2 = 3
    From Di.

    Unreadable: 1 answer.
    Reason: it is not a plain solution.
    x = 2x - 3
    From Eve.

    Unreadable: 1 answer.
    Reason: it is not a plain solution.
    x = ±1 ± 2
    From Fay.

    Unreadable: 1 answer.
    Reason: it is not a plain solution.
    (2 or -3)
    From Gus.

    Unreadable: 1 answer.
    Reason: a number or a letter is missing.
    x = 2 or
    From Hal.

    Unreadable: 1 answer.
    Reason: it uses a function.
    x = 3 or x = sqrt(2)
    From Ida.

    Unreadable: 1 answer.
    Reason: it always divides by zero.
    x = 3 or x = 1/(2 ± 2)
    From Jo.

    Unreadable: 1 answer.
    Reason: it has more than one column.
    x = 2 x = 3
    From Kit.

    Unreadable: 1 answer.
    Reason: it is blank.
    From Lu.

    """
}

test "a plus-or-minus makes two solutions, with a plus there and with a minus" {
  sign = each("±", "+/-")
  expect for_x("x = {sign}3 + 1") == ["+3 + 1", "-3 + 1"]
  expect for_x("(π {sign} 1)/2 = x or 2^{sign}1") == ["(π + 1)/2", "(π - 1)/2", "2^+1", "2^-1"]
  expect for_x("+{sign}3; {sign}-3") == ["++3", "+-3", "+-3", "--3"]
}

test "so does +-, but only at the start of a formula" {
  expect for_x("+-1, x = +- 2 or +-3+-4 = x") == ["+1", "-1", "+ 2", "- 2", "+3+-4", "-3+-4"]
  text = each("1+-4", "(+-3)", "+ -3", "+−3", "-+3")
  expect for_x(text) == [text]
}

test "a second plus-or-minus is not plain" {
  expect for_x("x = {each("±", "+/-", "+-")}{each("1 ", "")}{each("±", "+/-")}2") fails :not_plain
}

test "five whole answers are the empty list, in any case and with any spaces" {
  expect for_x(each("NONE", "No solution", " no\u{a0}solutions ", "no  Real\tsolutions")) == []
  expect for_x(each("no real solution", "No REAL\u{a0} solution")) == []
}

test "as part of an answer, their words are only letters" {
  expect for_x("x = none") == ["none"]
  expect for_x("2 or no solution") fails :words
}

test "\"no real solution\" is the empty list, but other near misses aren't" with scenarios {
  input = """
    Ana: No real solution
    Ben: none
    Cy: x = none
    Di: x = +−3
    Eve: -3

    """

  expect output("--as-typed --solve x --model 'no real solution'", input) == """
    5 answers: 3 groups.
    Model: no real solution
    Matched by 2 answers.

    Group 1: 2 answers.
    Matches the model.
    none
    From Ana, Ben.

    Group 2: 2 answers.
    Differs from the model.
    -3
    From Di, Eve.

    Group 3: 1 answer.
    Differs from the model.
    x = none
    From Cy.

    """
}

test "five letters side by side are words, in either case and wherever they stand" {
  (before, after) = (each("", "0 ", "x = 2", "1 or (", "π"), each("", "²", " = x", ", 3", "é"))
  expect for_x(
    "{before}{each("twice", "ZAzaZ", "pirhk", "apipi", "nosolution")}{after}"
  ) fails :words
}

test "four are still a product, and only a letter from a to z makes a run longer" {
  text = each("2pirh", "ABCD", "pipi", "abcd efgh", "abcdπefgh", "abcd²efgh", "abcd[efgh]")
  expect for_x(text) == [text]
}

test "with --solve, words don't vanish after a zero" with scenarios {
  input = """
    Ana: 0
    Ben: 0 solutions
    Cy: x = 0 is impossible
    Dimitri: x = 0
    Eve: No solutions
    Fay: x = 2pirh
    Gus: all real numbers
    Hal: 0 solutions
    Ida: 0 Twice

    """

  expect output("--solve x --model 0", input) == """
    9 answers: 3 groups, 5 unreadable.
    Model: 0
    Matched by 2 answers.

    Group 1: 2 answers.
    Matches the model.
    0
    From Ana, Dimitri.

    Group 2: 1 answer.
    Differs from the model.
    No solutions
    From Eve.

    Group 3: 1 answer.
    Differs from the model.
    x equals 2 pi r h
    From Fay.

    Unreadable: 2 answers.
    Reason: it has words in it.
    0 solutions
    From Ben, Hal.

    Unreadable: 1 answer.
    Reason: it has words in it.
    x equals 0 is impossible
    From Cy.

    Unreadable: 1 answer.
    Reason: it has words in it.
    all real numbers
    From Gus.

    Unreadable: 1 answer.
    Reason: it has words in it.
    0 Twice
    From Ida.

    """
}
