import server/scenarios
import ./plain { Tree, letter, runs_of, x }
import ./problem { Problem }
import ./tool { output, output_for_file, report_for }
import ./unreadable_speech

// Which capitals are forgiven

// An empty name means that there's no letter to solve for.
fn forgiven_for(model_text: Str?, name: Str = "") -> Forgiven {
  Question.new(model_text, tokens.letter_named(name), from_phones: true).reading.forgiven
}

const alphabet = "ABCDEFGHIJKLMNOPQRSTUVWXYZ"

fn forgiven_capitals(model_text: Str?, name: Str) -> Text {
  forgiven = forgiven_for(model_text, name)
  var found = ""
  for capital in alphabet.char_list() {
    if forgiven.read(letter(capital)) != letter(capital) { found.push_char(capital) }
  }

  found
}

test forgiven_capitals {
  "x + 1", ""              => "X"
  "R - r", ""              => ""
  "Az + aZ + b", ""        => "B"
  "pi h(R^2 - r^2)", ""    => "H"
  "Pi + π + p", ""         => "P"
  "i p", ""                => "IP"
  "a - a + b^0 + 0c", ""   => "ABC"
  "7", ""                  => ""
  none, "n"                => "N"
  none, "N"                => ""
  "y = x + 1", "y"         => "XY"
  "X + a", "x"             => "A"
  "x + a", "X"             => "A"
  "x = a or x = ±b", "x"   => "ABX"
  "a and 2, or A; b", "x"  => "BX"
  "no real solutions", "x" => "X"
}

test "each capital is read as its own small letter, and any other letter as itself" {
  capital = Char(alphabet[each(0..26)])
  small = capital.lower_ascii()
  forgiven = forgiven_for("{small} + π")
  for typed in "{alphabet.lower_ascii()}{alphabet}π".char_list() {
    expect forgiven.read(letter(typed)) == letter(if typed == capital { small } else { typed })
  }
}

test "without --phones, a capital is another letter" with scenarios {
  input = """
    Ana: X + 1
    Ben: x + 1

    """

  expect output("--as-typed --model 'x + 1'", input) == """
    2 answers: 2 groups.
    Model: x + 1
    Matched by 1 answer.

    Group 1: 1 answer.
    Differs from the model.
    X + 1
    From Ana.

    Group 2: 1 answer.
    Matches the model.
    x + 1
    From Ben.

    """
}

test "a capital that the question has isn't forgiven, and pi has no p" with scenarios {
  input = """
    Ana: H pi(R^2 - r^2)
    Ben: R^2 pi h - r^2 pi h
    Cy: Pi h(R + r)(R - r)
    Di: R - r
    Eve: 0
    Fay: P + h
    Gus: p + h

    """

  expect output("--phones --as-typed --model 'pi h(R^2 - r^2)'", input) == """
    7 answers: 5 groups.
    Model: pi h(R^2 - r^2)
    Matched by 3 answers.

    Group 1: 3 answers.
    Matches the model.
    H pi(R^2 - r^2)
    From Ana, Ben, Cy.

    Group 2: 1 answer.
    Differs from the model.
    R - r
    From Di.

    Group 3: 1 answer.
    Differs from the model.
    0
    From Eve.

    Group 4: 1 answer.
    Differs from the model.
    P + h
    From Fay.

    Group 5: 1 answer.
    Differs from the model.
    p + h
    From Gus.

    """
}

// Formulas

test "with --phones, a capital is forgiven, and is still spoken" with scenarios {
  input = """
    Ana: X^2 + 5x + 6
    Ben: (x + 2)(x + 3)
    3. X^2+5x+6
    Di: x^2 - 5x + 6
    Eve\tX^2 - 5x + 6
    Y + 1
    Gus: y + 1
    Xavier: X = 2

    """

  expect output("--phones --model 'x^2 + 5x + 6'", input) == """
    8 answers: 4 groups, 1 unreadable.
    Model: x squared plus 5 x plus 6
    Matched by 3 answers.

    Group 1: 3 answers.
    Matches the model.
    capital X squared plus 5 x plus 6
    From Ana, Ben, 3.

    Group 2: 2 answers.
    Likely mistake: flipped the sign of 5 x.
    x squared minus 5 x plus 6
    From Di, Eve.

    Group 3: 1 answer.
    Differs from the model.
    capital Y plus 1
    From line 6.

    Group 4: 1 answer.
    Differs from the model.
    y plus 1
    From Gus.

    Unreadable: 1 answer.
    Reason: it has an equals sign.
    capital X equals 2
    From Xavier.

    """
}

test "with --phones, a capital is forgiven wherever it stands" with scenarios {
  input = """
    Ana: X^2 + 5X + 6
    Ben: 6 + 5X + X^2
    Cy: (X + 2)(x + 3)
    Di: X + X
    Eve: 2X
    Fay: X - X
    Gus: 0
    Hal: 1/(X - x)
    Ida: 2Y
    Jo: 2y

    """

  expect output("--phones --model '(x+2)(x+3)'", input) == """
    10 answers: 5 groups, 1 unreadable.
    Model: open bracket x plus 2 close bracket times open bracket x plus 3 close bracket
    Matched by 3 answers.

    Group 1: 3 answers.
    Matches the model.
    capital X squared plus 5 capital X plus 6
    From Ana, Ben, Cy.

    Group 2: 2 answers.
    Differs from the model.
    2 capital X
    From Di, Eve.

    Group 3: 2 answers.
    Differs from the model.
    0
    From Fay, Gus.

    Group 4: 1 answer.
    Differs from the model.
    2 capital Y
    From Ida.

    Group 5: 1 answer.
    Differs from the model.
    2 y
    From Jo.

    Unreadable: 1 answer.
    Reason: it always divides by zero.
    1 divided by open bracket capital X minus x close bracket
    From Hal.

    """
}

test "a forgiven capital never makes pi" with scenarios {
  input = """
    Ana: PI + R - r
    Ben: R - r + I*P
    Cy: pI - r + R
    Di: Pi + R - r
    Eve: R - r + pi
    Fay: PI + r - R

    """

  expect output("--phones --as-typed --model 'p*i + R - r'", input) == """
    6 answers: 3 groups.
    Model: p*i + R - r
    Matched by 3 answers.

    Group 1: 3 answers.
    Matches the model.
    PI + R - r
    From Ana, Ben, Cy.

    Group 2: 2 answers.
    Differs from the model.
    Pi + R - r
    From Di, Eve.

    Group 3: 1 answer.
    Differs from the model.
    PI + r - R
    From Fay.

    """
}

// Lists of solutions

test "a list with a forgiven capital is marked as any other is" with scenarios {
  input = """
    Ana: X = -2 or x = -3
    Ben: x = -3 or x = -2
    Cy: X=-3,-2
    Di: X = -2
    Eve: X = 2 or x = 3
    Fay: X + 2 = 0
    Gus: Y = -2

    """

  expect output_for_file("--phones --solve x --model '-2, -3'", input) == """
    7 answers: 3 groups, 2 unreadable.
    Model: minus 2 comma minus 3
    Matched by 3 answers.

    Group 1: 3 answers.
    Matches the model.
    capital X equals minus 3 comma minus 2
    From Ana, Ben, Cy.

    Group 2: 1 answer.
    Partly right: 1 of 2 solutions.
    capital X equals minus 2
    From Di.

    Group 3: 1 answer.
    Likely mistake: flipped the sign of the whole answer.
    capital X equals 2 or x equals 3
    From Eve.

    Unreadable: 1 answer.
    Reason: it is not a plain solution.
    capital X plus 2 equals 0
    From Fay.

    Unreadable: 1 answer.
    Reason: it is not a plain solution.
    capital Y equals minus 2
    From Gus.

    """
}

test "with --phones, each solution may name the unknown by its capital" with scenarios {
  input = """
    Ana: X = -2 or X = -3
    Ben: x = -3 and X = -2
    Cy: -2 = X
    Di: x = 2X

    """

  expect output("--phones --solve x --model '-2, -3'", input) == """
    4 answers: 2 groups, 1 unreadable.
    Model: minus 2 comma minus 3
    Matched by 2 answers.

    Group 1: 2 answers.
    Matches the model.
    capital X equals minus 2 or capital X equals minus 3
    From Ana, Ben.

    Group 2: 1 answer.
    Partly right: 1 of 2 solutions.
    minus 2 equals capital X
    From Cy.

    Unreadable: 1 answer.
    Reason: it is not a plain solution.
    x equals 2 capital X
    From Di.

    """
}

test "a capital in a list is forgiven even if that makes the list unreadable" with scenarios {
  input = """
    Ana: X = ±A
    Ben: A or -a = X
    Cy: X + 1
    Di: X = 1/(A - a)

    """

  expect output("--phones --solve x --model 'x = ±a'", input) == """
    4 answers: 1 group, 2 unreadable.
    Model: x equals plus or minus a
    Matched by 2 answers.

    Group 1: 2 answers.
    Matches the model.
    capital X equals plus or minus capital A
    From Ana, Ben.

    Unreadable: 1 answer.
    Reason: it is not a plain solution.
    capital X plus 1
    From Cy.

    Unreadable: 1 answer.
    Reason: it always divides by zero.
    capital X equals 1 divided by open bracket capital A minus a close bracket
    From Di.

    """
}

test "the unknown's capital is forgiven, and so is that of a letter in the model" with scenarios {
  input = """
    Y = x + 1
    X + 1 = y
    X + 1
    Y = x - 1

    """

  expect output("--phones --as-typed --solve y --model 'y = x + 1'", input) == """
    4 answers: 2 groups.
    Model: y = x + 1
    Matched by 3 answers.

    Group 1: 3 answers.
    Matches the model.
    X + 1
    From lines 1, 2, 3.

    Group 2: 1 answer.
    Likely mistake: flipped the sign of 1.
    Y = x - 1
    From line 4.

    """
}

test "--phones needs no model if there's a letter to solve for" with scenarios {
  input = """
    N = 3
    n = 6/2
    No solution

    """

  expect output("--phones --solve n", input) == """
    3 answers: 2 groups.

    Group 1: 2 answers.
    capital N equals 3
    From lines 1, 2.

    Group 2: 1 answer.
    No solution
    From line 3.

    """
}

// What is shown as it was typed

test "with --phones, unreadable answers are listed together only if they were typed alike" {
  report = report_for("X +\nx +\nX +", :as_typed, "x", none, from_phones: true)
  expect report.contains("\nX +\nFrom lines 1, 3.\n") and report.contains("\nx +\nFrom line 2.\n")
}

test "with --phones, names and the model keep their capitals" {
  expect report_for("X: None\nN: N = 1", :spoken, "No solution", letter('n'), from_phones: true)
    == """
      2 answers: 2 groups.
      Model: No solution
      Matched by 1 answer.

      Group 1: 1 answer.
      Matches the model.
      None
      From X.

      Group 2: 1 answer.
      Differs from the model.
      capital N equals 1
      From N.

      """
}

// Generated answers

const phone_pieces = ["x", "X", "p", "i", "I", "R", "2", "=", "±", "+", ",", "(", ")", " "]

// Makes each X, P and I small. A space keeps an i that was a capital from making pi.
fn retyped(typed: Str) -> Text {
  typed
    .replace("X", "x")
    .replace("PI", "p i")
    .replace("pI", "p i")
    .replace("P", "p")
    .replace("I", "i")
}

test "with --phones, an answer is marked as if it were retyped, and is heard as it was typed" {
  // Each question has x, p and i only as small letters, r in both ways, and no y.
  (model_text, unknown): (Str, Letter?) = each(("x + p + 0irR", none), ("p + 2, irR", x))
  first = each("X", "P", "R", "Y", "x", "2")
  for typed in runs_of(first, phone_pieces) {
    usual = report_for("A: {retyped(typed)}", :spoken, model_text, unknown)
    (mark, words) = (usual.lines()[5], usual.lines()[6])
    heard = if mark.starts_with("Reason: ") {
      unreadable_speech.speak(typed)
    } else {
      with_capitals(words, typed)
    }

    expect (typed, report_for("A: {typed}", :spoken, model_text, unknown, from_phones: true))
      == (typed, usual.replace("\n{words}\nFrom A.", "\n{heard}\nFrom A."))
  }
}

// Says "capital" before each x, p and i that was typed as one.
fn with_capitals(spoken: Str, typed: Str) -> Text {
  letters = typed.replace("Pi", "").replace("pi", "").char_list()
  var left = letters.filter(char => char.lower_ascii() is 'x' | 'p' | 'i').reversed()
  var words = List<Text>()
  for word in spoken.words() {
    is_capital = word is "x" | "p" | "i" and left.pop() is some('A'..='Z')
    words.push(if is_capital { "capital {word.upper_ascii()}" } else { word })
  }

  words.join(" ")
}

test "a phone's capital never costs a right answer its mark" {
  unknown: Letter? = each(none, x)
  small = each("x", "p", "i", "a")
  for ending in runs_of("", phone_pieces) {
    (right, capital) = ("{small}{ending}", small.upper_ascii())
    if ending.contains(capital) { continue }
    class = "A: {right}\nB: {capital}{ending}\n3. {capital}{ending}\n {capital}{ending}"
      + "\n{right.replace("pi", "π").replace(small, capital).replace("Pi", "P i")}"
    report = report_for(class, :spoken, right, unknown, from_phones: true) catch Problem(_) {
      continue
    }

    expect (right, report.lines()[2]) == (right, "Matched by 5 answers.")
  }
}

test "with --phones, readable answers that are equal as typed share a group" (a: Tree, b: Tree) {
  unknown: Letter? = each(none, letter('z'))
  (p, q) = ("{a.typed()}", "{b.typed()}")
  class = ["{p} + {q}", "{q} + {p}", "X - X + {q} + {p}", "({p}) + ({q})", "PI + {p} + {q} - I*P"]
  totals = report_for(class.join("\n"), :spoken, "x + p*i", unknown, from_phones: true).lines()[0]
  expect totals is "5 answers: 1 group." | "5 answers: 0 groups, 5 unreadable."
}
