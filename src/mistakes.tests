import random
import server/scenarios
import ./capitals
import ./parser
import ./plain { Tree }
import ./sampling { Sample }
import ./tool { mark_for, output, report_for }

// These are the kinds of mistake, without the places where they are made.
type Slip =
  | term_sign
  | term_left_out
  | term_by_term
  | signed_by_term
  | first_term_only
  | minus_on_first_term
  | upside_down

// A new kind of mistake won't compile without a row here, and so one in `slip_case`.
table slip_of(mistake: Mistake) -> Slip {
  :term_sign(_)           => :term_sign
  :term_left_out(_)       => :term_left_out
  :term_by_term(_)        => :term_by_term
  :signed_by_term(_)      => :signed_by_term
  :first_term_only(_)     => :first_term_only
  :minus_on_first_term(_) => :minus_on_first_term
  :upside_down(_)         => :upside_down
}

// Expects that the mistakes of one kind lead to just these answers, in this order.
fn expect_answers(text: Str, slip: Slip, answers: [Str]) {
  var rng = random.new(1)
  sample = Sample.draw(edit rng, capitals.none_forgiven)
  model = parser.parse(text)
  found = likely(model).filter(mistake => slip_of(mistake) == slip)
  expect found.map(mistake => sample.key(mistake.steps(model)))
    == answers.map(answer => sample.key(parser.parse(answer).steps))
}

// Every slip

// Gives a model, an answer with the slip in it, and what the teacher should be told.
table slip_case(slip: Slip) -> (Str, Str, Str) {
  :term_sign           => ("x - 2y + 1", "x + 2y + 1", "flipped the sign of 2y")
  :term_left_out       => ("x - 2y + 1", "x + 1", "left out 2y")
  :term_by_term        => ("1 + (a - b)^2", "1 + a^2 - b^2", "took the power of each term in (a - b)^2")
  :signed_by_term      => ("1 + (a - b)^2", "1 + a^2 + b^2", "took the power of each term in (a - b)^2")
  :first_term_only     => ("y + 3(x - 4)", "y + 3x - 4", "multiplied only the first term in 3(x - 4)")
  :minus_on_first_term => ("y - 3(x - 4)", "y - 3x - 4", "multiplied only the first term in 3(x - 4)")
  :upside_down         => ("1 + x/3", "1 + 3/x", "inverted the fraction x/3")
}

test "each kind of mistake is described, with the part of the model that it's in" {
  (model_text, answer, description) = slip_case(each(Slip.all))
  expect report_for(answer, :as_typed, model_text) == """
    1 answer: 1 group.
    Model: {model_text}
    Matched by 0 answers.

    Group 1: 1 answer.
    Likely mistake: {description}.
    {answer}
    From line 1.

    """
}

test "every mistake leaves exactly one value on the stack" (tree: Tree) {
  model = parser.parse(tree.typed())
  for mistake in likely(model) { expect plain.is_well_formed(mistake.steps(model)) }
}

test "a mistake that always divides by zero doesn't hide the ones after it" {
  expect report_for("2x", :as_typed, "1/(x + x)").contains("inverted the fraction 1/(x + x).\n")
}

// Signs, terms, powers and fractions

test "the whole answer's sign is flipped" {
  expect report_for("1 - x", :as_typed, "x - 1") == """
    1 answer: 1 group.
    Model: x - 1
    Matched by 0 answers.

    Group 1: 1 answer.
    Likely mistake: flipped the sign of the whole answer.
    1 - x
    From line 1.

    """
}

test "a term's sign is flipped" {
  expect_answers("a - 2b + c", :term_sign, ["a + 2b + c", "-a - 2b + c", "a - 2b - c"])
  expect_answers("a - (b + c)", :term_sign, ["a - b + c", "a + b - c", "a + b + c", "-a - b - c"])
}

test "a flipped sign inside a square is blamed on the second term" with scenarios {
  expect output("--model (x+3)^2", "(x-3)^2").contains("the sign of 3.\n")
}

test "if a flipped sign and another mistake give one answer, the sign is blamed" {
  // Leaving out 2x gives y - x, and so does flipping the sign of the x that's added.
  expect report_for("y - x", :as_typed, "y + 2x - 2x + x").contains("flipped the sign of x.\n")
}

test "a term is left out" {
  expect_answers("x^2 + 2x + 1", :term_left_out, ["x^2 + 1", "2x + 1", "x^2 + 2x"])
  expect_answers("3(x - 0.5)", :term_left_out, ["3x", "-1.5"])
}

test "a power is taken term by term" {
  expect_answers("1 + (2a - b + c)^2 y", :term_by_term, ["1 + (4a^2 - b^2 + c^2)y"])
  expect_answers("1 + (2a - b + c)^2 y", :signed_by_term, ["1 + (4a^2 + b^2 + c^2)y"])
  expect_answers("(ab)^2", :term_by_term, [])
}

test "a fraction is inverted" { expect_answers("1 + 2x/3", :upside_down, ["1 + 3/(2x)"]) }

test "a slip in a power or a fraction is spoken with its part of the model" with scenarios {
  input = """
    Ana: (a^2 - b^2)/3
    Ben: a²/3 + b²/3
    Cy: 3/(a - b)^2
    Di: (b - a)**2 ÷ 3

    """

  expect output("--model '(a - b)^2/3'", input) == """
    4 answers: 4 groups.
    Model: open bracket a minus b close bracket squared divided by 3
    Matched by 1 answer.

    Group 1: 1 answer.
    Likely mistake: took the power of each term in open bracket a minus b close bracket squared.
    open bracket a squared minus b squared close bracket divided by 3
    From Ana.

    Group 2: 1 answer.
    Likely mistake: took the power of each term in open bracket a minus b close bracket squared.
    a squared divided by 3 plus b squared divided by 3
    From Ben.

    Group 3: 1 answer.
    Likely mistake: inverted the fraction open bracket a minus b close bracket squared divided by 3.
    3 divided by open bracket a minus b close bracket squared
    From Cy.

    Group 4: 1 answer.
    Matches the model.
    open bracket b minus a close bracket squared divided by 3
    From Di.

    """
}

// A factor that reaches only the first term

test "a factor reaches only the first term" {
  expect_answers("y + 3(2x - 4 + z)", :first_term_only, ["y + 6x - 4 + z"])
  expect_answers("-2(x + 3)", :first_term_only, ["-2x + 3"])
}

test "so does one straight after the bracket, with or without the factors after it" {
  expect_answers("(a + b)(c + d)", :first_term_only, ["(a + b)c + d", "a(c + d) + b"])
  expect_answers("(a + b)hk", :first_term_only, ["(ah + b)k", "ahk + b"])
  expect_answers("1/2(a + b)h", :first_term_only, ["(a/2 + b)h", "(ah + b)/2"])
  expect_answers("-(a + b)h", :first_term_only, ["-ah - b"])
  expect_answers(each("1/(a + b)h", "(a + b)^2 h", "(a + b)/2h"), :first_term_only, [])
}

test "a factor after the bracket may reach only the first term" with scenarios {
  input = """
    Ana: ah + b
    Ben: b + ha
    Cy: ah + bh
    Di: ah

    """

  expect output("--model '(a + b)h'", input) == """
    4 answers: 3 groups.
    Model: open bracket a plus b close bracket times h
    Matched by 1 answer.

    Group 1: 2 answers.
    Likely mistake: multiplied only the first term in open bracket a plus b close bracket times h.
    a h plus b
    From Ana, Ben.

    Group 2: 1 answer.
    Matches the model.
    a h plus b h
    From Cy.

    Group 3: 1 answer.
    Likely mistake: left out b.
    a h
    From Di.

    """
}

test "factors on the two sides of a bracket are separate slips" with scenarios {
  input = """
    Ana: (2a + b)h
    Ben: 2(ah + b)
    Cy: 2ah + b
    Di: 2ah + 2bh

    """

  expect output("--as-typed --model '2(a + b)h'", input) == """
    4 answers: 4 groups.
    Model: 2(a + b)h
    Matched by 1 answer.

    Group 1: 1 answer.
    Likely mistake: multiplied only the first term in 2(a + b).
    (2a + b)h
    From Ana.

    Group 2: 1 answer.
    Likely mistake: multiplied only the first term in 2(a + b)h.
    2(ah + b)
    From Ben.

    Group 3: 1 answer.
    Differs from the model.
    2ah + b
    From Cy.

    Group 4: 1 answer.
    Matches the model.
    2ah + 2bh
    From Di.

    """
}

test "a minus before the product reaches only the first term too" {
  expect_answers("5 - 2(x + 3)(y - 4)", :minus_on_first_term, [
    "5 + (-2x + 3)(y - 4)",
    "5 - 2(x + 3)y - 4",
    "5 + 2(-x(y - 4) + 3)",
  ])
  expect_answers("5 - 2(x + 3)/7", :minus_on_first_term, ["5 + (-2x + 3)/7"])
  expect_answers("-(a + b)h", :minus_on_first_term, ["-ah + b"])
  expect_answers(each("2(x + 3) - 5", "-2(x + 3)", "5 - 1/(2(x + 3))"), :minus_on_first_term, [])
}

test "the minus before a product may reach only the first term too" with scenarios {
  input = """
    Ana: 5 - 2x + 3
    Ben: 8 - 2x
    Cy: 5 - 2x - 3
    Di: 11 - 2x
    Eve: -2x - 1

    """

  expect output("--as-typed --model '5 - 2(x + 3)'", input) == """
    5 answers: 4 groups.
    Model: 5 - 2(x + 3)
    Matched by 1 answer.

    Group 1: 2 answers.
    Likely mistake: multiplied only the first term in 2(x + 3).
    8 - 2x
    From Ana, Ben.

    Group 2: 1 answer.
    Likely mistake: multiplied only the first term in 2(x + 3).
    5 - 2x - 3
    From Cy.

    Group 3: 1 answer.
    Likely mistake: flipped the sign of 3.
    11 - 2x
    From Di.

    Group 4: 1 answer.
    Matches the model.
    -2x - 1
    From Eve.

    """
}

test "the minus of a negative factor is part of that factor" with scenarios {
  input = """
    Ana: -2x + 3
    Ben: -2x - 3
    Cy: -2x - 6
    Di: 2x + 6

    """

  expect output("--as-typed --model='-2(x + 3)'", input) == """
    4 answers: 4 groups.
    Model: -2(x + 3)
    Matched by 1 answer.

    Group 1: 1 answer.
    Likely mistake: multiplied only the first term in -2(x + 3).
    -2x + 3
    From Ana.

    Group 2: 1 answer.
    Differs from the model.
    -2x - 3
    From Ben.

    Group 3: 1 answer.
    Matches the model.
    -2x - 6
    From Cy.

    Group 4: 1 answer.
    Likely mistake: flipped the sign of the whole answer.
    2x + 6
    From Di.

    """
}

// Each factor stands beside a bracket, which goes in place of the underscore.
const factors = ["2_", "hk _", "_ h", "_*2", "_ hk", "_ h^2", "_(h + k)"]

// Here the product goes in its place.
const product_settings = ["_", "5 + _", "_ - z", "5 - _", "y - _ + z", "1/(y - _)^2"]

test "a factor that reaches only the first term is named, wherever it and its product stand" {
  factor = factors[each(0..factors.size)]
  setting = product_settings[each(0..product_settings.size)]
  for first in ["a", "a^2", "a/3"] {
    for rest in [" + b", " - 3", " - 2b + c"] {
      product = factor.replace("_", "({first}{rest})")
      slip = factor.replace("_", "({first})") + rest
      named = "Likely mistake: multiplied only the first term in {product}."

      // Without brackets, a minus before the product reaches only the first term too.
      for typed in [slip, "({slip})"] {
        answer = setting.replace("_", typed)
        expect (answer, mark_for(setting.replace("_", product), answer)) == (answer, named)
      }
    }
  }
}

// A bracket as one term

test "a slip in a bracket that begins a sum is named" with scenarios {
  input = """
    Ana: 1 - x
    Ben: -4x
    Cy: 2x + 2
    Di: 4x
    Eve: 2 - x

    """

  expect output("--as-typed --model '(3x + 1) - (x - 1)'", input) == """
    5 answers: 5 groups.
    Model: (3x + 1) - (x - 1)
    Matched by 1 answer.

    Group 1: 1 answer.
    Likely mistake: left out (3x + 1).
    1 - x
    From Ana.

    Group 2: 1 answer.
    Likely mistake: flipped the sign of (3x + 1).
    -4x
    From Ben.

    Group 3: 1 answer.
    Matches the model.
    2x + 2
    From Cy.

    Group 4: 1 answer.
    Likely mistake: flipped the sign of (x - 1).
    4x
    From Di.

    Group 5: 1 answer.
    Likely mistake: left out 3x.
    2 - x
    From Eve.

    """
}

const brackets = ["(a + b)", "[a - b]", "\{a + b - 2e}", "((a + b) - e)", "((a + b))"]

test "a bracket is one term in every slip, wherever it stands in its sum" {
  (bracket, place) = (brackets[each(0..brackets.size)], each(0..3))
  var terms: List<Text> = ["c", "d"]
  terms.insert(place, bracket)
  (sum, rest) = (terms.join(" + "), terms[1..].join(" + "))
  each_squared = terms.map(term => "{term}^2").join(" + ")
  for (model_text, answer, slip) in [
    (sum, sum.replace(bracket, "0"), "left out {bracket}"),
    (sum, sum.replace(bracket, "-{bracket}"), "flipped the sign of {bracket}"),
    ("({sum})^2", each_squared, "took the power of each term in ({sum})^2"),
    ("({sum} - f)^2", "{each_squared} - f^2", "took the power of each term in ({sum} - f)^2"),
    ("({sum} - f)^2", "{each_squared} + f^2", "took the power of each term in ({sum} - f)^2"),
    ("2({sum})", "2{sum}", "multiplied only the first term in 2({sum})"),
    ("({sum})h", "{terms[0]}h + {rest}", "multiplied only the first term in ({sum})h"),
    ("5 - 2({sum})", "5 - 2{sum}", "multiplied only the first term in 2({sum})"),
  ] {
    expect (model_text, mark_for(model_text, answer)) == (model_text, "Likely mistake: {slip}.")
  }
}

test "a bracket that begins a sum hides none of the slips that the sum has without it" {
  (before, after) = each(("", ""), ("(", ")^2"), ("2(", ")"), ("(", ")h"), ("5 - 2(", ")"))
  flat = parser.parse("{before}a - b + c - d{after}")
  text = before + each("(a - b) + c - d", "(a - b + c) - d", "((a - b) + c) - d") + after
  bracketed = parser.parse(text)
  slips = likely(bracketed).map(mistake => mistake.steps(bracketed))
  for mistake in likely(flat) { expect slips.has(mistake.steps(flat)) }
}
