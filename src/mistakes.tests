import random
import ./parser
import ./plain { Tree }
import ./sampling { Sample }

// Expects that the mistakes of one kind lead to just these answers, in this order.
fn expect_answers(text: Str, slip: Slip, answers: [Str]) {
  var rng = random.new(1)
  sample = Sample.draw(edit rng)
  model = parser.parse(text)
  found = likely(model).filter(mistake => mistake.slip == slip)
  expect found.map(mistake => sample.key(mistake.steps(model)))
    == answers.map(answer => sample.key(parser.parse(answer).steps))
}

test "a sign is flipped" {
  expect_answers("x - 1", :whole_sign, ["1 - x"])
  expect_answers("a - 2b + c", :term_sign, ["a + 2b + c", "-a - 2b + c", "a - 2b - c"])
  expect_answers("a - (b + c)", :term_sign, ["a - b + c", "a + b - c", "a + b + c", "-a - b - c"])
}

test "a term is left out" {
  expect_answers("x^2 + 2x + 1", :term_left_out, ["x^2 + 1", "2x + 1", "x^2 + 2x"])
  expect_answers("3(x - 0.5)", :term_left_out, ["3x", "-1.5"])
}

test "a power is taken term by term" {
  expect_answers("1 + (2a - b + c)^2 y", :term_by_term, ["1 + (4a^2 - b^2 + c^2)y"])
  expect_answers("1 + (2a - b + c)^2 y", :signed_by_term, ["1 + (4a^2 + b^2 + c^2)y"])
  expect_answers("(ab)^2", :term_by_term, [])
}

test "a factor reaches only the first term" {
  expect_answers("y + 3(2x - 4 + z)", :first_term_only, ["y + 6x - 4 + z"])
  expect_answers("-2(x + 3)", :first_term_only, ["-2x + 3"])
}

test "so does one straight after the bracket, with or without the factors after it" {
  expect_answers("(a + b)(c + d)", :first_term_only, ["(a + b)c + d", "a(c + d) + b"])
  expect_answers("(a + b)hk", :first_term_only, ["(ah + b)k", "ahk + b"])
  expect_answers("1/2(a + b)h", :first_term_only, ["(a/2 + b)h", "(ah + b)/2"])
  expect_answers("-(a + b)h", :first_term_only, ["-ah - b"])
  expect_answers(each("1/(a + b)h", "(a + b)^2 h", "(a + b)/2h"), :first_term_only, [])
}

test "a minus before the product reaches only the first term too" {
  expect_answers("5 - 2(x + 3)(y - 4)", :with_minus_too, [
    "5 + (-2x + 3)(y - 4)",
    "5 - 2(x + 3)y - 4",
    "5 + 2(-x(y - 4) + 3)",
  ])
  expect_answers("5 - 2(x + 3)/7", :with_minus_too, ["5 + (-2x + 3)/7"])
  expect_answers("-(a + b)h", :with_minus_too, ["-ah + b"])
  expect_answers(each("2(x + 3) - 5", "-2(x + 3)", "5 - 1/(2(x + 3))"), :with_minus_too, [])
}

test "a fraction is inverted" { expect_answers("1 + 2x/3", :upside_down, ["1 + 3/(2x)"]) }

test "every mistake leaves exactly one value on the stack" (tree: Tree) {
  model = parser.parse(tree.typed())
  for mistake in likely(model) { expect plain.is_well_formed(mistake.steps(model)) }
}
