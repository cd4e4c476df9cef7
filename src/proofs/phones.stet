// States the rules for `--phones`, in terms of what a student typed and what they meant.
part of phones

// The first rule of SPEC.md holds of polynomials as they were typed, whatever is forgiven.
pub proof fn polynomials_equal_as_typed_share_a_group(
  answers: [Answer],
  question: Question,
  seed: Int,
  a: Size,
  p: Polynomial,
  b: Size,
  q: Polynomial,
) {
  require not question.reading.is_list(), polynomial.are_equal_as_typed(p, q)
  require a < answers.size, p.is_typed_as(answers[a].text), review.is_one_column(answers[a].text)
  require b < answers.size, q.is_typed_as(answers[b].text), review.is_one_column(answers[b].text)

  claim if review.review(answers, question, seed) returns found {
    any group in found.groups { group.members.has(a) and group.members.has(b) }
  }

  review.equal_polynomials_share_a_group(answers, question, seed, a, p, b, q)
}

// Says whether `typed` is `meant`, but for any capitals of letters that the question has only as
// small ones.
pub spec fn is_capitalized(typed: Polynomial, meant: Polynomial, model: Model) -> Bool {
  match (typed, meant) {
    (:letter(a), :letter(b)) => a == b or (is_stray_capital(a, model, none) and b == a - 26)
    (:bracketed(s, a), :bracketed(t, b)) => s == t and is_capitalized(a, b, model)
    (:signed(s, a), :signed(t, b)) => s == t and is_capitalized(a, b, model)
    (:superscript(a, m), :superscript(b, n)) => m == n and is_capitalized(a, b, model)
    (:joined(a, s, c), :joined(b, t, d)) =>
      s == t and is_capitalized(a, b, model) and is_capitalized(c, d, model)
    else => typed == meant
  }
}

pub proof fn a_right_polynomial_from_a_phone_is_marked_correct(
  answers: [Answer],
  question: Question,
  model: Model,
  wanted: Polynomial,
  seed: Int,
  a: Size,
  typed: Polynomial,
  meant: Polynomial,
) {
  forgiven = question.reading.forgiven

  require question.model == model, not question.reading.is_list(), forgives_stray_capitals(question)
  require a < answers.size, typed.is_typed_as(answers[a].text), is_capitalized(typed, meant, model)
  require wanted.is_typed_as(model.text), polynomial.are_equal_as_typed(meant, wanted)
  require review.is_one_column(answers[a].text)

  claim if review.review(answers, question, seed) returns found {
    any group in found.groups { group.members.has(a) and found.verdict(group) == :correct }
  }

  prove every letters: Letters {
    if forgiven.is_tied(letters) { typed.value(letters) == meant.value(letters) }
  } by {
    capitals_keep_the_value(typed, meant, model, forgiven, letters)
  }

  review.a_right_polynomial_is_marked_correct(answers, question, model, wanted, seed, a, typed)
}

proof fn capitals_keep_the_value(
  typed: Polynomial,
  meant: Polynomial,
  model: Model,
  forgiven: Forgiven,
  letters: Letters,
) {
  require is_capitalized(typed, meant, model), forgiven.is_tied(letters)
  require every letter: Letter {
    if is_stray_capital(letter, model, none) { forgiven.read(letter) == letter - 26 }
  }

  claim typed.value(letters) == meant.value(letters)
  claim typed.whole_number() == meant.whole_number()

  match (typed, meant) {
    (:bracketed(_, a), :bracketed(_, b)) => capitals_keep_the_value(a, b, model, forgiven, letters)
    (:signed(_, a), :signed(_, b)) => capitals_keep_the_value(a, b, model, forgiven, letters)
    (:superscript(a, _), :superscript(b, _)) =>
      capitals_keep_the_value(a, b, model, forgiven, letters)
    (:joined(a, _, c), :joined(b, _, d)) => {
      capitals_keep_the_value(a, b, model, forgiven, letters)
      capitals_keep_the_value(c, d, model, forgiven, letters)
    }
    else => {}
  }
}

// `meant` is a right, readable list, and the student's answer is the same but for a first letter
// that became a capital, as in `X = 2`.
pub proof fn a_right_list_from_a_phone_is_marked_correct(
  answers: [Answer],
  question: Question,
  model: Model,
  seed: Int,
  group: Group,
  member: Size,
  meant: Str,
) {
  reading = question.reading
  found = review.review(answers, question, seed)
  given = solutions.formulas(meant, reading)
  wanted = solutions.formulas(model.text, model.reading)

  require question.model == model, reading.is_list(), forgives_stray_capitals(question)
  require found.groups.has(group), group.members.has(member)
  require begins_with_stray_capital(answers[member].text, meant, question)
  require every formula in given { parser.parse(formula) returns _ }
  require review.each_equals_one_of(given, wanted, reading.forgiven)
  require review.each_equals_one_of(wanted, given, reading.forgiven)

  claim found.verdict(group) == :correct

  typed = answers[member].text
  solutions.alike_lists_have_alike_formulas(typed, meant, reading)
  (:solutions(own), :solutions(right)) = (group.key, found.landmarks.keys[0]) else return
  if solutions.formulas(typed, reading) returns formulas {
    alike_formulas_have_the_same_keys(formulas, given, own.keys, found.sample)
    review.equal_lists_have_one_set(given, own, wanted, right, found.sample)
  }
}

// The rule above is about an answer that's in a group. This one says that the capital doesn't keep
// it out: the list is still split, and the parser still accepts each of its formulas.
pub proof fn a_list_from_a_phone_is_still_read(question: Question, typed: Str, meant: Str) {
  reading = question.reading
  given = solutions.formulas(meant, reading)

  require forgives_stray_capitals(question), begins_with_stray_capital(typed, meant, question)
  require every formula in given { parser.parse(formula) returns _ }

  // It's never refused. To claim that it succeeds would be to rule out a panic too.
  claim if solutions.formulas(typed, reading) fails _ { false }
  claim if solutions.formulas(typed, reading) returns formulas {
    every formula in formulas { parser.is_formula(formula) }
  }

  solutions.an_alike_list_is_split(meant, typed, reading)
  solutions.alike_lists_have_alike_formulas(meant, typed, reading)
  if solutions.formulas(typed, reading) returns formulas {
    prove every i, formula in formulas { parser.is_formula(formula) } by {
      parser.an_alike_formula_is_accepted(given[i], formula, reading.forgiven)
    }
  }
}

// Says whether `typed` is `meant` with a capital in place of its first letter, which the question
// has only as a small one.
pub spec fn begins_with_stray_capital(typed: [u8], meant: [u8], question: Question) -> Bool {
  typed.size > 0
    and meant.size > 0
    and 'a' <= meant[0] <= 'z'
    and typed[0] - 'A' == meant[0] - 'a'
    and is_stray_capital(26 + meant[0] - 'a', question.model, question.reading.unknown)
    and typed[1..] == meant[1..]
}

proof fn alike_formulas_have_the_same_keys(
  typed: [Text],
  meant: [Text],
  keys: [Key],
  sample: Sample,
) {
  require typed.size == meant.size, group_key.are_keys_of(keys, typed, sample)
  require every i in 0..typed.size { sample.forgiven.are_alike(typed[i], meant[i]) }
  require every formula in meant { parser.parse(formula) returns _ }
  claim group_key.are_keys_of(keys, meant, sample)

  prove every i in 0..typed.size {
    every key in keys {
      if is_formula_key(key, typed[i], sample) { is_formula_key(key, meant[i], sample) }
    }
  } by {
    an_alike_formula_has_the_same_key(typed[i], meant[i], key, sample)
  }
}

proof fn an_alike_formula_has_the_same_key(typed: Str, meant: Str, key: Key, sample: Sample) {
  require sample.forgiven.are_alike(typed, meant), is_formula_key(key, typed, sample)
  require parser.parse(meant) returns _
  claim is_formula_key(key, meant, sample)

  prove parser.parse(typed) returns _

  if parser.parse(typed) returns f and parser.parse(meant) returns g {
    prove every point in sample.points {
      exact.value(f.steps, point.letters) == exact.value(g.steps, point.letters)
    } by {
      parser.alike_formulas_are_equal(typed, meant, sample.forgiven, point.letters)
    }
  }
}
