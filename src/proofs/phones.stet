// States the rules for `--phones`, in terms of what a student typed and what they meant.
part of phones

// The first rule of SPEC.md holds of polynomials as they were typed, whatever is forgiven.
pub proof fn polynomials_equal_as_typed_share_a_group(
  answers: [Answer],
  question: Question,
  seed: Int,
  a: Size,
  p: Polynomial,
  b: Size,
  q: Polynomial,
) {
  require not question.reading.is_list(), polynomial.are_equal_as_typed(p, q)
  require a < answers.size, p.is_typed_as(answers[a].text), review.is_one_column(answers[a].text)
  require b < answers.size, q.is_typed_as(answers[b].text), review.is_one_column(answers[b].text)

  claim if review.review(answers, question, seed) returns found {
    any group in found.groups { group.members.has(a) and group.members.has(b) }
  }

  review.equal_polynomials_share_a_group(answers, question, seed, a, p, b, q)
}

// Says whether `typed` is `meant`, but for any capitals of letters that the question has only as
// small ones.
pub spec fn is_capitalized(typed: Polynomial, meant: Polynomial, model: Model) -> Bool {
  match (typed, meant) {
    (:letter(a), :letter(b)) => a == b or (is_stray_capital(a, model, none) and b == a - 26)
    (:bracketed(s, a), :bracketed(t, b)) => s == t and is_capitalized(a, b, model)
    (:signed(s, a), :signed(t, b)) => s == t and is_capitalized(a, b, model)
    (:superscript(a, m), :superscript(b, n)) => m == n and is_capitalized(a, b, model)
    (:joined(a, s, c), :joined(b, t, d)) =>
      s == t and is_capitalized(a, b, model) and is_capitalized(c, d, model)
    else => typed == meant
  }
}

pub proof fn a_right_polynomial_from_a_phone_is_marked_correct(
  answers: [Answer],
  question: Question,
  model: Model,
  wanted: Polynomial,
  seed: Int,
  a: Size,
  typed: Polynomial,
  meant: Polynomial,
) {
  forgiven = question.reading.forgiven

  require question.model == model, not question.reading.is_list(), forgives_stray_capitals(question)
  require a < answers.size, typed.is_typed_as(answers[a].text), is_capitalized(typed, meant, model)
  require wanted.is_typed_as(model.text), polynomial.are_equal_as_typed(meant, wanted)
  require review.is_one_column(answers[a].text)

  claim if review.review(answers, question, seed) returns found {
    any group in found.groups { group.members.has(a) and found.verdict(group) == :correct }
  }

  prove every letters: Letters {
    if forgiven.is_tied(letters) { typed.value(letters) == meant.value(letters) }
  } by {
    capitals_keep_the_value(typed, meant, model, forgiven, letters)
  }

  review.a_right_polynomial_is_marked_correct(answers, question, model, wanted, seed, a, typed)
}

proof fn capitals_keep_the_value(
  typed: Polynomial,
  meant: Polynomial,
  model: Model,
  forgiven: Forgiven,
  letters: Letters,
) {
  require is_capitalized(typed, meant, model), forgiven.is_tied(letters)
  require every letter: Letter {
    if is_stray_capital(letter, model, none) { forgiven.read(letter) == letter - 26 }
  }

  claim typed.value(letters) == meant.value(letters)
  claim typed.whole_number() == meant.whole_number()

  match (typed, meant) {
    (:bracketed(_, a), :bracketed(_, b)) => capitals_keep_the_value(a, b, model, forgiven, letters)
    (:signed(_, a), :signed(_, b)) => capitals_keep_the_value(a, b, model, forgiven, letters)
    (:superscript(a, _), :superscript(b, _)) =>
      capitals_keep_the_value(a, b, model, forgiven, letters)
    (:joined(a, _, c), :joined(b, _, d)) => {
      capitals_keep_the_value(a, b, model, forgiven, letters)
      capitals_keep_the_value(c, d, model, forgiven, letters)
    }
    else => {}
  }
}
