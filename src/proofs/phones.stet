// States the rules for `--phones`, in terms of what a student meant to type.
part of phones

// The first rule of SPEC.md holds with `--phones` too, of polynomials as they were typed.
pub proof fn polynomials_equal_as_typed_share_a_group(
  answers: [Answer],
  model: Model?,
  seed: Int,
  a: Size,
  p: Polynomial,
  b: Size,
  q: Polynomial,
) {
  require a < answers.size, p.is_typed_as(answers[a].text), review.is_one_column(answers[a].text)
  require b < answers.size, q.is_typed_as(answers[b].text), review.is_one_column(answers[b].text)
  require polynomial.are_equal(p, q)

  claim if Question.of(model, none) returns question
      and question.review(answers, model, seed, none) returns found {
    any group in found.groups { group.members.has(a) and group.members.has(b) }
  }

  review.equal_polynomials_share_a_group(answers, model, seed, a, p, b, q)
}

// Says whether a phone made `typed` of `meant`, which begins with a letter that the question has
// only as a small one.
pub spec fn is_phone_slip(typed: [u8], meant: [u8], model: Model?, unknown: Letter?) -> Bool {
  is_capitalized(typed, meant)
    and has_letter(model, unknown, meant[0] - 'a')
    and not has_letter(model, unknown, 26 + meant[0] - 'a')
}

// Says whether `meant` is the answer with such a slip undone, or just the answer if it has none.
pub spec fn is_retyped(typed: Answer, meant: Answer, model: Model?, unknown: Letter?) -> Bool {
  has_slip = typed.text.size > 0
    and 'A' <= typed.text[0] <= 'Z'
    and has_letter(model, unknown, typed.text[0] - 'A')
    and not has_letter(model, unknown, 26 + typed.text[0] - 'A')
  is_same_text = if has_slip {
    is_capitalized(typed.text, meant.text)
  } else {
    typed.text == meant.text
  }

  is_same_text and typed.name == meant.name and typed.line_number == meant.line_number
}

// The whole review is the one that the class would have had without `--phones`, if they had retyped
// their answers. So all of `review`'s rules hold for the answers as they're read.
pub proof fn answers_are_reviewed_as_if_retyped(
  typed: [Answer],
  meant: [Answer],
  model: Model?,
  seed: Int,
  unknown: Letter?,
) {
  require typed.size == meant.size
  require every i, answer in typed { is_retyped(answer, meant[i], model, unknown) }

  claim if Question.of(model, unknown) returns question
      and question.review(typed, model, seed, unknown) returns found
      and review.review(meant, model, seed, unknown) returns plain {
    found == plain
  }
}

pub proof fn a_right_polynomial_from_a_phone_is_marked_correct(
  answers: [Answer],
  model: Model,
  wanted: Polynomial,
  seed: Int,
  a: Size,
  meant: Str,
  p: Polynomial,
) {
  require a < answers.size, is_phone_slip(answers[a].text, meant, model, none)
  require wanted.is_typed_as(model.text), p.is_typed_as(meant), polynomial.are_equal(p, wanted)
  require review.is_one_column(meant)

  claim if Question.of(model, none) returns question
      and question.review(answers, model, seed, none) returns found {
    any group in found.groups { group.members.has(a) and found.verdict(group) == :correct }
  }

  if Question.of(model, none) returns question
      and question.review(answers, model, seed, none) returns found {
    prove polynomial.is_polynomial(meant)
    some(i) = found.groups.find_where(group => group.members.has(a)) else return
    (:formula(own), :formula(right)) = (found.groups[i].key, found.landmarks.keys[0]) else return
    sampling.equal_polynomials_share_a_key(found.sample, p, own, wanted, right)
  }
}

pub proof fn a_right_list_from_a_phone_is_marked_correct(
  answers: [Answer],
  model: Model,
  seed: Int,
  unknown: Letter,
  group: Group,
  member: Size,
  meant: Str,
) {
  question = Question.of(model, unknown)
  found = question.review(answers, model, seed, unknown)
  given = solutions.formulas(meant, unknown)
  wanted = solutions.formulas(model.text, unknown)

  require found.groups.has(group), group.members.has(member)
  require is_phone_slip(answers[member].text, meant, model, unknown)
  require review.each_equals_one_of(given, wanted), review.each_equals_one_of(wanted, given)

  claim found.verdict(group) == :correct

  as_read = with_texts(answers, answers.map(answer => question.forgive(answer.text)))
  prove as_read[member].text == meant
  review.a_right_list_is_marked_correct(as_read, model, seed, unknown, group, member)
}
