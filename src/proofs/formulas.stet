// States the rules for answers that are one formula each.
part of review

// This is the first rule of SPEC.md. It's about the text as it was typed, and doesn't rely on the
// parser to say what that means.
pub proof fn equal_polynomials_share_a_group(
  answers: [Answer],
  question: Question,
  seed: Int,
  a: Size,
  p: Polynomial,
  b: Size,
  q: Polynomial,
) {
  require not question.reading.is_list()
  require a < answers.size, p.is_typed_as(answers[a].text), is_one_column(answers[a].text)
  require b < answers.size, q.is_typed_as(answers[b].text), is_one_column(answers[b].text)
  require polynomial.are_equal(p, q, question.reading.forgiven)

  claim if review(answers, question, seed) returns found {
    any group in found.groups { group.members.has(a) and group.members.has(b) }
  }

  if review(answers, question, seed) returns found {
    prove polynomial.is_polynomial(answers[a].text) and polynomial.is_polynomial(answers[b].text)
    some(i) = found.groups.find_where(group => group.members.has(a)) else return
    some(j) = found.groups.find_where(group => group.members.has(b)) else return
    (:formula(first), :formula(second)) = (found.groups[i].key, found.groups[j].key) else return
    sampling.equal_polynomials_share_a_key(found.sample, p, first, q, second)
    prove i == j
  }
}

pub proof fn a_right_polynomial_is_marked_correct(
  answers: [Answer],
  question: Question,
  model: Model,
  wanted: Polynomial,
  seed: Int,
  a: Size,
  p: Polynomial,
) {
  require question.model == model, not question.reading.is_list()
  require wanted.is_typed_as(model.text), a < answers.size, p.is_typed_as(answers[a].text)
  require is_one_column(answers[a].text), polynomial.are_equal(p, wanted, question.reading.forgiven)

  claim if review(answers, question, seed) returns found {
    any group in found.groups { group.members.has(a) and found.verdict(group) == :correct }
  }

  if review(answers, question, seed) returns found {
    some(i) = found.groups.find_where(group => group.members.has(a)) else return
    (:formula(own), :formula(right)) = (found.groups[i].key, found.landmarks.keys[0]) else return
    sampling.equal_polynomials_share_a_key(found.sample, p, own, wanted, right)
  }
}

// If groups i and j have members that are algebraically equal, they're the same group.
pub proof fn equal_answers_share_a_group(
  answers: [Answer],
  question: Question,
  seed: Int,
  i: Size,
  a: Size,
  j: Size,
  b: Size,
) {
  found = review(answers, question, seed)

  require not question.reading.is_list()
  require i < found.groups.size, found.groups[i].members.has(a)
  require j < found.groups.size, found.groups[j].members.has(b)
  require exact.are_equal(
    parser.parse(answers[a].text).steps,
    parser.parse(answers[b].text).steps,
    question.reading.forgiven,
  )

  claim i == j

  (:formula(first), :formula(second)) = (found.groups[i].key, found.groups[j].key) else return
  sampling.equal_formulas_share_a_key(
    found.sample,
    parser.parse(answers[a].text).steps,
    first,
    parser.parse(answers[b].text).steps,
    second,
  )
}

pub proof fn a_right_answer_is_marked_correct(
  answers: [Answer],
  question: Question,
  model: Model,
  seed: Int,
  group: Group,
  member: Size,
) {
  found = review(answers, question, seed)

  require question.model == model, not question.reading.is_list()
  require found.groups.has(group), group.members.has(member)
  require exact.are_equal(
    parser.parse(answers[member].text).steps,
    parser.parse(model.text).steps,
    question.reading.forgiven,
  )

  claim found.verdict(group) == :correct

  (:formula(own), :formula(right)) = (group.key, found.landmarks.keys[0]) else return
  sampling.equal_formulas_share_a_key(
    found.sample,
    parser.parse(answers[member].text).steps,
    own,
    parser.parse(model.text).steps,
    right,
  )
}
