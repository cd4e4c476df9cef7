// States the rules for lists of solutions, in terms of the formulas that a list is split into.
part of review

// Says whether two formulas are algebraically equal, as a textbook reads them or as the parser
// does. Any forgiven capital is read as its small letter.
pub spec fn are_equal(a: Str, b: Str, forgiven: Forgiven) -> Bool {
  are_equal_polynomials(a, b, forgiven) or are_equal_as_parsed(a, b, forgiven)
}

pub spec fn are_equal_polynomials(a: Str, b: Str, forgiven: Forgiven) -> Bool {
  any p: Polynomial {
    any q: Polynomial {
      p.is_typed_as(a) and q.is_typed_as(b) and polynomial.are_equal(p, q, forgiven)
    }
  }
}

pub spec fn are_equal_as_parsed(a: Str, b: Str, forgiven: Forgiven) -> Bool {
  parser.parse(a) returns f
    and parser.parse(b) returns g
    and exact.are_equal(f.steps, g.steps, forgiven)
}

pub spec fn each_equals_one_of(these: [Text], those: [Text], forgiven: Forgiven) -> Bool {
  every a in these {
    any b in those { are_equal(a, b, forgiven) }
  }
}

// Says whether two formulas have the same value at every test point.
pub spec fn agree(a: Str, b: Str, sample: Sample) -> Bool {
  any key: Key {
    is_formula_key(key, a, sample) and is_formula_key(key, b, sample)
  }
}

pub spec fn each_agrees_with_one_of(
  list: Str,
  reading: Reading,
  other: Str,
  other_reading: Reading,
  sample: Sample,
) -> Bool {
  solutions.formulas(list, reading) returns these
    and solutions.formulas(other, other_reading) returns those
    and every a in these {
      any b in those { agree(a, b, sample) }
    }
}

// If groups i and j have members with the same solutions, they're the same group.
pub proof fn equal_lists_share_a_group(
  answers: [Answer],
  question: Question,
  seed: Int,
  i: Size,
  a: Size,
  j: Size,
  b: Size,
) {
  found = review(answers, question, seed)
  first = solutions.formulas(answers[a].text, question.reading)
  second = solutions.formulas(answers[b].text, question.reading)

  require question.reading.is_list()
  require i < found.groups.size, found.groups[i].members.has(a)
  require j < found.groups.size, found.groups[j].members.has(b)
  require each_equals_one_of(first, second, question.reading.forgiven)
  require each_equals_one_of(second, first, question.reading.forgiven)

  claim i == j

  (:solutions(own), :solutions(other)) = (found.groups[i].key, found.groups[j].key) else return
  equal_lists_have_one_set(first, own, second, other, found.sample)
}

pub proof fn a_right_list_is_marked_correct(
  answers: [Answer],
  question: Question,
  model: Model,
  seed: Int,
  group: Group,
  member: Size,
) {
  found = review(answers, question, seed)
  given = solutions.formulas(answers[member].text, question.reading)
  wanted = solutions.formulas(model.text, model.reading)

  require question.model == model, question.reading.is_list()
  require found.groups.has(group), group.members.has(member)
  require each_equals_one_of(given, wanted, question.reading.forgiven)
  require each_equals_one_of(wanted, given, question.reading.forgiven)

  claim found.verdict(group) == :correct

  (:solutions(own), :solutions(right)) = (group.key, found.landmarks.keys[0]) else return
  equal_lists_have_one_set(given, own, wanted, right, found.sample)
}

// This holds with a and b swapped too, so neither has a solution that the other lacks.
pub proof fn a_group_overlooks_no_solution(
  answers: [Answer],
  question: Question,
  seed: Int,
  group: Group,
  a: Size,
  b: Size,
) {
  require question.reading.is_list()
  require a < answers.size, b < answers.size, group.members.has(a), group.members.has(b)

  claim if review(answers, question, seed) returns found and found.groups.has(group) {
    each_agrees_with_one_of(
      answers[a].text,
      question.reading,
      answers[b].text,
      question.reading,
      found.sample,
    )
  }

  if review(answers, question, seed) returns found and found.groups.has(group) {
    lists_with_one_key_agree(
      answers[a].text,
      question.reading,
      answers[b].text,
      question.reading,
      group.key,
      found.sample,
    )
  }
}

pub proof fn a_match_overlooks_no_solution(
  answers: [Answer],
  question: Question,
  model: Model,
  seed: Int,
  group: Group,
  a: Size,
) {
  require question.model == model, question.reading.is_list()
  require a < answers.size, group.members.has(a)

  claim if review(answers, question, seed) returns found and is_match(found, group) {
    each_agrees_with_one_of(
      answers[a].text,
      question.reading,
      model.text,
      model.reading,
      found.sample,
    )
      and each_agrees_with_one_of(
        model.text,
        model.reading,
        answers[a].text,
        question.reading,
        found.sample,
      )
  }

  if review(answers, question, seed) returns found and is_match(found, group) {
    lists_with_one_key_agree(
      answers[a].text,
      question.reading,
      model.text,
      model.reading,
      group.key,
      found.sample,
    )
  }
}

// An answer with words in it is never taken for a value. If it's in a group at all, that's the
// group of the empty list.
pub proof fn words_are_never_a_solution(
  answers: [Answer],
  question: Question,
  seed: Int,
  group: Group,
  a: Size,
) {
  require question.reading.is_list()
  require a < answers.size, group.members.has(a), solutions.has_words(answers[a].text)

  claim if review(answers, question, seed) returns found
      and found.groups.has(group)
      and solutions.formulas(answers[a].text, question.reading) returns _ {
    group.key is :solutions(set) and set.keys.is_empty()
  }

  if review(answers, question, seed) returns found and found.groups.has(group) {
    prove has_key(answers[a].text, question.reading, group.key, found.sample)
    if solutions.formulas(answers[a].text, question.reading) returns formulas {
      prove formulas.is_empty()
      prove group.key is :solutions(set) and are_keys_of(set.keys, formulas, found.sample)
      prove if group.key is :solutions(set) and set.keys.size > 0 { set.keys.has(set.keys[0]) }
    }
  }
}

// By `review`'s claims, just such a group is marked correct.
pub spec fn is_match(found: Review, group: Group) -> Bool {
  found.groups.has(group) and found.landmarks.keys.first() == group.key
}

proof fn lists_with_one_key_agree(
  a: Str,
  a_reading: Reading,
  b: Str,
  b_reading: Reading,
  key: GroupKey,
  sample: Sample,
) {
  require a_reading.is_list(),
    has_key(a, a_reading, key, sample),
    has_key(b, b_reading, key, sample)
  claim each_agrees_with_one_of(a, a_reading, b, b_reading, sample)
}

pub proof fn equal_lists_have_one_set(
  a: [Text],
  a_set: KeySet,
  b: [Text],
  b_set: KeySet,
  sample: Sample,
) {
  require are_keys_of(a_set.keys, a, sample), are_keys_of(b_set.keys, b, sample)
  require each_equals_one_of(a, b, sample.forgiven), each_equals_one_of(b, a, sample.forgiven)
  claim a_set == b_set

  prove every key in a_set.keys { b_set.keys.has(key) } by {
    key_is_shared(key, a, a_set, b, b_set, sample)
  }

  prove every key in b_set.keys { a_set.keys.has(key) } by {
    key_is_shared(key, b, b_set, a, a_set, sample)
  }

  key_set.same_keys_make_one_set(a_set, b_set)
}

proof fn key_is_shared(
  key: Key,
  a: [Text],
  a_set: KeySet,
  b: [Text],
  b_set: KeySet,
  sample: Sample,
) {
  require are_keys_of(a_set.keys, a, sample), are_keys_of(b_set.keys, b, sample)
  require each_equals_one_of(a, b, sample.forgiven), a_set.keys.has(key)
  claim b_set.keys.has(key)

  some(i) = a.find_where(typed => is_formula_key(key, typed, sample)) else return
  some(j) = b.find_where(typed => are_equal(a[i], typed, sample.forgiven)) else return
  some(k) = b_set.keys.find_where(other => is_formula_key(other, b[j], sample)) else return
  equal_formulas_have_one_key(a[i], key, b[j], b_set.keys[k], sample)
}

proof fn equal_formulas_have_one_key(a: Str, a_key: Key, b: Str, b_key: Key, sample: Sample) {
  require is_formula_key(a_key, a, sample), is_formula_key(b_key, b, sample)
  require are_equal(a, b, sample.forgiven)
  claim a_key == b_key

  if are_equal_polynomials(a, b, sample.forgiven) {
    equal_polynomials_have_one_key(a, a_key, b, b_key, sample)
  } else if parser.parse(a) returns f and parser.parse(b) returns g {
    sampling.equal_formulas_share_a_key(sample, f.steps, a_key, g.steps, b_key)
  }
}

proof fn equal_polynomials_have_one_key(a: Str, a_key: Key, b: Str, b_key: Key, sample: Sample) {
  require group_key.is_own_value(a_key, a, sample), group_key.is_own_value(b_key, b, sample)
  require are_equal_polynomials(a, b, sample.forgiven)
  claim a_key == b_key

  prove every p: Polynomial {
    every q: Polynomial {
      if p.is_typed_as(a) and q.is_typed_as(b) and polynomial.are_equal(p, q, sample.forgiven) {
        a_key == b_key
      }
    }
  } by {
    sampling.equal_polynomials_share_a_key(sample, p, a_key, q, b_key)
  }
}
