// What the answers in one group have in common: a formula's key, or those of a list of solutions.
import ./capitals { Forgiven }
import ./key_set { KeySet }
import ./parser
import ./polynomial { Polynomial }
import ./problem { Problem }
import ./sampling { Key, Sample }
import ./solutions
import ./tokens { Letter }

pub type GroupKey = formula(Key) | solutions(KeySet)

// Says whether the key has the values of the formula that the parser reads, and for a polynomial,
// those that a textbook gives it.
pub spec fn is_formula_key(key: Key, text: Str, sample: Sample) -> Bool {
  parser.parse(text) returns formula
    and sample.is_key(key, formula.steps)
    and is_own_value(key, text, sample)
}

pub spec fn is_own_value(key: Key, text: Str, sample: Sample) -> Bool {
  every p: Polynomial {
    if p.is_typed_as(text) { sample.is_value(key, p) }
  }
}

pub spec fn has_key(text: Str, unknown: Letter?, key: GroupKey, sample: Sample) -> Bool {
  match key {
    :formula(own) => unknown is none and is_formula_key(own, text, sample)
    :solutions(set) => unknown is some(letter)
      and solutions.formulas(text, letter, sample.forgiven) returns formulas
      and are_keys_of(set.keys, formulas, sample)
  }
}

// Says whether each formula has its key among the keys, and there are no others.
pub spec fn are_keys_of(keys: [Key], formulas: [Text], sample: Sample) -> Bool {
  opaque

  has_all = every typed in formulas {
    any key in keys { is_formula_key(key, typed, sample) }
  }

  has_all and every key in keys {
    any typed in formulas { is_formula_key(key, typed, sample) }
  }
}

pub spec fn is_unreadable_formula(text: Str, forgiven: Forgiven) -> Bool {
  if parser.parse(text) returns formula {
    not sampling.has_any_value(formula.steps, forgiven)
  } else {
    true
  }
}

pub spec fn is_unreadable(text: Str, unknown: Letter?, forgiven: Forgiven) -> Bool {
  letter = unknown else return is_unreadable_formula(text, forgiven)
  if solutions.formulas(text, letter, forgiven) returns formulas {
    any formula in formulas { is_unreadable_formula(formula, forgiven) }
  } else {
    true
  }
}

pub spec fn has_only_polynomials(text: Str, unknown: Letter?, forgiven: Forgiven) -> Bool {
  opaque

  letter = unknown else return polynomial.is_polynomial(text)
  solutions.formulas(text, letter, forgiven) returns formulas
    and every formula in formulas { polynomial.is_polynomial(formula) }
}

// The text is a list of solutions if there's an unknown to solve for, and otherwise one formula.
pub fn of(text: Str, unknown: Letter?, sample: Sample) -> GroupKey {
  claim if succeeds { has_key(text, unknown, result, sample) }
  claim if fails Problem(_) { is_unreadable(text, unknown, sample.forgiven) }
  claim if has_only_polynomials(text, unknown, sample.forgiven) { succeeds }

  letter = unknown else return :formula(formula_key(text, sample))
  :solutions(list_key(solutions.formulas(text, letter, sample.forgiven), sample))
}

fn list_key(formulas: [Text], sample: Sample) -> KeySet {
  claim if succeeds { are_keys_of(result.keys, formulas, sample) }
  claim if fails Problem(_) {
    any typed in formulas { is_unreadable_formula(typed, sample.forgiven) }
  }

  claim if every typed in formulas { polynomial.is_polynomial(typed) } { succeeds }

  KeySet.of(formulas.map(typed => formula_key(typed, sample)))
}

fn formula_key(text: Str, sample: Sample) -> Key {
  claim if succeeds { is_formula_key(result, text, sample) }
  claim if fails Problem(_) { is_unreadable_formula(text, sample.forgiven) }
  claim if polynomial.is_polynomial(text) { succeeds }

  sample.key(parser.parse(text).steps) else fail Problem.divides_by_zero
}
