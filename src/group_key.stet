// What the answers in one group have in common: a formula's key, or those of a list of solutions.
import ./capitals { Forgiven }
import ./key_set { KeySet }
import ./parser
import ./polynomial { Polynomial }
import ./problem { Problem }
import ./reading { Reading }
import ./sampling { Key, Sample }
import ./solutions

pub type GroupKey = formula(Key) | solutions(KeySet)

// Returns the key of the same answer with its whole sign flipped, or that of each of its solutions.
pub fn GroupKey.negated(self, sample: Sample) -> GroupKey {
  match self {
    :formula(key) => :formula(sample.negated(key))
    :solutions(set) => :solutions(KeySet.of(set.keys.map(key => sample.negated(key))))
  }
}

// Says whether the key has the values of the formula that the parser reads, and for a polynomial,
// those that a textbook gives it. Only `returns _` also says that the parser doesn't panic.
pub spec fn is_formula_key(key: Key, text: Str, sample: Sample) -> Bool {
  parser.parse(text) returns _
    and (if parser.parse(text) returns formula { sample.is_key(key, formula.steps) })
    and is_own_value(key, text, sample)
}

pub spec fn is_own_value(key: Key, text: Str, sample: Sample) -> Bool {
  every p: Polynomial {
    if p.is_typed_as(text) { sample.is_value(key, p) }
  }
}

pub spec fn has_key(text: Str, reading: Reading, key: GroupKey, sample: Sample) -> Bool {
  match key {
    :formula(own) => not reading.is_list() and is_formula_key(own, text, sample)
    :solutions(set) => reading.is_list()
      and solutions.formulas(text, reading) returns _
      and if solutions.formulas(text, reading) returns formulas {
        are_keys_of(set.keys, formulas, sample)
      }
  }
}

// Says whether each formula has its key among the keys, and there are no others.
pub spec fn are_keys_of(keys: [Key], formulas: [Text], sample: Sample) -> Bool {
  opaque

  has_all = every typed in formulas {
    any key in keys { is_formula_key(key, typed, sample) }
  }

  has_all and every key in keys {
    any typed in formulas { is_formula_key(key, typed, sample) }
  }
}

pub spec fn is_unreadable_formula(text: Str, forgiven: Forgiven) -> Bool {
  if parser.parse(text) returns formula {
    not sampling.has_any_value(formula.steps, forgiven)
  } else {
    true
  }
}

pub spec fn is_unreadable(text: Str, reading: Reading) -> Bool {
  if not reading.is_list() { return is_unreadable_formula(text, reading.forgiven) }
  if solutions.formulas(text, reading) returns formulas {
    any formula in formulas { is_unreadable_formula(formula, reading.forgiven) }
  } else {
    true
  }
}

pub spec fn has_only_polynomials(text: Str, reading: Reading) -> Bool {
  opaque

  if not reading.is_list() { return polynomial.is_polynomial(text) }
  solutions.formulas(text, reading) returns formulas
    and every formula in formulas { polynomial.is_polynomial(formula) }
}

pub fn of(text: Str, reading: Reading, sample: Sample) -> GroupKey {
  proved require sample.forgiven == reading.forgiven

  claim if succeeds { has_key(text, reading, result, sample) }
  claim if fails Problem(_) { is_unreadable(text, reading) }
  claim if has_only_polynomials(text, reading) { succeeds }

  if not reading.is_list() { return :formula(formula_key(text, sample)) }
  :solutions(list_key(solutions.formulas(text, reading), sample))
}

fn list_key(formulas: [Text], sample: Sample) -> KeySet {
  claim if succeeds { are_keys_of(result.keys, formulas, sample) }
  claim if fails Problem(_) {
    any typed in formulas { is_unreadable_formula(typed, sample.forgiven) }
  }

  claim if every typed in formulas { polynomial.is_polynomial(typed) } { succeeds }

  KeySet.of(formulas.map(typed => formula_key(typed, sample)))
}

fn formula_key(text: Str, sample: Sample) -> Key {
  claim if succeeds { is_formula_key(result, text, sample) }
  claim if fails Problem(_) { is_unreadable_formula(text, sample.forgiven) }
  claim if polynomial.is_polynomial(text) { succeeds }

  sample.key(parser.parse(text).steps) else fail Problem.divides_by_zero
}
