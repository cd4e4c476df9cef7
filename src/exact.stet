// What a formula means, in exact fractions with no modulus. This is for claims, and never runs.
import ./capitals { Forgiven }
import ./congruence { congruent }
import ./formula { SmallNumber, Step }
import ./tokens { letter_count }

pub type Letters = [SmallNumber; letter_count]

pub spec data Ratio { top: Int, bottom: Int }

pub spec fn value(steps: [Step], letters: Letters) -> Ratio { operand(stack(steps, letters), 0) }

// Says whether two formulas have the same value for all values of their letters, with any forgiven
// capital read as its small letter.
pub spec fn are_equal(a: [Step], b: [Step], forgiven: Forgiven) -> Bool {
  every letters: Letters {
    if forgiven.is_tied(letters) { is_same(value(a, letters), value(b, letters)) }
  }
}

pub spec fn is_same(a: Ratio, b: Ratio) -> Bool { a.top * b.bottom == b.top * a.bottom }

// Says whether some divisor in the formula is 0 modulo `m`.
pub spec fn divides_by_zero(steps: [Step], letters: Letters, m: Int) -> Bool {
  last = steps.last() else return false
  before = steps[..steps.size - 1]
  divides_by_zero(before, letters, m) or has_zero_divisor(last, stack(before, letters), m)
}

// Every test point's modulus is above this limit.
pub spec fn never_divides_by_zero(steps: [Step]) -> Bool {
  every letters: Letters {
    every m: Int {
      if m >= formula.small_number_limit { not divides_by_zero(steps, letters, m) }
    }
  }
}

pub spec fn has_zero_divisor(step: Step, before: [Ratio], m: Int) -> Bool {
  (step is :divide or (step is :power(n) and n < 0)) and congruent(operand(before, 0).top, 0, m)
}

// Says whether `residue` is the fraction's top times the inverse of its bottom, modulo `m`.
pub spec fn reduces_to(ratio: Ratio, residue: Int, m: Int) -> Bool {
  any inverse: Int { reduces_by(ratio, inverse, residue, m) }
}

pub spec fn reduces_by(ratio: Ratio, inverse: Int, residue: Int, m: Int) -> Bool {
  0 <= residue < m
    and congruent(ratio.bottom * inverse, 1, m)
    and congruent(residue, ratio.top * inverse, m)
}

pub spec fn stack(steps: [Step], letters: Letters) -> [Ratio] {
  last = steps.last() else return []
  after(last, stack(steps[..steps.size - 1], letters), letters)
}

pub spec fn after(step: Step, before: [Ratio], letters: Letters) -> [Ratio] {
  before[..max(before.size - step.operand_count(), 0)]
    + [outcome(step, operand(before, 1), operand(before, 0), letters)]
}

// A step with one operand uses `b`.
pub spec fn outcome(step: Step, a: Ratio, b: Ratio, letters: Letters) -> Ratio {
  match step {
    :number(n) => Ratio { top: n, bottom: 1 }
    :letter(letter) => Ratio { top: letters[letter], bottom: 1 }
    :append_digit(digit) => Ratio { top: 10 * b.top + digit * b.bottom, bottom: b.bottom }
    :decimal_places(places) => Ratio { top: b.top, bottom: b.bottom * Int(10).power(places) }
    :negate => Ratio { top: -b.top, bottom: b.bottom }
    :power(n) if n < 0 => Ratio { top: b.bottom.power(-n), bottom: b.top.power(-n) }
    :power(n) => Ratio { top: b.top.power(n), bottom: b.bottom.power(n) }
    :add => Ratio { top: a.top * b.bottom + b.top * a.bottom, bottom: a.bottom * b.bottom }
    :subtract => Ratio { top: a.top * b.bottom - b.top * a.bottom, bottom: a.bottom * b.bottom }
    :multiply => Ratio { top: a.top * b.top, bottom: a.bottom * b.bottom }
    :divide => Ratio { top: a.top * b.bottom, bottom: a.bottom * b.top }
  }
}

// Returns the value that's `depth` below the top of the stack.
pub spec fn operand(stack: [Ratio], depth: Int) -> Ratio {
  stack.get(stack.size - 1 - depth) else Ratio { top: 0, bottom: 0 }
}

// However a fraction is written, it reduces to the same residue.
pub proof fn same_ratios_reduce_alike(a: Ratio, b: Ratio, x: Int, y: Int, m: Int) {
  require is_same(a, b), reduces_to(a, x, m), reduces_to(b, y, m)
  claim x == y

  prove every i: Int {
    every j: Int {
      if reduces_by(a, i, x, m) and reduces_by(b, j, y, m) { x == y }
    }
  } by {
    same_inverses(a, b, i, j, x, y, m)
  }
}

proof fn same_inverses(a: Ratio, b: Ratio, i: Int, j: Int, x: Int, y: Int, m: Int) {
  require is_same(a, b), reduces_by(a, i, x, m), reduces_by(b, j, y, m)
  claim x == y

  // Both residues are congruent to this.
  common = a.top * b.bottom * (i * j)
  congruence.of_products(a.top * i, x, b.bottom * j, 1, m)
  congruence.of_products(b.top * j, y, a.bottom * i, 1, m)

  // So they are congruent to each other, and both are below the modulus.
  prove congruent(common, x, m) and congruent(common, y, m)
}
