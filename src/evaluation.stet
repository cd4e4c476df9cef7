// Works out a formula's value at one test point, modulo that point's prime.
part proofs/evaluation

import ./congruence { congruent }
import ./exact { Ratio }
import ./formula { Exponent, SmallNumber, Step }
import ./modular { Modulus, Residue }
import ./tokens { letter_count }

pub data Point { prime: Modulus, letters: [SmallNumber; letter_count] }

// Values stay fractions until the end, so a formula costs one inverse however often it divides.
data Fraction { top: Residue, bottom: Residue }

// Returns none if the formula divides by zero at this point.
pub fn value_at(steps: [Step], point: Point) -> Residue? {
  claim (result is none) == exact.divides_by_zero(steps, point.letters, point.prime.value())
  claim if result is some(residue) {
    exact.reduces_to(exact.value(steps, point.letters), residue, point.prime.value())
  }

  var stack = List<Fraction>()
  for at, step in steps {
    // The stack holds the exact fractions for the steps so far, with both halves reduced.
    invariant all_match(point.prime, stack, exact.stack(steps[..at], point.letters))

    count = step.operand_count()
    if count > stack.size { panic("an operator has its operands") }
    proof step_matches(steps, at, point, stack)
    value = try outcome(step, stack[stack.size - count..], point)
    stack.truncate(stack.size - count)
    stack.push(value)
  }

  total = stack.last() else panic("a formula has a step")
  inverse = point.prime.inverse(total.bottom) else panic("no divisor was zero modulo the prime")
  proof quotient_reduces(point.prime, total, exact.value(steps, point.letters), inverse)
  point.prime.multiply(total.top, inverse)
}

// Returns none if the step divides by zero.
inline fn outcome(step: Step, operands: [Fraction], point: Point) -> Fraction? {
  require operands.size == step.operand_count()

  prime = point.prime
  match step {
    :number(number) => whole(number)
    :letter(letter) => whole(point.letters[letter])
    :append_digit(digit) => sum(prime, product(prime, operands[0], whole(10)), whole(digit))
    :decimal_places(places) => product(prime, operands[0], power(prime, whole(10), -places))
    :negate => negated(prime, operands[0])
    :power(exponent) if exponent < 0 and operands[0].top == 0 => none
    :power(exponent) => power(prime, operands[0], exponent)
    :add => sum(prime, operands[0], operands[1])
    :subtract => sum(prime, operands[0], negated(prime, operands[1]))
    :multiply => product(prime, operands[0], operands[1])
    :divide if operands[1].top == 0 => none
    :divide => product(prime, operands[0], reciprocal(operands[1]))
  }
}

fn whole(number: SmallNumber) -> Fraction { Fraction { top: number, bottom: 1 } }

fn reciprocal(a: Fraction) -> Fraction { Fraction { top: a.bottom, bottom: a.top } }

fn negated(prime: Modulus, a: Fraction) -> Fraction {
  Fraction { top: prime.negate(a.top), bottom: a.bottom }
}

fn sum(prime: Modulus, a: Fraction, b: Fraction) -> Fraction {
  Fraction {
    top: prime.add(prime.multiply(a.top, b.bottom), prime.multiply(b.top, a.bottom)),
    bottom: prime.multiply(a.bottom, b.bottom),
  }
}

fn product(prime: Modulus, a: Fraction, b: Fraction) -> Fraction {
  Fraction { top: prime.multiply(a.top, b.top), bottom: prime.multiply(a.bottom, b.bottom) }
}

fn power(prime: Modulus, base: Fraction, exponent: Exponent) -> Fraction {
  raised = Fraction {
    top: prime.power(base.top, exponent.abs()),
    bottom: prime.power(base.bottom, exponent.abs()),
  }

  if exponent < 0 { reciprocal(raised) } else { raised }
}
