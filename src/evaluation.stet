// Works out a formula's value at one test point, modulo that point's prime.
import ./formula { Exponent, SmallNumber, Step }
import ./modular { Modulus, Residue }
import ./tokens { letter_count }

pub data Point { prime: Modulus, letters: [SmallNumber; letter_count] }

// Values stay fractions until the end, so a formula costs one inverse however often it divides.
data Fraction { top: Residue, bottom: Residue }

// Returns none if the formula divides by zero at this point.
pub fn value_at(steps: [Step], point: Point) -> Residue? {
  var stack = List<Fraction>()
  for step in steps {
    if not run(step, point, edit stack) { return none }
  }

  total = pop(edit stack)
  inverse = point.prime.inverse(total.bottom) else panic("no divisor was zero modulo the prime")
  point.prime.multiply(total.top, inverse)
}

// Returns false if the step divides by zero.
fn run(step: Step, point: Point, edit stack: List<Fraction>) -> Bool {
  prime = point.prime
  value = match step {
    :number(number) => whole(number)
    :letter(letter) => whole(point.letters[letter])
    :append_digit(digit) => sum(prime, product(prime, pop(edit stack), whole(10)), whole(digit))
    :decimal_places(places) => product(prime, pop(edit stack), power(prime, whole(10), -places))
    :negate => negated(prime, pop(edit stack))
    :power(exponent) => {
      base = pop(edit stack)
      if exponent < 0 and base.top == 0 { return false }
      power(prime, base, exponent)
    }
    :add => {
      right = pop(edit stack)
      sum(prime, pop(edit stack), right)
    }
    :subtract => {
      right = pop(edit stack)
      sum(prime, pop(edit stack), negated(prime, right))
    }
    :multiply => {
      right = pop(edit stack)
      product(prime, pop(edit stack), right)
    }
    :divide => {
      right = pop(edit stack)
      if right.top == 0 { return false }
      product(prime, pop(edit stack), reciprocal(right))
    }
  }

  stack.push(value)
  true
}

fn pop(edit stack: List<Fraction>) -> Fraction {
  stack.pop() else panic("an operator has its operands")
}

fn whole(number: SmallNumber) -> Fraction { Fraction { top: number, bottom: 1 } }

fn reciprocal(a: Fraction) -> Fraction { Fraction { top: a.bottom, bottom: a.top } }

fn negated(prime: Modulus, a: Fraction) -> Fraction {
  Fraction { top: prime.negate(a.top), bottom: a.bottom }
}

fn sum(prime: Modulus, a: Fraction, b: Fraction) -> Fraction {
  Fraction {
    top: prime.add(prime.multiply(a.top, b.bottom), prime.multiply(b.top, a.bottom)),
    bottom: prime.multiply(a.bottom, b.bottom),
  }
}

fn product(prime: Modulus, a: Fraction, b: Fraction) -> Fraction {
  Fraction { top: prime.multiply(a.top, b.top), bottom: prime.multiply(a.bottom, b.bottom) }
}

fn power(prime: Modulus, base: Fraction, exponent: Exponent) -> Fraction {
  raised = Fraction {
    top: prime.power(base.top, exponent.abs()),
    bottom: prime.power(base.bottom, exponent.abs()),
  }

  if exponent < 0 { reciprocal(raised) } else { raised }
}
