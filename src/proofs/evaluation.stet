// Shows that each fraction on the stack is its exact fraction, with both halves reduced.
part of evaluation

spec fn matches(prime: Modulus, a: Fraction, x: Ratio) -> Bool {
  a.top < prime.value()
    and a.bottom < prime.value()
    and congruent(a.top, x.top, prime.value())
    and congruent(a.bottom, x.bottom, prime.value())
}

spec fn all_match(prime: Modulus, stack: [Fraction], ratios: [Ratio]) -> Bool {
  stack.size == ratios.size and every i in 0..stack.size { matches(prime, stack[i], ratios[i]) }
}

proof fn whole_matches(prime: Modulus, n: SmallNumber) {
  claim matches(prime, whole(n), Ratio { top: n, bottom: 1 })
}

proof fn negated_matches(prime: Modulus, a: Fraction, x: Ratio) {
  require matches(prime, a, x)
  claim matches(prime, negated(prime, a), Ratio { top: -x.top, bottom: x.bottom })

  congruence.scaled(a.top, x.top, -1, prime.value())
}

proof fn sum_matches(prime: Modulus, a: Fraction, x: Ratio, b: Fraction, y: Ratio) {
  require matches(prime, a, x), matches(prime, b, y)
  claim matches(prime, sum(prime, a, b), Ratio {
    top: x.top * y.bottom + y.top * x.bottom,
    bottom: x.bottom * y.bottom,
  })

  m = prime.value()
  congruence.of_reduced_products(a.bottom, x.bottom, b.bottom, y.bottom, m)
  congruence.of_reduced_sums(
    a.top * b.bottom % m,
    x.top * y.bottom,
    b.top * a.bottom % m,
    y.top * x.bottom,
    m,
  )
}

proof fn product_matches(prime: Modulus, a: Fraction, x: Ratio, b: Fraction, y: Ratio) {
  require matches(prime, a, x), matches(prime, b, y)
  claim matches(prime, product(prime, a, b), Ratio {
    top: x.top * y.top,
    bottom: x.bottom * y.bottom,
  })

  congruence.of_reduced_products(a.bottom, x.bottom, b.bottom, y.bottom, prime.value())
}

proof fn power_matches(prime: Modulus, a: Fraction, x: Ratio, n: Exponent) {
  require matches(prime, a, x)
  claim if n >= 0 {
    matches(prime, power(prime, a, n), Ratio { top: x.top.power(n), bottom: x.bottom.power(n) })
  }

  claim if n < 0 {
    matches(prime, power(prime, a, n), Ratio { top: x.bottom.power(-n), bottom: x.top.power(-n) })
  }

  (m, k) = (prime.value(), n.abs())
  congruence.of_powers(a.top, x.top, k, m)
  congruence.transitive(prime.power(a.top, k), a.top.power(k), x.top.power(k), m)
}

proof fn power_of_one(n: Int) { claim Int(1).power(n) == 1 }

proof fn zero_matches(prime: Modulus, a: Fraction, x: Ratio) {
  require matches(prime, a, x)
  claim (a.top == 0) == congruent(x.top, 0, prime.value())

  congruence.symmetric(a.top, x.top, prime.value())
  if congruent(x.top, 0, prime.value()) { congruence.transitive(a.top, x.top, 0, prime.value()) }
}

proof fn quotient_reduces(prime: Modulus, a: Fraction, x: Ratio, inverse: Residue) {
  require matches(prime, a, x), congruent(a.bottom * inverse, 1, prime.value())
  claim exact.reduces_to(x, prime.multiply(a.top, inverse), prime.value())

  m = prime.value()
  congruence.symmetric(a.bottom, x.bottom, m)
  congruence.scaled(x.bottom, a.bottom, inverse, m)
  congruence.transitive(x.bottom * inverse, a.bottom * inverse, 1, m)
  congruence.of_reduced_products(a.top, x.top, inverse, inverse, m)
}

proof fn outcome_matches(step: Step, operands: [Fraction], point: Point, x: Ratio, y: Ratio) {
  require operands.size == step.operand_count()
  require if operands.size >= 1 { matches(point.prime, operands[operands.size - 1], y) }
  require if operands.size == 2 { matches(point.prime, operands[0], x) }
  claim if outcome(step, operands, point) is some(value) {
    matches(point.prime, value, exact.outcome(step, x, y, point.letters))
  }

  prime = point.prime
  ten = Ratio { top: 10, bottom: 1 }
  whole_matches(prime, 10)
  match step {
    :number(number) => whole_matches(prime, number)
    :letter(letter) => whole_matches(prime, point.letters[letter])
    :append_digit(digit) => {
      sum_matches(
        prime,
        product(prime, operands[0], whole(10)),
        Ratio { top: y.top * 10, bottom: y.bottom },
        whole(digit),
        Ratio { top: digit, bottom: 1 },
      )
    }
    :decimal_places(places) => {
      power_matches(prime, whole(10), ten, -places)
      power_of_one(places)
    }
    :negate => negated_matches(prime, operands[0], y)
    :power(exponent) => power_matches(prime, operands[0], y, exponent)
    :add => sum_matches(prime, operands[0], x, operands[1], y)
    :subtract => {
      sum_matches(prime, operands[0], x, negated(prime, operands[1]), Ratio {
        top: -y.top,
        bottom: y.bottom,
      })
    }
    :multiply => product_matches(prime, operands[0], x, operands[1], y)
    :divide => product_matches(prime, operands[0], x, reciprocal(operands[1]), Ratio {
      top: y.bottom,
      bottom: y.top,
    })
  }
}

proof fn step_matches(steps: [Step], at: Size, point: Point, stack: [Fraction]) {
  require at < steps.size, steps[at].operand_count() <= stack.size
  require all_match(point.prime, stack, exact.stack(steps[..at], point.letters))
  require not exact.divides_by_zero(steps[..at], point.letters, point.prime.value())

  kept = stack.size - steps[at].operand_count()
  claim if outcome(steps[at], stack[kept..], point) is some(value) {
    all_match(point.prime, stack[..kept] + [value], exact.stack(steps[..at + 1], point.letters))
      and not exact.divides_by_zero(steps[..at + 1], point.letters, point.prime.value())
  } else {
    exact.divides_by_zero(steps, point.letters, point.prime.value())
  }

  ratios = exact.stack(steps[..at], point.letters)
  outcome_matches(
    steps[at],
    stack[kept..],
    point,
    exact.operand(ratios, 1),
    exact.operand(ratios, 0),
  )
  if stack.size > 0 {
    zero_matches(point.prime, stack[stack.size - 1], exact.operand(ratios, 0))
  }
}
