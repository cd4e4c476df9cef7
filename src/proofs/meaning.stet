// Shows that a polynomial's steps have its value, and never divide by zero.
part of parser

proof fn steps_compute_it(p: Polynomial) {
  require p.is_well_formed()
  claim p.is_computed_by(steps_of(p))

  prove every letters: Letters { exact.value(steps_of(p), letters) == p.value(letters) } by {
    pushes_its_value([], p, letters, formula.small_number_limit)
  }

  prove every letters: Letters {
    every m: Int {
      if m >= formula.small_number_limit { not exact.divides_by_zero(steps_of(p), letters, m) }
    }
  } by {
    pushes_its_value([], p, letters, m)
  }
}

// Says whether running `steps` after `before` pushes one value, and meets no divisor that's zero.
spec fn pushes(before: [Step], steps: [Step], value: Ratio, letters: Letters, m: Int) -> Bool {
  exact.stack(before + steps, letters) == exact.stack(before, letters) + [value]
    and exact.divides_by_zero(before + steps, letters, m)
      == exact.divides_by_zero(before, letters, m)
}

proof fn pushes_its_value(before: [Step], p: Polynomial, letters: Letters, m: Int) {
  require p.is_well_formed(), m >= formula.small_number_limit
  claim pushes(before, steps_of(p), p.value(letters), letters, m)
  decreases p.words().size

  match p {
    :number(digits) => {
      pushes_digits(before, digits, letters, m)
      runs_last(
        before + digit_steps(digits),
        :decimal_places(polynomial.places(digits)),
        letters,
        m,
      )
    }
    :letter(letter) => runs_last(before, :letter(letter), letters, m)
    :bracketed(_, a) => pushes_its_value(before, a, letters, m)
    :signed(_, a) => {
      pushes_its_value(before, a, letters, m)
      runs_last(before + steps_of(a), :negate, letters, m)
    }
    :superscript(a, n) => {
      pushes_its_value(before, a, letters, m)
      runs_last(before + steps_of(a), :power(n), letters, m)
    }
    :joined(a, join, b) => {
      pushes_its_value(before, a, letters, m)
      pushes_its_value(before + steps_of(a), b, letters, m)
      if join is :to_the_power { exponent_is_one_step(b) }
      if join is :divided_by { congruence.small_is_not_zero(b.value(letters).top, m) }
    }
  }
}

proof fn runs_last(before: [Step], step: Step, letters: Letters, m: Int) {
  stack = exact.stack(before, letters)

  claim exact.stack(before + [step], letters) == exact.after(step, stack, letters)
  claim exact.divides_by_zero(before + [step], letters, m)
    == (exact.divides_by_zero(before, letters, m) or exact.has_zero_divisor(step, stack, m))
}

proof fn pushes_digits(before: [Step], digits: [u8], letters: Letters, m: Int) {
  claim pushes(
    before,
    digit_steps(digits),
    Ratio { top: polynomial.digits_value(digits), bottom: 1 },
    letters,
    m,
  )
}
