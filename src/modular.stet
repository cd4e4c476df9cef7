// Exact arithmetic modulo a number just below 2^62.
//
// The modulus is 2^62 - gap, for a small gap. So 2^62 is congruent to the gap, and a product is
// reduced by folding its high bits onto its low ones, with no division.
import ./congruence { congruent }

pub const ceiling = 1 << 62
pub const max_gap = 1 << 28

pub type Gap = Int where 1 <= it <= max_gap
pub type Residue = Int where 0 <= it < ceiling

pub data Modulus { gap: Gap }

pub inline fn Modulus.value(self) -> Int { ceiling - @gap }

pub inline fn Modulus.add(self, a: Residue, b: Residue) -> Residue {
  require a < @value(), b < @value()
  claim result == (a + b) % @value()

  sum = a + b
  if sum >= @value() { sum - @value() } else { sum }
}

pub inline fn Modulus.negate(self, a: Residue) -> Residue {
  require a < @value()
  claim result < @value() and (a + result) % @value() == 0

  if a == 0 { 0 } else { @value() - a }
}

pub inline fn Modulus.multiply(self, a: Residue, b: Residue) -> Residue {
  claim result == (a * b) % @value()

  product = i128(a) * b
  once = i128(Int(product >> 62)) * @gap + (product & (ceiling - 1))
  twice = Int(once >> 62) * @gap + Int(once & (ceiling - 1))
  if twice >= @value() { twice - @value() } else { twice }
}

pub fn Modulus.power(self, base: Residue, exponent: Int) -> Residue {
  require exponent >= 0
  claim result < @value() and congruent(result, base.power(exponent), @value())

  var total: Residue = 1, square = base, remaining = exponent
  while remaining > 0 {
    // What's done, times what remains, is the whole power.
    invariant congruent(total * square.power(remaining), base.power(exponent), @value())

    spec before = total * square.power(remaining)
    proof congruence.squaring_step(total, square, remaining, @value())
    if remaining % 2 == 1 { total = @multiply(total, square) }
    square = @multiply(square, square)
    remaining /= 2
    proof congruence.transitive(
      total * square.power(remaining),
      before,
      base.power(exponent),
      @value(),
    )
  }

  total
}

// Uses the extended Euclidean algorithm. Returns none if `a` shares a factor with the modulus,
// which for a prime means that `a` is 0.
pub fn Modulus.inverse(self, a: Residue) -> Residue? {
  require a < @value()
  claim if result is some(inverse) { congruent(a * inverse, 1, @value()) }

  var remainder = @value(), coefficient = 0, next_remainder: Int = a, next_coefficient = 1
  while next_remainder != 0 {
    // Each remainder is congruent to `a` times its coefficient.
    invariant congruent(a * coefficient, remainder, @value())

    // So is the next one.
    invariant congruent(a * next_coefficient, next_remainder, @value())

    quotient = remainder / next_remainder
    prove congruent(
      a * (coefficient - quotient * next_coefficient),
      remainder % next_remainder,
      @value(),
    ) by {
      congruence.scaled(a * next_coefficient, next_remainder, -quotient, @value())
      congruence.of_sums(
        a * coefficient,
        remainder,
        a * next_coefficient * -quotient,
        next_remainder * -quotient,
        @value(),
      )
    }

    (remainder, next_remainder) = (next_remainder, remainder % next_remainder)
    (coefficient, next_coefficient) = (next_coefficient, coefficient - quotient * next_coefficient)
  }

  if remainder != 1 { return none }
  inverse = coefficient.floor_mod(@value())
  inverse
}
