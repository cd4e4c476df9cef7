// The largest prime below 2^62.
const prime = Modulus { gap: 57 }

fn plain_product(a: Int, b: Int, modulus: Int) -> Int { Int(i128(a) * b % modulus) }

test "arithmetic agrees with plain division" (modulus: Modulus, x: Residue, y: Residue) {
  m = modulus.value()
  (a, b) = (x % m, y % m)
  expect modulus.add(a, b) == (a + b) % m
  expect modulus.negate(a) == (m - a) % m
  expect modulus.multiply(x, y) == plain_product(x, y, m)
}

test "the largest products are reduced in full" {
  modulus = Modulus { gap: each(1, 57, max_gap) }
  m = modulus.value()
  a = each(m - 1, m, ceiling - 1, 1 << 61)
  b = each(1, 2, m - 2, m - 1, ceiling - 1)
  expect modulus.multiply(a, b) == plain_product(a, b, m)
}

test "a power is repeated multiplication" (modulus: Modulus, base: Residue, exponent: u8) {
  var expected = 1
  for _ in 0..exponent { expected = plain_product(expected, base, modulus.value()) }
  expect modulus.power(base, exponent) == expected
}

test "modulo a prime, only zero has no inverse" (x: Residue) {
  a = x % prime.value()
  expect prime.inverse(a) == if a == 0 { none } else { prime.power(a, prime.value() - 2) }
}

// 2^62 - 1 is a multiple of 3.
expect Modulus { gap: 1 }.inverse(3) is none
