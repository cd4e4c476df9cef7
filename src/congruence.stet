// The laws of modular arithmetic, for proofs. Nothing here runs.

pub spec fn congruent(a: Int, b: Int, m: Int) -> Bool {
  opaque
  m > 0 and a - b == (a - b) / m * m
}

pub proof fn by_multiple(a: Int, b: Int, m: Int, k: Int) {
  require m > 0, a - b == k * m
  claim congruent(a, b, m) and congruent(b, a, m)
}

pub proof fn of_remainder(n: Int, m: Int) {
  require m > 0
  claim congruent(n % m, n, m) and congruent(n, n % m, m)
}

pub proof fn reflexive(a: Int, m: Int) {
  require m > 0
  claim congruent(a, a, m)
}

pub proof fn symmetric(a: Int, b: Int, m: Int) {
  require congruent(a, b, m)
  claim congruent(b, a, m)
}

pub proof fn transitive(a: Int, b: Int, c: Int, m: Int) {
  require congruent(a, b, m), congruent(b, c, m)
  claim congruent(a, c, m)

  by_multiple(a, c, m, (a - b) / m + (b - c) / m)
}

pub proof fn of_sums(a: Int, b: Int, c: Int, d: Int, m: Int) {
  require congruent(a, b, m), congruent(c, d, m)
  claim congruent(a + c, b + d, m)
}

pub proof fn scaled(a: Int, b: Int, factor: Int, m: Int) {
  require congruent(a, b, m)
  claim congruent(a * factor, b * factor, m)
}

pub proof fn of_products(a: Int, b: Int, c: Int, d: Int, m: Int) {
  require congruent(a, b, m), congruent(c, d, m)
  claim congruent(a * c, b * d, m)

  transitive(a * c, b * c, b * d, m)
}

pub proof fn of_powers(a: Int, b: Int, n: Int, m: Int) {
  require congruent(a, b, m)
  claim congruent(a.power(n), b.power(n), m)
  decreases n

  if n > 0 {
    of_powers(a, b, n - 1, m)
    of_products(a, b, a.power(n - 1), b.power(n - 1), m)
  }
}

pub proof fn residues_are_equal(a: Int, b: Int, m: Int) {
  require congruent(a, b, m), 0 <= a < m, 0 <= b < m
  claim a == b
}

// One pass of exponentiation by squaring keeps `total * square^n` the same.
pub proof fn squaring_step(total: Int, square: Int, n: Int, m: Int) {
  require m > 0, n > 0
  claim congruent(
    (if n % 2 == 1 { total * square % m } else { total }) * (square * square % m).power(n / 2),
    total * square.power(n),
    m,
  )

  power_of_product(square, square, n / 2)
  power_of_sum(square, n / 2, n / 2)
  of_powers(square * square % m, square * square, n / 2, m)
}

pub proof fn of_reduced_products(a: Int, b: Int, c: Int, d: Int, m: Int) {
  require congruent(a, b, m), congruent(c, d, m)
  claim congruent(a * c % m, b * d, m)
}

pub proof fn of_reduced_sums(a: Int, b: Int, c: Int, d: Int, m: Int) {
  require congruent(a, b, m), congruent(c, d, m)
  claim congruent((a + c) % m, b + d, m)
}

pub proof fn small_is_not_zero(a: Int, m: Int) {
  require 0 < a.abs() < m
  claim not congruent(a, 0, m)
}
