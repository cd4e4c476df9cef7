// The laws of modular arithmetic, for proofs. Nothing here runs.

pub spec fn congruent(a: Int, b: Int, m: Int) -> Bool {
  opaque
  m > 0 and a - b == (a - b) / m * m
}

pub proof fn by_multiple(a: Int, b: Int, m: Int, k: Int) {
  require m > 0, a - b == k * m
  claim congruent(a, b, m) and congruent(b, a, m)

  prove (k * m) / m == k
  prove (-k * m) / m == -k
}

pub proof fn of_remainder(n: Int, m: Int) {
  require m > 0
  claim congruent(n % m, n, m) and congruent(n, n % m, m)

  by_multiple(n, n % m, m, n / m)
}

pub proof fn reflexive(a: Int, m: Int) {
  require m > 0
  claim congruent(a, a, m)
}

pub proof fn symmetric(a: Int, b: Int, m: Int) {
  require congruent(a, b, m)
  claim congruent(b, a, m)

  by_multiple(a, b, m, (a - b) / m)
}

pub proof fn transitive(a: Int, b: Int, c: Int, m: Int) {
  require congruent(a, b, m), congruent(b, c, m)
  claim congruent(a, c, m)

  by_multiple(a, c, m, (a - b) / m + (b - c) / m)
}

pub proof fn of_sums(a: Int, b: Int, c: Int, d: Int, m: Int) {
  require congruent(a, b, m), congruent(c, d, m)
  claim congruent(a + c, b + d, m)

  by_multiple(a + c, b + d, m, (a - b) / m + (c - d) / m)
}

pub proof fn scaled(a: Int, b: Int, factor: Int, m: Int) {
  require congruent(a, b, m)
  claim congruent(a * factor, b * factor, m)

  multiply_both_sides(a - b, (a - b) / m * m, factor)
  by_multiple(a * factor, b * factor, m, (a - b) / m * factor)
}

pub proof fn of_products(a: Int, b: Int, c: Int, d: Int, m: Int) {
  require congruent(a, b, m), congruent(c, d, m)
  claim congruent(a * c, b * d, m)

  scaled(a, b, c, m)
  scaled(c, d, b, m)
  transitive(a * c, b * c, b * d, m)
}

pub proof fn of_powers(a: Int, b: Int, n: Int, m: Int) {
  require congruent(a, b, m)
  claim congruent(a.power(n), b.power(n), m)
  decreases n

  if n > 0 {
    of_powers(a, b, n - 1, m)
    of_products(a, b, a.power(n - 1), b.power(n - 1), m)
  } else {
    reflexive(1, m)
  }
}

pub proof fn residues_are_equal(a: Int, b: Int, m: Int) {
  require congruent(a, b, m), 0 <= a < m, 0 <= b < m
  claim a == b
}

// One pass of exponentiation by squaring keeps `total * square^n` the same.
pub proof fn squaring_step(total: Int, square: Int, n: Int, m: Int) {
  require m > 0, n > 0
  claim congruent(
    (if n % 2 == 1 { total * square % m } else { total }) * (square * square % m).power(n / 2),
    total * square.power(n),
    m,
  )

  half = (square * square).power(n / 2)
  power_of_product(square, square, n / 2)
  power_of_sum(square, n / 2, n / 2)
  of_remainder(square * square, m)
  of_powers(square * square % m, square * square, n / 2, m)
  if n % 2 == 1 {
    prove square.power(n) == square * half
    of_remainder(total * square, m)
    of_products(total * square % m, total * square, (square * square % m).power(n / 2), half, m)
  } else {
    prove square.power(n) == half
    reflexive(total, m)
    of_products(total, total, (square * square % m).power(n / 2), half, m)
  }
}

pub proof fn of_reduced_products(a: Int, b: Int, c: Int, d: Int, m: Int) {
  require congruent(a, b, m), congruent(c, d, m)
  claim congruent(a * c % m, b * d, m)

  of_remainder(a * c, m)
  of_products(a, b, c, d, m)
  transitive(a * c % m, a * c, b * d, m)
}

pub proof fn of_reduced_sums(a: Int, b: Int, c: Int, d: Int, m: Int) {
  require congruent(a, b, m), congruent(c, d, m)
  claim congruent((a + c) % m, b + d, m)

  of_remainder(a + c, m)
  of_sums(a, b, c, d, m)
  transitive((a + c) % m, a + c, b + d, m)
}
