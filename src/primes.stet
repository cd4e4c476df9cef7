// Picks large primes at random.
//
// With one fixed prime p, the polynomial `x / p` would divide by zero at every test point, and
// `p * x` would always look like 0. So each test point has a prime of its own, out of six million.
import random
import ./modular { Modulus, Residue }

// No composite number below 2^64 passes the Miller-Rabin test for all of these bases.
const bases = [2, 3, 5, 7, 11, 13, 17, 19, 23, 29, 31, 37]

pub fn draw(edit rng: random.Rng) -> Modulus {
  loop {
    candidate = Modulus { gap: 1 + rng.below(modular.max_gap) }
    if is_prime(candidate) { return candidate }
  }
}

fn is_prime(candidate: Modulus) -> Bool {
  bases.all(base => candidate.value() % base != 0)
    and bases.all(base => passes_miller_rabin(candidate, base))
}

fn passes_miller_rabin(candidate: Modulus, base: Residue) -> Bool {
  minus_one = candidate.value() - 1
  twos = minus_one.trailing_zeros()
  var power = candidate.power(base, minus_one >> twos)
  if power == 1 { return true }
  for _ in 0..twos {
    if power == minus_one { return true }
    power = candidate.multiply(power, power)
  }

  false
}
