// Draws the test points, and turns a formula into a key: its value at each of them.
import random
import sha256
import ./capitals { Forgiven }
import ./evaluation { Point }
import ./exact
import ./formula { SmallNumber, Step }
import ./modular { Residue }
import ./polynomial { Polynomial }
import ./primes
import ./tokens { letter_count }

pub const point_count = 4

pub type Key = [Residue; point_count]

pub type Sample { pub readonly points: [Point; point_count], pub readonly forgiven: Forgiven }
  claim every point in @points { @forgiven.is_tied(point.letters) }

// A formula that has values elsewhere divided by zero at one of a sample's points. Keys from
// different samples can't be compared, so everyone has to start again with a new one.
pub data ChanceZero {}

pub fn Sample.draw(edit rng: random.Rng, forgiven: Forgiven) -> Sample {
  claim result.forgiven == forgiven

  var points = [draw_point(edit rng, forgiven); point_count]
  for edit point in points[1..] { point = draw_point(edit rng, forgiven) }
  Sample { points, forgiven }
}

fn draw_point(edit rng: random.Rng, forgiven: Forgiven) -> Point {
  claim forgiven.is_tied(result.letters)

  var letters: [SmallNumber; letter_count] = [0; letter_count]
  for edit letter in letters { letter = rng.below(formula.small_number_limit) }
  Point { prime: primes.draw(edit rng), letters: forgiven.tie(letters) }
}

// Says whether the key is the formula's exact value at each point, modulo that point's prime.
pub spec fn Sample.is_key(self, key: Key, steps: [Step]) -> Bool {
  every i, point in @points {
    exact.reduces_to(exact.value(steps, point.letters), key[i], point.prime.value())
  }
}

pub proof fn equal_formulas_share_a_key(
  sample: Sample,
  a: [Step],
  a_key: Key,
  b: [Step],
  b_key: Key,
) {
  require exact.are_equal(a, b, sample.forgiven), sample.is_key(a_key, a), sample.is_key(b_key, b)
  claim a_key == b_key

  prove every i, point in sample.points { a_key[i] == b_key[i] } by {
    exact.same_ratios_reduce_alike(
      exact.value(a, point.letters),
      exact.value(b, point.letters),
      a_key[i],
      b_key[i],
      point.prime.value(),
    )
  }
}

// Says the same of a polynomial as it was written.
pub spec fn Sample.is_value(self, key: Key, p: Polynomial) -> Bool {
  every i, point in @points {
    exact.reduces_to(p.value(point.letters), key[i], point.prime.value())
  }
}

pub proof fn equal_polynomials_share_a_key(
  sample: Sample,
  p: Polynomial,
  p_key: Key,
  q: Polynomial,
  q_key: Key,
) {
  require polynomial.are_equal(p, q, sample.forgiven)
  require sample.is_value(p_key, p), sample.is_value(q_key, q)
  claim p_key == q_key

  prove every i, point in sample.points { p_key[i] == q_key[i] } by {
    exact.same_ratios_reduce_alike(
      p.value(point.letters),
      q.value(point.letters),
      p_key[i],
      q_key[i],
      point.prime.value(),
    )
  }
}

// Returns none for a formula that always divides by zero, such as `1/(x - x)`.
pub fn Sample.key(self, steps: [Step]) -> Key? {
  claim if succeeds and result is some(key) { @is_key(key, steps) }
  claim if succeeds and result is none { not has_any_value(steps, @forgiven) }
  claim (succeeds and result is not none) == every point in @points {
    not exact.divides_by_zero(steps, point.letters, point.prime.value())
  }

  key = @values(steps)
  if key is none and has_any_value(steps, @forgiven) { fail ChanceZero {} }
  key
}

// Returns none if the formula divides by zero at one of the points, by chance or not.
pub fn Sample.values(self, steps: [Step]) -> Key? {
  claim if result is some(key) { @is_key(key, steps) }
  claim (result is not none) == every point in @points {
    not exact.divides_by_zero(steps, point.letters, point.prime.value())
  }

  var key: Key = [0; point_count]
  for i, point in @points { key[i] = try evaluation.value_at(steps, point) }
  key
}

// Returns the key of a formula's negative, given the formula's own.
pub fn Sample.negated(self, key: Key) -> Key {
  var negative = key
  for i, point in @points { negative[i] = point.prime.negate(key[i]) }
  negative
}

pub fn has_any_value(steps: [Step], forgiven: Forgiven) -> Bool {
  claim if exact.never_divides_by_zero(steps) { result }

  own_sample(steps, forgiven).points.any(point => evaluation.value_at(steps, point) is not none)
}

// These points are seeded by the formula itself. So even someone who knows the class's seed can't
// write a divisor that's zero at these points and nowhere else.
fn own_sample(steps: [Step], forgiven: Forgiven) -> Sample {
  digest = sha256.sha256("{steps}")
  var rng = random.new(digest.load_le64(0))
  Sample.draw(edit rng, forgiven)
}
