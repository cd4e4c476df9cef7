// Draws the test points, and turns a formula into a key: its value at each of them.
import arrays
import random
import sha256
import ./evaluation { Point }
import ./formula { SmallNumber, Step }
import ./modular { Residue }
import ./primes
import ./tokens { letter_count }

pub const point_count = 4

pub type Key = [Residue; point_count]

pub data Sample { points: [Point; point_count] }

// A formula that has values elsewhere divided by zero at one of a sample's points. Keys from
// different samples can't be compared, so everyone has to start again with a new one.
pub data ChanceZero {}

pub fn Sample.draw(edit rng: random.Rng) -> Sample {
  Sample { points: arrays.map([0; point_count], _ => draw_point(edit rng)) }
}

fn draw_point(edit rng: random.Rng) -> Point {
  var letters: [SmallNumber; letter_count] = [0; letter_count]
  for edit letter in letters { letter = rng.below(formula.small_number_limit) }
  Point { prime: primes.draw(edit rng), letters }
}

// Returns none for a formula that always divides by zero, such as `1/(x - x)`.
pub fn Sample.key(self, steps: [Step]) -> Key? {
  var key: Key = [0; point_count]
  for i, point in @points {
    key[i] = evaluation.value_at(steps, point) else {
      if has_any_value(steps) { fail ChanceZero {} }
      return none
    }
  }

  key
}

// This tries points that are seeded by the formula itself. So even someone who knows the class's
// seed can't write a divisor that's zero at these points and nowhere else.
pub fn has_any_value(steps: [Step]) -> Bool {
  digest = sha256.sha256("{steps}")
  var rng = random.new(digest.load_le64(0))
  Sample.draw(edit rng).points.any(point => evaluation.value_at(steps, point) is not none)
}
