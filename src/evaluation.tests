import big { Integer }
import ./parser
import ./plain { Tree }

const prime = Modulus { gap: 57 }

fn value(text: Str, x: SmallNumber, y: SmallNumber = 0) -> Residue? {
  var letters: [SmallNumber; letter_count] = [0; letter_count]
  letters[23] = x
  letters[24] = y
  value_at(parser.parse(text).steps, Point { prime, letters })
}

test value {
  "(x + 1)^2 - 2x", 3          => 10
  "1 - x", 2                   => 4611686018427387846
  "0.25x", 8                   => 2
  "x^-2 * 18", 3               => 2
  "x^0", 0                     => 1
  "4611686018427387847 + x", 5 => 5
  "x^4611686018427387846", 5   => 1
  "1/(x - 3)", 3               => none
  "(x - 3)^-1", 3              => none
  "1/(1/x)", 0                 => none
  "(1/x)^0", 0                 => none
  "x/4611686018427387847", 1   => none
}

test "typed text has its exact value, modulo the prime" (tree: Tree, x: SmallNumber, y: u8) {
  found = value(tree.typed(), x, y)
  exact = tree.value(x, y)
  expect (found is none) == (exact is none)
  if found is some(residue) and exact is some(ratio) {
    error = ratio.bottom.mul_int(residue).sub(ratio.top)
    expect error.div_rem_floor(Integer.from_int(prime.value()))?.remainder == Integer.from_int(0)
  }
}
