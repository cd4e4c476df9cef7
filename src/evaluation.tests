import big { Integer }
import ./parser
import ./plain { Tree }

const prime = Modulus { gap: 57 }

fn value_with(text: Str, values: plain.Values) -> Residue? {
  var letters: [SmallNumber; letter_count] = [0; letter_count]
  for i, name in ['x', 'y', 'X', 'p', 'π'] { letters[plain.letter(name)] = values[i] }
  value_at(parser.parse(text).steps, Point { prime, letters })
}

fn value(text: Str, x: SmallNumber) -> Residue? { value_with(text, [x, 0, 0, 0, 0]) }

test value {
  "(x + 1)^2 - 2x", 3          => 10
  "1 - x", 2                   => 4611686018427387846
  "0.25x", 8                   => 2
  "x^-2 * 18", 3               => 2
  "x^0", 0                     => 1
  "4611686018427387847 + x", 5 => 5
  "x^4611686018427387846", 5   => 1
  "1/(x - 3)", 3               => none
  "(x - 3)^-1", 3              => none
  "1/(1/x)", 0                 => none
  "(1/x)^0", 0                 => none
  "x/4611686018427387847", 1   => none
}

test "typed text has its exact value, modulo the prime" (tree: Tree, x: SmallNumber, y: u8) {
  values: plain.Values = [x, y, 1009, 1013, 1019]
  found = value_with(tree.typed(), values)
  exact = tree.value(values)
  expect (found is none) == (exact is none)
  if found is some(residue) and exact is some(ratio) {
    error = ratio.bottom.mul_int(residue).sub(ratio.top)
    expect error.div_rem_floor(Integer.from_int(prime.value()))?.remainder == Integer.from_int(0)
  }
}
