// With so few keys, two lists often have the same ones.
type Bit = Int where 0 <= it <= 1

fn set_of(pairs: [(Bit, Bit)]) -> KeySet {
  KeySet.of(pairs.map(((first, last)) => [first, 7, 7, last]))
}

test "two sets are equal just when they have the same keys" (a: [(Bit, Bit)], b: [(Bit, Bit)]) {
  are_same = a.all(pair => b.has(pair)) and b.all(pair => a.has(pair))
  expect (set_of(a) == set_of(b)) == are_same
  expect set_of(a + b) == set_of(b + a + b)
}

test "a set has just the keys that it was made of" (pairs: [(Bit, Bit)], sought: (Bit, Bit)) {
  expect set_of(pairs).has(set_of([sought]).keys[0]) == pairs.has(sought)
}
