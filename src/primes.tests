fn prime_gaps(first: Int, last: Int) -> List<Int> {
  List.filled_by(last - first + 1, i => first + i).filter(gap => is_prime(Modulus { gap }))
}

// The expected lists come from the `factor` command.
test "finds exactly the primes at both ends of the range" {
  expect prime_gaps(1, 400) == [57, 87, 117, 143, 153, 167, 171, 195, 203, 273, 287, 317]
  expect prime_gaps(modular.max_gap - 400, modular.max_gap).map(gap => modular.max_gap - gap)
    == [371, 359, 349, 323, 295, 239, 205, 95, 73]
}

test "each draw is another prime" (seed: u32) {
  var rng = random.new(seed)
  (first, second) = (draw(edit rng), draw(edit rng))
  expect first != second
  expect first.power(1_000_003, first.value() - 1) == 1
}
