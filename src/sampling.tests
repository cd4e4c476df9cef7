import ./parser

fn sample_for(seed: Int, forgiven: Forgiven = capitals.none_forgiven) -> Sample {
  var rng = random.new(seed)
  Sample.draw(edit rng, forgiven)
}

fn Sample.key_of(self, text: Str) -> Key? { @key(parser.parse(text).steps) }

test "each point has its own prime and its own values" (seed: u32) {
  points = sample_for(seed).points
  expect Set.of(points.map(point => point.letters[0])).size == point_count
  expect points.any(point => point.prime != points[0].prime)
}

// README.md's odds rest on the numbers in the next three tests, so they're written out.

test "four points have four primes, and no two letters share a value" {
  points = sample_for(each(1, 0, -1, 2, 99, Int.min_value(), Int.max_value())).points
  expect Set.of(points.map(point => point.prime.value())).size == 4
  expect Set.of(points.flat_map(point => copy point.letters[..])).size == 4 * 53
}

test "every letter's value is drawn from all the numbers of up to 18 digits" {
  samples = List.filled_by(200, seed => sample_for(seed))
  for point in 0..4 {
    for letter in 0..53 {
      values = samples.map(sample => Int(sample.points[point].letters[letter]))
      for place in [0, 6, 12, 17] {
        expect Set.of(values.map(value => value / Int(10).pow(place) % 10)).size == 10
      }
    }
  }
}

test "every point's prime is drawn from the 2^28 numbers below 2^62" {
  samples = List.filled_by(100, seed => sample_for(seed))
  for point in 0..4 {
    gaps = samples.map(sample => (1 << 62) - sample.points[point].prime.value())
    expect Set.of(gaps).size == gaps.size
    expect Set.of(gaps.map(gap => gap >> 25)).keys().sorted() == [0, 1, 2, 3, 4, 5, 6, 7]
  }
}

test "no letter's value follows from the others" {
  letters = sample_for(1).points[each(0..point_count)].letters
  var sums = Set<Int>()
  for i, letter in letters {
    for other in letters[..=i] { sums.add(Int(letter) + other) }
  }

  expect sums.size == 53 * 54 / 2
}

test "equal formulas have the same key" (seed: u32) {
  sample = sample_for(seed)
  for (a, b) in [
    ("(x + y)^3", "x³ + 3x²y + 3xy² + y³"),
    ("0.5x", "x/2"),
    ("(x^2 - 1)/(x - 1)", "x + 1"),
    ("100000000000000000000000x", "10^23 x"),
    ("πr^2", "r*r*pi"),
  ] {
    expect sample.key_of(a) is some(key) and sample.key_of(b) == key
  }
}

test "formulas that differ have different keys" (seed: u32) {
  sample = sample_for(seed)
  p = sample.points[0].prime.value()
  for (a, b) in [("x", "y"), ("x", "X"), ("1/3", "0.3333333333"), ("{p}x", "0"), ("x^{p}", "x")] {
    expect sample.key_of(a) != sample.key_of(b)
  }
}

test "a divisor that's always zero gives no key" {
  expect sample_for(1).key_of(each("1/0", "x/(x - x)", "((x+1)^2 - x^2 - 2x - 1)^-1")) is none
}

test "a divisor that's zero at any one point asks for new points" {
  sample = sample_for(1)
  point = sample.points[each(0..point_count)]
  expect sample.key_of("1/(a - {point.letters[0]})") fails ChanceZero {}
  expect sample.key_of("x/{point.prime.value()}") fails ChanceZero {}
}

test "so does one that's zero at all of them" {
  sample = sample_for(1)
  factors = sample.points.map(point => "(a - {point.letters[0]})").join("")
  expect sample.key_of("1/({factors})") fails ChanceZero {}
}

test "a divisor can't be aimed at the points that check it, since writing it moves them" {
  var text = "1/a"
  for _ in 0..3 {
    points = own_sample(parser.parse(text).steps, capitals.none_forgiven).points
    text = "1/({points.map(point => "(a - {point.letters[0]})").join("")})"
    expect has_any_value(parser.parse(text).steps, capitals.none_forgiven)
  }
}

test "a forgiven capital has its small letter's values, and no other letter's change" (
  seed: u32,
  forgiven: Forgiven,
) {
  (sample, usual) = (sample_for(seed, forgiven), sample_for(seed))
  for i, char in "abcdefghijklmnopqrstuvwxyz".char_list() {
    (small, capital) = ("{char}", "{char}".upper_ascii())
    expect sample.key_of("{small} + pi") == usual.key_of("{small} + pi")
    expect sample.key_of(capital) == usual.key_of(if forgiven.flags[i] { small } else { capital })
  }
}

test "a divisor that's zero once its capital is forgiven doesn't ask for new points" {
  expect sample_for(1, Forgiven { flags: [true; 26] }).key_of("1/(X - x)") is none
}
