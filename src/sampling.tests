import ./parser

fn sample_for(seed: Int) -> Sample {
  var rng = random.new(seed)
  Sample.draw(edit rng)
}

fn Sample.key_of(self, text: Str) -> Key? { @key(parser.parse(text).steps) }

test "each point has its own prime and its own values" (seed: u32) {
  points = sample_for(seed).points
  expect Set.of(points.map(point => point.letters[0])).size == point_count
  expect points.any(point => point.prime != points[0].prime)
}

test "equal formulas have the same key" (seed: u32) {
  sample = sample_for(seed)
  for (a, b) in [
    ("(x + y)^3", "x³ + 3x²y + 3xy² + y³"),
    ("0.5x", "x/2"),
    ("(x^2 - 1)/(x - 1)", "x + 1"),
    ("100000000000000000000000x", "10^23 x"),
    ("πr^2", "r*r*pi"),
  ] {
    expect sample.key_of(a) is some(key) and sample.key_of(b) == key
  }
}

test "formulas that differ have different keys" (seed: u32) {
  sample = sample_for(seed)
  p = sample.points[0].prime.value()
  for (a, b) in [("x", "y"), ("x", "X"), ("1/3", "0.3333333333"), ("{p}x", "0"), ("x^{p}", "x")] {
    expect sample.key_of(a) != sample.key_of(b)
  }
}

test "a divisor that's always zero gives no key" {
  expect sample_for(1).key_of(each("1/0", "x/(x - x)", "((x+1)^2 - x^2 - 2x - 1)^-1")) is none
}

test "a divisor that's zero at any one point asks for new points" {
  sample = sample_for(1)
  point = sample.points[each(0..point_count)]
  expect sample.key_of("1/(a - {point.letters[0]})") fails ChanceZero {}
  expect sample.key_of("x/{point.prime.value()}") fails ChanceZero {}
}

test "so does one that's zero at all of them" {
  sample = sample_for(1)
  factors = sample.points.map(point => "(a - {point.letters[0]})").join("")
  expect sample.key_of("1/({factors})") fails ChanceZero {}
}
