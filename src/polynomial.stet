// What a well-formed polynomial is, and what it's worth, as a textbook would say. This is for
// claims, and never runs. It uses neither the parser nor the evaluator.
part proofs/examples

import ./capitals { Forgiven }
import ./exact { Letters, Ratio }
import ./formula { Step, small_number_limit }
import ./spelling { Word }
import ./tokens { Bracket, Letter }

pub type Sign = plus | minus
pub type Join = plus | minus | times | side_by_side | divided_by | to_the_power

// A polynomial as it was written, with its brackets.
pub spec type Polynomial =
  | number([u8])
  | letter(Letter)
  | bracketed(Bracket, Polynomial)
  | signed(Sign, Polynomial)
  | superscript(Polynomial, formula.SmallNumber)
  | joined(Polynomial, Join, Polynomial)

pub spec fn Polynomial.is_typed_as(self, text: [u8]) -> Bool {
  @is_well_formed() and spelling.words(text) == @words()
}

pub spec fn is_polynomial(text: [u8]) -> Bool {
  any p: Polynomial { p.is_typed_as(text) }
}

// Says whether they have the same value for all values of their letters, with any forgiven capital
// read as its small letter.
pub spec fn are_equal(a: Polynomial, b: Polynomial, forgiven: Forgiven) -> Bool {
  every letters: Letters {
    if forgiven.is_tied(letters) { exact.is_same(a.value(letters), b.value(letters)) }
  }
}

// Says the same with no capital forgiven. Then they're equal whatever is forgiven.
pub spec fn are_equal_as_typed(a: Polynomial, b: Polynomial) -> Bool {
  every letters: Letters { exact.is_same(a.value(letters), b.value(letters)) }
}

pub spec fn Polynomial.is_computed_by(self, steps: [Step]) -> Bool {
  exact.never_divides_by_zero(steps)
    and every letters: Letters { exact.value(steps, letters) == @value(letters) }
}

pub spec fn Polynomial.words(self) -> [Word] {
  claim result.size > 0

  match self {
    :number(digits) => [Word.number(digits)]
    :letter(letter) => [Word.symbol(:letter(letter))]
    :bracketed(shape, a) => [Word.symbol(:open(shape))] + a.words() + [Word.symbol(:close(shape))]
    :signed(sign, a) => [Word.symbol(if sign is :plus { :plus } else { :minus })] + a.words()
    :superscript(a, n) => a.words() + [Word.symbol(:superscript(n))]
    :joined(a, join, b) => a.words() + join_words(join) + b.words()
  }
}

pub spec fn join_words(join: Join) -> [Word] {
  match join {
    :plus => [Word.symbol(:plus)]
    :minus => [Word.symbol(:minus)]
    :times => [Word.symbol(:times)]
    :side_by_side => []
    :divided_by => [Word.symbol(:divide)]
    :to_the_power => [Word.symbol(:caret)]
  }
}

// Powers bind most tightly, then signs, then products, and then sums.
pub spec fn Polynomial.tightness(self) -> Int {
  match self {
    :number(_) | :letter(_) | :bracketed(_, _) => 5
    :superscript(_, _) => 4
    :signed(_, _) => 3
    :joined(_, join, _) => join_tightness(join)
  }
}

pub spec fn join_tightness(join: Join) -> Int {
  match join {
    :to_the_power => 4
    :times | :side_by_side | :divided_by => 2
    :plus | :minus => 1
  }
}

// Says whether it has the brackets that it needs, only whole exponents, and only numbers as
// divisors.
pub spec fn Polynomial.is_well_formed(self) -> Bool {
  match self {
    :number(digits) => digits.size <= Size.largest()
    :letter(_) => true
    :bracketed(_, a) => a.is_well_formed()
    :signed(_, a) => a.is_well_formed() and a.tightness() >= 3
    :superscript(a, _) => a.is_well_formed() and a.tightness() == 5
    :joined(a, join, b) => a.is_well_formed() and b.is_well_formed() and can_join(a, join, b)
  }
}

pub spec fn can_join(a: Polynomial, join: Join, b: Polynomial) -> Bool {
  groups_from_the_left =
    a.tightness() >= join_tightness(join) and b.tightness() > join_tightness(join)
  match join {
    :plus | :minus | :times => groups_from_the_left
    :side_by_side => groups_from_the_left and b.words()[0] is :symbol(:letter(_) | :open(_))
    :divided_by => groups_from_the_left
      and every letters: Letters { 0 < b.value(letters).top.abs() < small_number_limit }
    :to_the_power => a.tightness() == 5 and b.whole_number() is some(n) and n < small_number_limit
  }
}

// An exponent is a whole number, which may be in brackets.
pub spec fn Polynomial.whole_number(self) -> Int? {
  claim if result is some(n) { n >= 0 }

  match self {
    :number(digits) => if digits.has('.') { none } else { digits_value(digits) }
    :bracketed(_, a) => a.whole_number()
    else => none
  }
}

pub spec fn Polynomial.value(self, letters: Letters) -> Ratio {
  match self {
    :number(digits) => Ratio { top: digits_value(digits), bottom: Int(10).power(places(digits)) }
    :letter(letter) => Ratio { top: letters[letter], bottom: 1 }
    :bracketed(_, a) | :signed(:plus, a) => a.value(letters)
    :signed(:minus, a) => Ratio { top: -a.value(letters).top, bottom: a.value(letters).bottom }
    :superscript(a, n) => raised(a.value(letters), n)
    :joined(a, join, b) => {
      (x, y) = (a.value(letters), b.value(letters))
      match join {
        :plus => Ratio { top: x.top * y.bottom + y.top * x.bottom, bottom: x.bottom * y.bottom }
        :minus => Ratio { top: x.top * y.bottom - y.top * x.bottom, bottom: x.bottom * y.bottom }
        :times | :side_by_side => Ratio { top: x.top * y.top, bottom: x.bottom * y.bottom }
        :divided_by => Ratio { top: x.top * y.bottom, bottom: x.bottom * y.top }
        :to_the_power => raised(x, b.whole_number() else 0)
      }
    }
  }
}

pub spec fn raised(x: Ratio, n: Int) -> Ratio {
  Ratio { top: x.top.power(n), bottom: x.bottom.power(n) }
}

// This leaves out the decimal point.
pub spec fn digits_value(digits: [u8]) -> Int {
  claim result >= 0

  last = digits.last() else return 0
  before = digits_value(digits[..digits.size - 1])
  if '0' <= last <= '9' { 10 * before + (last - '0') } else { before }
}

pub spec fn places(digits: [u8]) -> Int {
  if digits.cut('.') is (_, some(decimals)) { decimals.size } else { 0 }
}
