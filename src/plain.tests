// A plain version of algebra for the tests: expression trees, and exact fractions of big integers.
// It calls none of the program's code.
import big { Integer }
import ./formula { Step }

pub type SmallPower = Int where -2 <= it <= 3

pub type Tree =
  | number(u8)
  | tenths(u8)
  | x
  | y
  | negative(Tree)
  | power(Tree, SmallPower)
  | sum(Tree, Tree)
  | difference(Tree, Tree)
  | product(Tree, Tree)
  | quotient(Tree, Tree)

pub data Ratio { top: Integer, bottom: Integer }

pub fn ratio(top: Int, bottom: Int) -> Ratio {
  Ratio { top: Integer.from_int(top), bottom: Integer.from_int(bottom) }
}

pub fn Ratio.equals(self, other: Ratio) -> Bool { @top.mul(other.bottom) == other.top.mul(@bottom) }

fn Ratio.plus(self, other: Ratio) -> Ratio {
  Ratio {
    top: @top.mul(other.bottom).add(other.top.mul(@bottom)),
    bottom: @bottom.mul(other.bottom),
  }
}

fn Ratio.times(self, other: Ratio) -> Ratio {
  Ratio { top: @top.mul(other.top), bottom: @bottom.mul(other.bottom) }
}

fn Ratio.flipped(self) -> Ratio? {
  if @top.is_zero() { none } else { Ratio { top: @bottom, bottom: @top } }
}

// Returns none if the tree divides by zero.
pub fn Tree.value(self, x: Int, y: Int) -> Ratio? {
  match self {
    :number(n) => ratio(n, 1)
    :tenths(n) => ratio(n, 10)
    :x => ratio(x, 1)
    :y => ratio(y, 1)
    :negative(a) => ratio(-1, 1).times(try a.value(x, y))
    :power(a, n) => {
      base = try a.value(x, y)
      var total = ratio(1, 1)
      for _ in 0..n.abs() { total = total.times(base) }
      if n < 0 { total.flipped() } else { total }
    }
    :sum(a, b) => (try a.value(x, y)).plus(try b.value(x, y))
    :difference(a, b) => (try a.value(x, y)).plus(ratio(-1, 1).times(try b.value(x, y)))
    :product(a, b) => (try a.value(x, y)).times(try b.value(x, y))
    :quotient(a, b) => (try a.value(x, y)).times(try (try b.value(x, y)).flipped())
  }
}

// Types the tree as a student would, with only the brackets that it needs.
pub fn Tree.typed(self) -> Text {
  match self {
    :number(n) => "{n}"
    :tenths(n) => "{n / 10}.{n % 10}"
    :x => "x"
    :y => "y"
    :negative(a) => "-{a.typed_at(3)}"
    :power(a, n) => "{a.typed_at(5)}^{n}"
    :sum(a, b) => "{a.typed_at(1)} + {b.typed_at(2)}"
    :difference(a, b) => "{a.typed_at(1)} - {b.typed_at(2)}"
    :product(a, b) => {
      right = b.typed_at(3)
      "{a.typed_at(2)}{if right[0] is '0'..='9' | '-' { "*" } else { "" }}{right}"
    }
    :quotient(a, b) => "{a.typed_at(2)}/{b.typed_at(3)}"
  }
}

fn Tree.typed_at(self, needed: Int) -> Text {
  tightness = match self {
    :sum(_, _) | :difference(_, _) => 1
    :product(_, _) | :quotient(_, _) => 2
    :negative(_) => 3
    :power(_, _) => 4
    :number(_) | :tenths(_) | :x | :y => 5
  }

  if tightness < needed { "({@typed()})" } else { @typed() }
}

// Says whether every operator has its operands, and exactly one value is left at the end.
pub fn is_well_formed(steps: [Step]) -> Bool {
  var depth = 0
  for step in steps {
    if step is :number(_) | :letter(_) { depth += 1 }
    if step is :add | :subtract | :multiply | :divide { depth -= 1 }
    if depth < 1 { return false }
  }

  depth == 1
}
