// A plain version of algebra for the tests: expression trees, and exact fractions of big integers.
// It calls none of the program's code.
import big { Integer }
import ./formula { Step }
import ./tokens { Letter }

// Returns a letter's number, so that a test can name it.
pub fn letter(name: Char) -> Letter {
  "abcdefghijklmnopqrstuvwxyzABCDEFGHIJKLMNOPQRSTUVWXYZπ".char_list().find(name)
    else panic("it's a letter or pi")
}

pub const x = letter('x')

// Returns every text that is `first` and then three of the pieces.
pub fn runs_of(first: Str, pieces: [Str]) -> List<Text> {
  var runs: List<Text> = [first]
  for _ in 0..3 {
    runs = runs.flat_map(start => pieces.map(piece => "{start}{piece}"))
  }

  runs
}

pub fn counted(count: Int, noun: Str) -> Text {
  "{count} {noun}{if count == 1 { "" } else { "s" }}"
}

pub type SmallPower = Int where -2 <= it <= 3

// Besides x and y, these are the letters that are most easily confused with another.
pub table Unknown | typed: Str | slot: Size {
  capital_x       | "X"        | 2
  p               | "p"        | 3
  pi              | "pi"       | 4
  capital_pi      | "Pi"       | 4
  greek_pi        | "π"        | 4
}

// These are the values of x, y, X, p and pi.
pub type Values = [Int; 5]

pub table Shape | open: Str | close: Str {
  round         | "("       | ")"
  square        | "["       | "]"
  curly         | "\{"      | "}"
}

// The ways to type each operator. An empty `times` puts the factors side by side.
pub table Spelling | plus: Str | minus: Str | times: Str | divide: Str | caret: Str {
  usual            | " + "     | "-"        | ""         | "/"         | "^"
  spaced           | " + "     | " - "      | " "        | " / "       | " ^ "
  program          | "+"       | "-"        | "*"        | "/"         | "**"
  textbook         | "+"       | "−"        | "×"        | "÷"         | "^"
  pasted           | "\u{a0}+" | "–"        | "·"        | "\u{200b}/" | "^"
}

pub type Tree =
  | number(u8)
  | tenths(u8)
  | x
  | y
  | unknown(Unknown)
  | bracketed(Tree, Shape)
  | negative(Tree, Spelling)
  | power(Tree, SmallPower, Spelling)
  | superscript(Tree, SmallPower)
  | sum(Tree, Tree, Spelling)
  | difference(Tree, Tree, Spelling)
  | product(Tree, Tree, Spelling)
  | quotient(Tree, Tree, Spelling)
  | canceled(Tree)  // This is the tree minus itself, so that hidden zeros are common.

pub data Ratio { top: Integer, bottom: Integer }

pub fn ratio(top: Int, bottom: Int) -> Ratio {
  Ratio { top: Integer.from_int(top), bottom: Integer.from_int(bottom) }
}

pub fn Ratio.equals(self, other: Ratio) -> Bool { @top.mul(other.bottom) == other.top.mul(@bottom) }

fn Ratio.plus(self, other: Ratio) -> Ratio {
  Ratio {
    top: @top.mul(other.bottom).add(other.top.mul(@bottom)),
    bottom: @bottom.mul(other.bottom),
  }
}

fn Ratio.times(self, other: Ratio) -> Ratio {
  Ratio { top: @top.mul(other.top), bottom: @bottom.mul(other.bottom) }
}

fn Ratio.flipped(self) -> Ratio? {
  if @top.is_zero() { none } else { Ratio { top: @bottom, bottom: @top } }
}

// Returns none if the tree divides by zero.
pub fn Tree.value(self, at: Values) -> Ratio? {
  match self {
    :number(n) => ratio(n, 1)
    :tenths(n) => ratio(n, 10)
    :x => ratio(at[0], 1)
    :y => ratio(at[1], 1)
    :unknown(letter) => ratio(at[letter.slot], 1)
    :bracketed(a, _) => a.value(at)
    :negative(a, _) => ratio(-1, 1).times(try a.value(at))
    :power(a, n, _) | :superscript(a, n) => {
      base = try a.value(at)
      var total = ratio(1, 1)
      for _ in 0..n.abs() { total = total.times(base) }
      if n < 0 { total.flipped() } else { total }
    }
    :sum(a, b, _) => (try a.value(at)).plus(try b.value(at))
    :difference(a, b, _) => (try a.value(at)).plus(ratio(-1, 1).times(try b.value(at)))
    :product(a, b, _) => (try a.value(at)).times(try b.value(at))
    :quotient(a, b, _) => (try a.value(at)).times(try (try b.value(at)).flipped())
    :canceled(a) => ratio(0, 1).times(try a.value(at))
  }
}

// Types the tree as a student would, adding only the brackets that it needs.
pub fn Tree.typed(self) -> Text {
  match self {
    :number(n) => "{n}"
    :tenths(n) => "{n / 10}.{n % 10}"
    :x => "x"
    :y => "y"
    :unknown(letter) => letter.typed
    :bracketed(a, shape) => "{shape.open}{a.typed()}{shape.close}"
    :negative(a, way) => "{way.minus}{a.typed_at(3)}"
    :power(a, n, way) => "{a.typed_at(5)}{way.caret}{n}"
    :superscript(a, n) => a.typed_at(5) + raised("{n}")
    :sum(a, b, way) => "{a.typed_at(1)}{way.plus}{b.typed_at(2)}"
    :difference(a, b, way) => "{a.typed_at(1)}{way.minus}{b.typed_at(2)}"
    :product(a, b, way) => {
      right = b.typed_at(3)
      needs_sign =
        way.times.is_blank() and right.trim().char_list()[0] is '0'..='9' | '-' | '−' | '–'
      "{a.typed_at(2)}{if needs_sign { "*" } else { way.times }}{right}"
    }
    :quotient(a, b, way) => "{a.typed_at(2)}{way.divide}{b.typed_at(3)}"
    :canceled(a) => "{a.typed_at(1)} - {a.typed_at(2)}"
  }
}

fn Tree.typed_at(self, needed: Int) -> Text {
  tightness = match self {
    :sum(_, _, _) | :difference(_, _, _) | :canceled(_) => 1
    :product(_, _, _) | :quotient(_, _, _) => 2
    :negative(_, _) => 3
    :power(_, _, _) | :superscript(_, _) => 4
    :number(_) | :tenths(_) | :x | :y | :unknown(_) | :bracketed(_, _) => 5
  }

  if tightness < needed { "({@typed()})" } else { @typed() }
}

// Writes an exponent in superscripts. Spaces stay as they are.
pub fn raised(exponent: Str) -> Text {
  exponent.char_list().map(char => "{raised_char(char)}").join("")
}

// Unicode has the superscripts 1 to 3 in Latin-1, and the other digits in order from U+2070.
fn raised_char(char: Char) -> Char {
  code = match char {
    '1' => 0xb9
    '2' => 0xb2
    '3' => 0xb3
    '0' | '4'..='9' => 0x2070 + Int(char) - '0'
    '+' => 0x207a
    '-' => 0x207b
    '(' => 0x207d
    ')' => 0x207e
    'n' => 0x207f
    'x' => 0x2e3
    else => Int(char)
  }

  Char.of(u32(code)) else panic("a superscript is a character")
}

// Says whether every operator has its operands, and exactly one value is left at the end.
pub fn is_well_formed(steps: [Step]) -> Bool {
  var depth = 0
  for step in steps {
    if step is :number(_) | :letter(_) { depth += 1 }
    if step is :add | :subtract | :multiply | :divide { depth -= 1 }
    if depth < 1 { return false }
  }

  depth == 1
}
