import ./capitals { Forgiven }
import ./listener { written_down }
import ./parser
import ./plain { Tree }
import ./unreadable_speech

test formula {
  "3x^2 - 2xy"     => "3 x squared minus 2 x y"
  "2(x+1)y"        => "2 times open bracket x plus 1 close bracket times y"
  "1/2x"           => "1 divided by 2 times x"
  "1/-2x"          => "1 divided by minus 2 times x"
  "x^4y**3"        => "x to the power 4 times y cubed"
  "x^2^3"          => "x to the power 2 cubed"
  "x^2³"           => "x to the power 2 cubed"
  "x²^3"           => "x squared then cubed"
  "p i + Pi"       => "p i plus pi"
  "x⁴^2"           => "x to the power 4 then squared"
  "x⁻¹ × πR²"      => "x to the power minus 1 times pi capital R squared"
  ".5 + 5. + 1.25" => "0.5 plus 5 plus 1.25"
}

fn expect_faithful(text: Str) {
  spoken = formula(text)
  expect spoken.bytes.all(byte => byte.is_letter() or byte.is_digit() or byte is ' ' | '.')

  // A screen reader says x and X alike.
  expect spoken.count("X") == spoken.count("capital X")
  expect parser.parse(written_down(spoken)).steps == parser.parse(text).steps

  // The same formula may be one side of an equation, which is unreadable.
  side = unreadable_speech.speak("y = {text}").trim_prefix("y equals ")
  expect parser.parse(written_down(side)).steps == parser.parse(text).steps
}

test "writing down what's spoken gives the same formula" (tree: Tree) {
  expect_faithful(tree.typed())
}

const power_pieces = ["^2", "^3", "^4", "^-2", "^1", "²", "³", "⁴", "⁻²", "y", "/2", "^(2)", ""]

test "so it does for every run of up to four powers and factors" {
  first = power_pieces[each(0..power_pieces.size)]
  spaced = power_pieces.map(piece => " {piece}")
  for text in plain.runs_of("x{first}", spaced.map(piece => piece[..])) {
    _ = parser.parse(text) catch _ { continue }
    expect_faithful(text)
  }
}

test "each letter is spoken by its own name" {
  for letter in "abcdefghijklmnopqrstuvwxyz".char_list().map(char => "{char}") {
    expect formula(letter) == letter
    expect formula(letter.upper_ascii()) == "capital {letter.upper_ascii()}"
  }
}

fn for_capital_r(text: Str) -> Text { solution_list(text, Reading.strict(plain.letter('R'))) }

test for_capital_r {
  "R=1;2=R"          => "capital R equals 1 semicolon 2 equals capital R"
  "= 2r², 1/2y"      => "equals 2 r squared comma 1 divided by 2 times y"
  "1 OR 2 And .5"    => "1 or 2 and 0.5"
  "1, or 2,AND -3.0" => "1 comma or 2 comma and minus 3.0"
}

test "each spelling of a plus-or-minus is spoken alike, and as any other sign would be" {
  expect for_capital_r(each("±3", "+/-3", "+-3")) == "plus or minus 3"
  expect for_capital_r("π+1/±2y") == "pi plus 1 divided by plus or minus 2 times y"
  expect for_capital_r("+-1+-4") == "plus or minus 1 plus minus 4"
}

fn forgiven_for_x(text: Str) -> Text {
  solution_list(text, Reading { unknown: plain.x, forgiven: Forgiven { flags: [true; 26] } })
}

test forgiven_for_x {
  "X = -2 or x = -3" => "capital X equals minus 2 or x equals minus 3"
  "X=±aB"            => "capital X equals plus or minus a capital B"
  "A² ± a = x; a"    => "capital A squared plus or minus a equals x semicolon a"
  "A, x = A"         => "capital A comma x equals capital A"
  "x = PI or pI = X" => "x equals capital P capital I or p capital I equals capital X"
  "Pi p"             => "pi p"
  "No solution"      => "No solution"
}
