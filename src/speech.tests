import unicode
import server/scenarios
import ./capitals { Forgiven }
import ./parser
import ./plain { Tree }
import ./tool { output }

test formula {
  "3x^2 - 2xy"     => "3 x squared minus 2 x y"
  "2(x+1)y"        => "2 times open bracket x plus 1 close bracket times y"
  "1/2x"           => "1 divided by 2 times x"
  "1/-2x"          => "1 divided by minus 2 times x"
  "x^4y**3"        => "x to the power 4 times y cubed"
  "x^2^3"          => "x to the power 2 cubed"
  "x^2³"           => "x to the power 2 cubed"
  "x²^3"           => "x squared then cubed"
  "p i + Pi"       => "p i plus pi"
  "x⁴^2"           => "x to the power 4 then squared"
  "x⁻¹ × πR²"      => "x to the power minus 1 times pi capital R squared"
  ".5 + 5. + 1.25" => "0.5 plus 5 plus 1.25"
}

test unreadable {
  "I don't know?" => "capital I don't know question mark"
  "y=sqrt(x**2)"  => "y equals sqrt open bracket x to the power 2 close bracket"
  "[0, 1)"        => "open square bracket 0 comma 1 close bracket"
  "(0, 1]"        => "open bracket 0 comma 1 close square bracket"
  "\{x}!"         => "open curly bracket x close curly bracket exclamation mark"
  "y = .5x + 2.5" => "y equals dot 5x plus 2.5"
  "f' isn’t x.y"  => "f apostrophe isn’t x dot y"
  "x⁻¹²3 = y²⁺¹"  => "x to the power minus 12 then 3 equals y to the power open bracket 2 plus 1 close bracket"
}

test "an unreadable answer's raised exponent is heard whole, and apart from what follows" {
  expect unreadable("nxⁿ⁻¹") == "nx to the power open bracket n minus 1 close bracket"
  expect unreadable("y = x²⁺¹") != unreadable("y = x² + 1")
}

test "each tab is spoken, and ends an exponent" {
  expect unreadable("a\t\tb \t c") == "a tab tab b tab c"
  expect unreadable("x²\t³") == "x to the power 2 tab to the power 3"
  expect unreadable("x²\t^3") == "x to the power 2 tab to the power 3"
}

test "each symbol in an unreadable answer is called by its name" {
  expect unreadable("a=b≠c≈d") == "a equals b does not equal c is about d"
  expect unreadable("a<b>c") == "a less than b greater than c"
  expect unreadable("a≤b≥c") == "a less than or equal to b greater than or equal to c"
  expect unreadable("a+b-c*d/e^π") == "a plus b minus c times d divided by e to the power pi"
  expect unreadable("±√|a_b") == "plus or minus root bar a underscore b"
  expect unreadable("a,b:c;d!?") == "a comma b colon c semicolon d exclamation mark question mark"
  expect unreadable("\"“”'‘’`") == "quote quote quote apostrophe apostrophe apostrophe backtick"
  expect unreadable("\\‐‑—~") == "backslash dash dash dash tilde"
  expect unreadable("%$#&@") == "percent dollar hash ampersand at sign"
}

test "no punctuation on a keyboard is left for the screen reader to skip, or sounds like another" {
  var heard = Set<Text>()
  for byte in u8('!')..='~' {
    spoken = unreadable("1{Char(byte)}x")
    expect spoken.bytes.all(said => said.is_letter() or said.is_digit() or said == ' ')
    expect not heard.has(spoken)
    heard.add(spoken)
  }
}

// What a listener would write down. "Squared" and "cubed" are complete, as superscripts are, but
// what follows "to the power" may have a power of its own. Two superscripts can't be in a row.
const dictation = [
  ("then squared", "then ^2"),
  ("then cubed", "then ^3"),
  ("open bracket", "("),
  ("close bracket", ")"),
  ("open square bracket", "["),
  ("close square bracket", "]"),
  ("open curly bracket", "\{"),
  ("close curly bracket", "}"),
  ("plus", "+"),
  ("minus", "-"),
  ("times", "*"),
  ("divided by", "/"),
  ("to the power", "^"),
  ("squared", "²"),
  ("cubed", "³"),
  ("capital X", "X"),
]

fn in_symbols(spoken: Str) -> Text {
  var heard = copy spoken
  for (words, symbol) in dictation { heard = heard.replace(words, symbol) }
  heard
}

fn written_down(spoken: Str) -> Text {
  var heard = in_symbols(spoken)

  // "Then" says that the power before it is complete too.
  while heard.cut_text(" then ") is (before, some(after)) {
    heard = "{with_last_power_raised(before)} {after}"
  }

  heard
}

fn with_last_power_raised(text: Str) -> Text {
  if not text[text.size - 1].is_digit() { return text }
  (base, some(exponent)) = text.cut_last('^') else return text
  base + plain.raised(exponent.replace(" ", ""))
}

fn expect_faithful(text: Str) {
  spoken = formula(text)
  expect spoken.bytes.all(byte => byte.is_letter() or byte.is_digit() or byte is ' ' | '.')

  // A screen reader says x and X alike.
  expect spoken.count("X") == spoken.count("capital X")
  expect parser.parse(written_down(spoken)).steps == parser.parse(text).steps

  // The same formula may be one side of an equation, which is unreadable.
  side = unreadable("y = {text}").trim_prefix("y equals ")
  expect parser.parse(written_down(side)).steps == parser.parse(text).steps
}

test "writing down what's spoken gives the same formula" (tree: Tree) {
  expect_faithful(tree.typed())
}

const power_pieces = ["^2", "^3", "^4", "^-2", "^1", "²", "³", "⁴", "⁻²", "y", "/2", "^(2)", ""]

test "so it does for every run of up to four powers and factors" {
  first = power_pieces[each(0..power_pieces.size)]
  spaced = power_pieces.map(piece => " {piece}")
  for text in plain.runs_of("x{first}", spaced.map(piece => piece[..])) {
    _ = parser.parse(text) catch _ { continue }
    expect_faithful(text)
  }
}

// Returns the exponent that a listener hears, and what follows it. An exponent is a bracket, or
// else one number or letter with its sign. If a letter or a number runs on from it, the listener
// takes that to be raised too.
fn heard_power(spoken: Str) -> (Text, Text) {
  (_, some(power)) = in_symbols(spoken).cut('^') else return ("", "")
  (exponent, rest) = if power.starts_with(" (") and power.cut_last(')') is (inside, some(after)) {
    (inside[2..], after)
  } else {
    start = if power.starts_with(" -") { 2 } else { 0 }
    end = [" then ", " + ", " - "].filter_map(stop => power[start..].find_bytes(stop)).min()
    at = start + (end else power.size - start)
    (power[..at], power[at..])
  }

  (exponent.replace(" ", ""), rest.trim_prefix(" then ").replace(" ", ""))
}

const exponent_pieces = ["1", "2", "n", "x", "-", "+", " ", "(", ")", ""]

test "a listener can tell which part of an unreadable answer was raised" {
  after = each("", "+1", "-n", "x", "3")
  for exponent in plain.runs_of(each("2", "n", "-", "("), exponent_pieces) {
    typed = "y = 5{plain.raised(exponent.trim())}{after}"
    expect (typed, heard_power(unreadable(typed))) == (typed, (exponent.replace(" ", ""), after))
  }
}

test "every Latin letter that Unicode has as a superscript is spoken as a power" {
  for code in 0..=0x10ffff {
    char = Char.of(u32(code)) else continue
    is_subscript = code is 0x1d62..=0x1d6a | 0x2090..=0x209c | 0x2c7c
    if is_subscript or unicode.category(char) != :modifier_letter { continue }
    letter = unicode.nfkc("{char}")
    if letter.is_ascii() {
      expect unreadable("2{char}") == "2 to the power {formula(letter)}"
    }
  }
}

test "each letter is spoken by its own name" {
  for letter in "abcdefghijklmnopqrstuvwxyz".char_list().map(char => "{char}") {
    expect formula(letter) == letter
    expect formula(letter.upper_ascii()) == "capital {letter.upper_ascii()}"
  }
}

test "a capital that stands alone in an unreadable answer is spoken" with scenarios {
  input = "Ana: sqrt(R) - r\nBen: sqrt(r) - R\nCy: 2R @ AB\nDi: I'm not sure, Sir\n"
  expect output("", input) == """
    4 answers: 0 groups, 4 unreadable.

    Unreadable: 1 answer.
    Reason: it uses a function.
    sqrt open bracket capital R close bracket minus r
    From Ana.

    Unreadable: 1 answer.
    Reason: it uses a function.
    sqrt open bracket r close bracket minus capital R
    From Ben.

    Unreadable: 1 answer.
    Reason: it has an unknown symbol.
    2 capital R at sign AB
    From Cy.

    Unreadable: 1 answer.
    Reason: it has an unknown symbol.
    I'm not sure comma Sir
    From Di.

    """
}

// None of these makes a word with a letter beside it.
fn neighbors() -> List<Text> {
  keys = List.filled_by(95, i => Char(u8(' ' + i))).filter(char => not unicode.is_letter(char))
  keys.map(char => "{char}") + ["", "\t", "\u{a0}", "π", "√", "−", "’", "½", "²", "ⁿ", "₁", "ₙ"]
}

// A screen reader says R and r alike, and doesn't say spaces.
fn sound(text: Str) -> Text { unreadable(text).lower_ascii().replace(" ", "") }

test "a capital that's in no word is heard as one, whatever is beside it" {
  all = neighbors()
  before = all[each(0..all.size)]
  for after in all {
    typed = "{before}Z{after}"
    expect (typed, sound(typed)) == (typed, sound("{before}z{after}").replace("z", "capitalz"))
    expect unreadable(typed).words().has("capital")
  }
}

test "each letter from A to Z is called a capital, even if it's raised, and no other is" {
  for letter in "ABCDEFGHIJKLMNOPQRSTUVWXYZ".char_list() {
    expect unreadable("2{letter}!") == "2 capital {letter} exclamation mark"
  }

  expect unreadable("2ᴺ") == "2 to the power capital N"
  expect unreadable("a z É Ω Ю") == "a z É Ω Ю"
}

test "a capital in a longer word is left to the screen reader" {
  word = each("AB", "xY", "Sir", "I'm", "I’M", "O'Neil", "Sí", "éA", "E\u{301}", "e\u{301}A", "Aя")
  expect unreadable("2{word} {word}") == "2{word} {word}"
}

fn for_capital_r(text: Str) -> Text { solution_list(text, Reading.strict(plain.letter('R'))) }

test for_capital_r {
  "R=1;2=R"          => "capital R equals 1 semicolon 2 equals capital R"
  "= 2r², 1/2y"      => "equals 2 r squared comma 1 divided by 2 times y"
  "1 OR 2 And .5"    => "1 or 2 and 0.5"
  "1, or 2,AND -3.0" => "1 comma or 2 comma and minus 3.0"
}

test "each spelling of a plus-or-minus is spoken alike, and as any other sign would be" {
  expect for_capital_r(each("±3", "+/-3", "+-3")) == "plus or minus 3"
  expect for_capital_r("π+1/±2y") == "pi plus 1 divided by plus or minus 2 times y"
  expect for_capital_r("+-1+-4") == "plus or minus 1 plus minus 4"
}

fn forgiven_for_x(text: Str) -> Text {
  solution_list(text, Reading { unknown: plain.x, forgiven: Forgiven { flags: [true; 26] } })
}

test forgiven_for_x {
  "X = -2 or x = -3" => "capital X equals minus 2 or x equals minus 3"
  "X=±aB"            => "capital X equals plus or minus a capital B"
  "A² ± a = x; a"    => "capital A squared plus or minus a equals x semicolon a"
  "A, x = A"         => "capital A comma x equals capital A"
  "x = PI or pI = X" => "x equals capital P capital I or p capital I equals capital X"
  "Pi p"             => "pi p"
  "No solution"      => "No solution"
}
