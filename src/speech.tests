import ./parser
import ./plain { Tree }

test formula {
  "3x^2 - 2xy"     => "3 x squared minus 2 x y"
  "2(x+1)y"        => "2 times open bracket x plus 1 close bracket times y"
  "1/2x"           => "1 divided by 2 times x"
  "1/-2x"          => "1 divided by minus 2 times x"
  "x^4y**3"        => "x to the power 4 times y cubed"
  "x^2^3"          => "x to the power 2 cubed"
  "x^2³"           => "x to the power 2 cubed"
  "x²^3"           => "x squared then cubed"
  "p i + Pi"       => "p i plus pi"
  "x⁴^2"           => "x to the power 4 then squared"
  "x⁻¹ × πR²"      => "x to the power minus 1 times pi capital R squared"
  ".5 + 5. + 1.25" => "0.5 plus 5 plus 1.25"
}

test unreadable {
  "I don't know?" => "I don't know question mark"
  "y=sqrt(x**2)"  => "y equals sqrt open bracket x to the power 2 close bracket"
}

test "each symbol in an unreadable answer is called by its name" {
  (symbol, name) = each([
    ("=", "equals"),
    ("<", "less than"),
    (">", "greater than"),
    ("√", "root"),
    ("|", "bar"),
    ("_", "underscore"),
    (",", "comma"),
    (":", "colon"),
    ("!", "exclamation mark"),
    ("?", "question mark"),
    ("+", "plus"),
    ("-", "minus"),
    ("*", "times"),
    ("/", "divided by"),
    ("^", "to the power"),
    ("π", "pi"),
  ])

  expect unreadable("a{symbol}b") == "a {name} b"
}

// What a listener would write down. "Squared" and "cubed" are complete, as superscripts are, but
// what follows "to the power" may have a power of its own.
const dictation = [
  ("open bracket", "("),
  ("close bracket", ")"),
  ("plus", "+"),
  ("minus", "-"),
  ("times", "*"),
  ("divided by", "/"),
  ("to the power", "^"),
  ("squared", "²"),
  ("cubed", "³"),
  ("capital X", "X"),
]

fn written_down(spoken: Str) -> Text {
  var heard = copy spoken
  for (words, symbol) in dictation { heard = heard.replace(words, symbol) }

  // "Then" says that the power before it is complete too.
  while heard.cut_text(" then ") is (before, some(after)) {
    heard = "{with_last_power_raised(before)} {after}"
  }

  heard
}

fn with_last_power_raised(text: Str) -> Text {
  if not text[text.size - 1].is_digit() { return text }
  (base, some(exponent)) = text.cut_last('^') else return text
  base + plain.raised(exponent.replace(" ", ""))
}

fn expect_faithful(text: Str) {
  spoken = formula(text)
  expect spoken.bytes.all(byte => byte.is_letter() or byte.is_digit() or byte is ' ' | '.')

  // A screen reader says x and X alike.
  expect spoken.count("X") == spoken.count("capital X")
  expect parser.parse(written_down(spoken)).steps == parser.parse(text).steps
}

test "writing down what's spoken gives the same formula" (tree: Tree) {
  expect_faithful(tree.typed())
}

const power_pieces = ["^2", "^3", "^4", "^-2", "^1", "²", "³", "⁴", "⁻²", "y", "/2", "^(2)", ""]

test "so it does for every run of up to four powers and factors" {
  first = power_pieces[each(0..power_pieces.size)]
  for second in power_pieces {
    for third in power_pieces {
      for fourth in power_pieces {
        text = "x{first} {second} {third} {fourth}"
        _ = parser.parse(text) catch _ { continue }
        expect_faithful(text)
      }
    }
  }
}

test "each letter is spoken by its own name" {
  for letter in "abcdefghijklmnopqrstuvwxyz".char_list().map(char => "{char}") {
    expect formula(letter) == letter
    expect formula(letter.upper_ascii()) == "capital {letter.upper_ascii()}"
  }
}
