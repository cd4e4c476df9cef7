import ./parser
import ./plain { Tree }

test formula {
  "3x^2 - 2xy"     => "3 x squared minus 2 x y"
  "2(x+1)y"        => "2 times open bracket x plus 1 close bracket times y"
  "1/2x"           => "1 divided by 2 times x"
  "1/-2x"          => "1 divided by minus 2 times x"
  "x^4y**3"        => "x to the power 4 times y cubed"
  "x^2^3"          => "x to the power 2 cubed"
  "x⁴^2"           => "x to the power 4 then squared"
  "x⁻¹ × πR²"      => "x to the power minus 1 times pi capital R squared"
  ".5 + 5. + 1.25" => "0.5 plus 5 plus 1.25"
}

test unreadable {
  "I don't know?" => "I don't know question mark"
  "y=sqrt(x**2)"  => "y equals sqrt open bracket x to the power 2 close bracket"
}

// What a listener would write down.
const dictation = [
  ("open bracket", "("),
  ("close bracket", ")"),
  ("plus", "+"),
  ("minus", "-"),
  ("times", "*"),
  ("divided by", "/"),
  ("to the power", "^"),
  ("squared", "^2"),
  ("cubed", "^3"),
]

test "writing down what's spoken gives the same formula" (tree: Tree) {
  var heard = formula(tree.typed())
  expect heard.bytes.all(byte => byte.is_letter() or byte.is_digit() or byte is ' ' | '.')
  for (words, symbol) in dictation { heard = heard.replace(words, symbol) }
  expect parser.parse(heard).steps == parser.parse(tree.typed()).steps
}
