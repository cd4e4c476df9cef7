import ./plain { letter }
import ./solutions

// An empty name means that there's no letter to solve for.
fn forgiven_for(model_text: Str?, name: Str = "") -> Forgiven {
  unknown = solutions.letter_named(name)
  given: Model? = if model_text is some(text) { model.read(text, unknown) } else { none }
  forgiven_by(given, unknown)
}

const alphabet = "ABCDEFGHIJKLMNOPQRSTUVWXYZ"

fn forgiven_capitals(model_text: Str?, name: Str) -> Text {
  forgiven = forgiven_for(model_text, name)
  var found = ""
  for capital in alphabet.char_list() {
    if forgiven.read(letter(capital)) != letter(capital) { found.push_char(capital) }
  }

  found
}

test forgiven_capitals {
  "x + 1", ""              => "X"
  "R - r", ""              => ""
  "Az + aZ + b", ""        => "B"
  "pi h(R^2 - r^2)", ""    => "H"
  "Pi + π + p", ""         => "P"
  "i p", ""                => "IP"
  "a - a + b^0 + 0c", ""   => "ABC"
  "7", ""                  => ""
  none, "n"                => "N"
  none, "N"                => ""
  "y = x + 1", "y"         => "XY"
  "X + a", "x"             => "A"
  "x + a", "X"             => "A"
  "x = a or x = ±b", "x"   => "ABX"
  "a and 2, or A; b", "x"  => "BX"
  "no real solutions", "x" => "X"
}

test "each capital is read as its own small letter, and any other letter as itself" {
  capital = Char(alphabet[each(0..26)])
  small = capital.lower_ascii()
  forgiven = forgiven_for("{small} + π")
  for typed in "{alphabet.lower_ascii()}{alphabet}π".char_list() {
    expect forgiven.read(letter(typed)) == letter(if typed == capital { small } else { typed })
  }
}
