import ./solutions

fn question_for(model_text: Str?, name: Str = "") -> Question {
  unknown = solutions.letter_named(name)
  given: Model? = if model_text is some(text) { model.read(text, unknown) } else { none }
  Question.of(given, unknown)
}

const capitals = "ABCDEFGHIJKLMNOPQRSTUVWXYZ"

// An empty name means that there's no letter to solve for.
fn forgiven_capitals(model_text: Str?, name: Str) -> Text {
  question = question_for(model_text, name)
  capitals.char_list()
    .map(char => "{char}")
    .filter(typed => question.forgive(typed) is not none)
    .join("")
}

test forgiven_capitals {
  "x + 1", ""              => "X"
  "R - r", ""              => ""
  "Az + aZ + b", ""        => "B"
  "pi h(R^2 - r^2)", ""    => "H"
  "Pi + π + p", ""         => "P"
  "i p", ""                => "IP"
  "a - a + b^0 + 0c", ""   => "ABC"
  "7", ""                  => ""
  none, "n"                => "N"
  none, "N"                => ""
  "y = x + 1", "y"         => "XY"
  "X + a", "x"             => "A"
  "x + a", "X"             => "A"
  "x = a or x = ±b", "x"   => "ABX"
  "a and 2, or A; b", "x"  => "BX"
  "no real solutions", "x" => "X"
}

test "each capital is read as its own small letter, and the rest is left as it was" {
  capital = "{Char(capitals[each(0..26)])}"
  small = capital.lower_ascii()
  rest = each("", "²", " + {capital}", "{capital}!", "\t= π")
  expect question_for(small).forgive("{capital}{rest}") == "{small}{rest}"
}

test "only a capital from A to Z that begins the answer is forgiven" {
  question = question_for("a + x + z + π")
  expect question.forgive(each("", "x", "2X", "-X", "(X)", "xX", "Π", "É", "@", "[")) is none
}
