import ./plain

fn postfix(text: Str) -> Text {
  words = parse(text).steps.map(step => match step {
    :number(number) => "{number}"
    :letter(letter) => "{Char(u8(letter + 'a'))}"
    :append_digit(digit) => "digit{digit}"
    :decimal_places(places) => "places{places}"
    :power(exponent) => "^{exponent}"
    else => "{step}"
  })

  words.join(" ")
}

test postfix {
  "a - b - c"              => "a b subtract c subtract"
  "a + b*c"                => "a b c multiply add"
  "a / b / c"              => "a b divide c divide"
  "1/2x"                   => "1 2 divide x multiply"
  "2(x + 1)[y]"            => "2 x 1 add multiply y multiply"
  "-x^2"                   => "x ^2 negate"
  "(-x)²"                  => "x negate ^2"
  "a - -b + +c"            => "a b negate subtract c add"
  "xy^-2z"                 => "x y ^-2 multiply z multiply"
  "x^2^3"                  => "x ^8"
  "x^\{(7 - 1)/2 + 2*1.0}" => "x ^5"
  "007.250"                => "7250 places3"
  "12345678901234567890"   => "123456789012345678 digit9 digit0"
}

test "each part spans the text that it came from" {
  text = " -2(x+1)^2 / +y"
  expect parse(text).parts.map(part => part.span.of(text)).join("|")
    == "2|-2|x|1|(x+1)|(x+1)^2|-2(x+1)^2|+y|-2(x+1)^2 / +y"
}

test "what's malformed or unclear is refused" {
  expect parse(each("", " \t")) fails :blank
  expect parse(each("x +", "* x", "()", "x^", "²", "(x -) 1")) fails :missing_operand
  expect parse(each("x2", "1 1/2", "(x + 1)2", "1.2.3", "1e3")) fails :missing_operator
  expect parse(each("(x", "x)", "(x]", "[(x])")) fails :unmatched
}

test "an exponent has to be a whole number that fits" {
  expect parse(each("2^n", "x^0.5", "x^(1/2)", "x^2^-1")) fails :bad_exponent
  expect parse(each("x^9^9^9", "x^9223372036854775808", "x^(-2)^63")) fails :huge_exponent
  expect parse("x^(1/0)") fails :divides_by_zero
  expect postfix("x^9223372036854775807") == "x ^9223372036854775807"
}

test "an exponent never wraps around, at any step" {
  (largest, smallest) = ("9223372036854775807", "(-9223372036854775807 - 1)")
  exponent = each(
    "{largest} + {largest}",
    "-{largest} - {largest}",
    "4294967296 * 4294967296",
    "2^64 - 1",
    "18446744073709551618",
    "-{smallest} + 1",
    "{smallest}/-1",
  )

  expect parse("x^({exponent})") fails :huge_exponent
}

expect parse("x^0.0000000000000000001") fails :bad_exponent

table Piece | text: Str {
  letter    | "x"
  number    | "2"
  point     | "."
  plus      | "+"
  minus     | "-"
  times     | "*"
  divide    | "/"
  caret     | "^"
  square    | "²"
  open      | "("
  close     | ")"
}

test "whatever is accepted leaves exactly one value on the stack" (pieces: List<Piece>) {
  parsed = parse(pieces.map(piece => piece.text).join("")) catch _ { return }
  expect plain.is_well_formed(parsed.steps)
}
