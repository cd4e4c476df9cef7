import ./plain

fn kinds(text: Str) -> List<Kind> { split(text).map(token => token.kind) }

fn pieces(text: Str) -> Text { split(text).map(token => token.span.of(text)).join("|") }

test pieces {
  ""                    => ""
  "2xy+ 3.25"           => "2|x|y|+|3.25"
  ".5 5. 1.2.3"         => ".5|5.|1.2|.3"
  "2pir**2"             => "2|pi|r|**|2"
  "x⁻¹²y³"              => "x|⁻¹²|y|³"
  "x\u{a0}−\u{200b}\t1" => "x|−|1"
}

test kinds {
  "azAZ"    => [:letter(0), :letter(25), :letter(26), :letter(51)]
  "pi Pi π" => [:letter(pi), :letter(pi), :letter(pi)]
  "-−–"     => [:minus, :minus, :minus]
  "*×·⋅"    => [:times, :times, :times, :times]
  "+/÷^**"  => [:plus, :divide, :divide, :caret, :caret]
  "⁻¹² ⁹⁰"  => [:superscript(-12), :superscript(90)]
  "([\{"    => [:open(:round), :open(:square), :open(:curly)]
  ")]}"     => [:close(:round), :close(:square), :close(:curly)]
}

test "a function is never read as a product of letters" {
  expect split(each("sqrt(x)", "2xsinx", "Log(x)", "ln x", "√x")) fails :function
}

// This is the list in NOTES.md.
const listed_functions = "abs cbrt ceil cos cot csc exp floor ln log mod root sec sin sqrt tan"

test "each function's name is refused in either case, wherever it stands" {
  for name in listed_functions.words() {
    for typed in [copy name, name.upper_ascii(), name[..1].upper_ascii() + name[1..]] {
      for text in [typed, "{typed}(x + y)", "2x{typed}y", "pi{typed} x", "1 + {typed}²x"] {
        expect split(text) fails :function
      }
    }
  }
}

test "every other word of up to three letters is a product" {
  letters = "abcdefghijklmnopqrstuvwxyz".char_list().map(letter => "{letter}")
  names = listed_functions.words().list()
  first = letters[each(0..26)]
  for second in letters {
    for third in letters + [""] {
      word = "{first}{second}{third}"
      if names.any(name => word.contains(name)) { continue }
      expect split(word).size == word.size - word.count("pi")
    }
  }
}

test "letters are numbered a to z, and then A to Z" {
  for i, letter in "abcdefghijklmnopqrstuvwxyzABCDEFGHIJKLMNOPQRSTUVWXYZ".char_list() {
    expect kinds("{letter}") == [:letter(i)]
  }
}

test "a superscript is the number that it shows" {
  for n in -120..=120 { expect kinds(plain.raised("{n}")) == [:superscript(n)] }
}

test "no character is given a meaning, or skipped, unless it's listed here" {
  var read = "", skipped = List<Int>()
  for code in 0..=0x10ffff {
    char = Char.of(u32(code)) else continue
    found = split("{char}") catch _ { continue }
    if found.is_empty() { skipped.push(code) } else { read.push_char(char) }
  }

  expect read
    == "()*+-/0123456789ABCDEFGHIJKLMNOPQRSTUVWXYZ[]^abcdefghijklmnopqrstuvwxyz\{}"
      + "²³·¹×÷π–⁰⁴⁵⁶⁷⁸⁹−⋅"
  expect skipped
    == [9, 10, 11, 12, 13, 32, 0x85, 0xa0, 0x1680]
      + List.filled_by(12, i => 0x2000 + i)
      + [0x2028, 0x2029, 0x202f, 0x205f, 0x3000, 0xfeff]
}

test "other symbols are refused" {
  expect split(each("x!", "|x|", "0,5", "x.y", "x⁻", "½", "é", "x\u{1b}")) fails :unknown_symbol
  expect split("y = x") fails :equation
  expect split("x" + "⁹".repeat(19)) fails :huge_exponent
}

test "a letter is named as the tokenizer numbers it, and nothing else names one" {
  for byte in u8(0)..128 {
    text = "{Char(byte)}"
    expect (letter_named(text) is not none) == byte.is_letter()
    if letter_named(text) is some(letter) { expect split(text)[0].kind == :letter(letter) }
  }

  expect ["", "xy", "x ", "pi", "π", "é"].all(text => letter_named(text) is none)
}
