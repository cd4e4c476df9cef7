import server/scenarios
import ./listener { in_symbols }
import ./plain
import ./tool { output }

test speak {
  "I don't know?" => "capital I don't know question mark"
  "y=sqrt(x**2)"  => "y equals sqrt open bracket x to the power 2 close bracket"
  "[0, 1)"        => "open square bracket 0 comma 1 close bracket"
  "(0, 1]"        => "open bracket 0 comma 1 close square bracket"
  "\{x}!"         => "open curly bracket x close curly bracket exclamation mark"
  "y = .5x + 2.5" => "y equals dot 5x plus 2.5"
  "f' isn’t x.y"  => "f apostrophe isn’t x dot y"
  "x⁻¹²3 = y²⁺¹"  => "x to the power minus 12 then 3 equals y to the power open bracket 2 plus 1 close bracket"
}

test "each tab is spoken, and ends an exponent" {
  expect speak("a\t\tb \t c") == "a tab tab b tab c"
  expect speak("x²\t³") == "x to the power 2 tab to the power 3"
  expect speak("x²\t^3") == "x to the power 2 tab to the power 3"
}

test "each symbol in an unreadable answer is called by its name" {
  expect speak("a=b≠c≈d") == "a equals b does not equal c is about d"
  expect speak("a<b>c") == "a less than b greater than c"
  expect speak("a≤b≥c") == "a less than or equal to b greater than or equal to c"
  expect speak("a+b-c*d/e^π") == "a plus b minus c times d divided by e to the power pi"
  expect speak("±√|a_b") == "plus or minus root bar a underscore b"
  expect speak("a,b:c;d!?") == "a comma b colon c semicolon d exclamation mark question mark"
  expect speak("\"“”'‘’`") == "quote quote quote apostrophe apostrophe apostrophe backtick"
  expect speak("\\‐‑—~") == "backslash dash dash dash tilde"
  expect speak("%$#&@") == "percent dollar hash ampersand at sign"
}

test "no punctuation on a keyboard is left for the screen reader to skip, or sounds like another" {
  var heard = Set<Text>()
  for byte in u8('!')..='~' {
    spoken = speak("1{Char(byte)}x")
    expect spoken.bytes.all(said => said.is_letter() or said.is_digit() or said == ' ')
    expect not heard.has(spoken)
    heard.add(spoken)
  }
}

// Superscripts

test "an unreadable answer's raised exponent is heard whole, and apart from what follows" {
  expect speak("nxⁿ⁻¹") == "nx to the power open bracket n minus 1 close bracket"
  expect speak("y = x²⁺¹") != speak("y = x² + 1")
}

// Returns the exponent that a listener hears, and what follows it. An exponent is a bracket, or
// else one number or letter with its sign. If a letter or a number runs on from it, the listener
// takes that to be raised too.
fn heard_power(spoken: Str) -> (Text, Text) {
  (_, some(power)) = in_symbols(spoken).cut('^') else return ("", "")
  (exponent, rest) = if power.starts_with(" (") and power.cut_last(')') is (inside, some(after)) {
    (inside[2..], after)
  } else {
    start = if power.starts_with(" -") { 2 } else { 0 }
    end = [" then ", " + ", " - "].filter_map(stop => power[start..].find_bytes(stop)).min()
    at = start + (end else power.size - start)
    (power[..at], power[at..])
  }

  (exponent.replace(" ", ""), rest.trim_prefix(" then ").replace(" ", ""))
}

const exponent_pieces = ["1", "2", "n", "x", "-", "+", " ", "(", ")", ""]

test "a listener can tell which part of an unreadable answer was raised" {
  after = each("", "+1", "-n", "x", "3")
  for exponent in plain.runs_of(each("2", "n", "-", "("), exponent_pieces) {
    typed = "y = 5{plain.raised(exponent.trim())}{after}"
    expect (typed, heard_power(speak(typed))) == (typed, (exponent.replace(" ", ""), after))
  }
}

test "every Latin letter that Unicode has as a superscript is spoken as a power" {
  for code in 0..=0x10ffff {
    char = Char.of(u32(code)) else continue
    is_subscript = code is 0x1d62..=0x1d6a | 0x2090..=0x209c | 0x2c7c
    if is_subscript or unicode.category(char) != :modifier_letter { continue }
    letter = unicode.nfkc("{char}")
    if letter.is_ascii() {
      expect speak("2{char}") == "2 to the power {speech.formula(letter)}"
    }
  }
}

// Capitals

test "a capital that stands alone in an unreadable answer is spoken" with scenarios {
  input = "Ana: sqrt(R) - r\nBen: sqrt(r) - R\nCy: 2R @ AB\nDi: I'm not sure, Sir\n"
  expect output("", input) == """
    4 answers: 0 groups, 4 unreadable.

    Unreadable: 1 answer.
    Reason: it uses a function.
    sqrt open bracket capital R close bracket minus r
    From Ana.

    Unreadable: 1 answer.
    Reason: it uses a function.
    sqrt open bracket r close bracket minus capital R
    From Ben.

    Unreadable: 1 answer.
    Reason: it has an unknown symbol.
    2 capital R at sign AB
    From Cy.

    Unreadable: 1 answer.
    Reason: it has an unknown symbol.
    I'm not sure comma Sir
    From Di.

    """
}

// None of these makes a word with a letter beside it.
fn neighbors() -> List<Text> {
  keys = List.filled_by(95, i => Char(u8(' ' + i))).filter(char => not unicode.is_letter(char))
  keys.map(char => "{char}") + ["", "\t", "\u{a0}", "π", "√", "−", "’", "½", "²", "ⁿ", "₁", "ₙ"]
}

// A screen reader says R and r alike, and doesn't say spaces.
fn sound(text: Str) -> Text { speak(text).lower_ascii().replace(" ", "") }

test "a capital that's in no word is heard as one, whatever is beside it" {
  all = neighbors()
  before = all[each(0..all.size)]
  for after in all {
    typed = "{before}Z{after}"
    expect (typed, sound(typed)) == (typed, sound("{before}z{after}").replace("z", "capitalz"))
    expect speak(typed).words().has("capital")
  }
}

test "each letter from A to Z is called a capital, even if it's raised, and no other is" {
  for letter in "ABCDEFGHIJKLMNOPQRSTUVWXYZ".char_list() {
    expect speak("2{letter}!") == "2 capital {letter} exclamation mark"
  }

  expect speak("2ᴺ") == "2 to the power capital N"
  expect speak("a z É Ω Ю") == "a z É Ω Ю"
}

test "a capital in a longer word is left to the screen reader" {
  word = each("AB", "xY", "Sir", "I'm", "I’M", "O'Neil", "Sí", "éA", "E\u{301}", "e\u{301}A", "Aя")
  expect speak("2{word} {word}") == "2{word} {word}"
}
