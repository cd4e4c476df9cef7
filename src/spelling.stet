// How the words of a polynomial may be spelled. This is for claims, and never runs. It repeats
// the tokenizer's lists on purpose, so that a slip in either one fails a proof.
import ./formula { small_number_limit }
import ./tokens { Kind }

// A number's digits may have a decimal point among them.
pub spec type Word = number([u8]) | symbol(Kind)

// Returns none if the text has anything that a polynomial can't.
pub spec fn words(text: [u8]) -> [Word]? {
  decreases text.size

  (char, size) = text.decode_char(0) else return []
  if char.is_space() or char is '\u{200b}' | '\u{feff}' { return words(text[size..]) }
  (kind, length) = try first_word(text, char, size)
  if not 0 < length <= text.size { return none }
  [word(kind, text[..length])] + try words(text[length..])
}

pub spec fn word(kind: Kind, typed: [u8]) -> Word {
  if kind is :number { :number(typed) } else { :symbol(kind) }
}

// Returns the kind and the length of the first word, given its first character.
pub spec fn first_word(text: [u8], char: Char, size: Int) -> (Kind, Int)? {
  match char {
    '0'..='9' | '.' => (:number, try number_length(text))
    'a'..='z' | 'A'..='Z' => first_letter(text)
    '*' => if text.starts_with("**") { (:caret, 2) } else { (:times, size) }
    '×' | '·' | '⋅' => (:times, size)
    '+' => (:plus, size)
    '-' | '−' | '–' => (:minus, size)
    '/' | '÷' => (:divide, size)
    '^' => (:caret, size)
    'π' => (:letter(52), size)
    '(' => (:open(:round), size)
    ')' => (:close(:round), size)
    '[' => (:open(:square), size)
    ']' => (:close(:square), size)
    '{' => (:open(:curly), size)
    '}' => (:close(:curly), size)
    else => if raised_digit(char) is none { none } else { superscript(text, 0, 0) }
  }
}

const digits = ascii_set("0123456789")

// A number has at most one point, and at least one digit.
pub spec fn number_length(text: [u8]) -> Int? {
  whole = text.skip(0, digits)
  if whole == text.size or text[whole] != '.' { return whole }
  end = text.skip(whole + 1, digits)
  if end == 1 { none } else { end }
}

// The letters are numbered from 0 for a, and from 26 for A. Pi is 52.
pub spec fn first_letter(text: [u8]) -> (Kind, Int)? {
  first = try text.first()
  if begins_a_function(text) { return none }
  if text.starts_with("pi") or text.starts_with("Pi") { return (:letter(52), 2) }
  if 'a' <= first <= 'z' { return (:letter(first - 'a'), 1) }
  if 'A' <= first <= 'Z' { return (:letter(26 + first - 'A'), 1) }
  none
}

const function_names = [
  "abs", "cbrt", "ceil", "cos", "cot", "csc", "exp", "floor", "ln", "log", "mod", "root", "sec",
  "sin", "sqrt", "tan",
]

pub spec fn begins_a_function(text: [u8]) -> Bool {
  any name in function_names { text.starts_with_no_case_ascii(name) }
}

// Reads the rest of a superscript of up to 18 digits, given the value and the length so far.
pub spec fn superscript(rest: [u8], value: Int, length: Int) -> (Kind, Int)? {
  decreases rest.size

  if not 0 <= value < small_number_limit { return none }
  if rest.decode_char(0) is some((char, size)) and raised_digit(char) is some(digit) {
    return superscript(rest[size..], 10 * value + digit, length + size)
  }

  (:superscript(value), length)
}

pub spec fn raised_digit(char: Char) -> Int? {
  match char {
    '⁰' => 0
    '¹' => 1
    '²' => 2
    '³' => 3
    '⁴' => 4
    '⁵' => 5
    '⁶' => 6
    '⁷' => 7
    '⁸' => 8
    '⁹' => 9
    else => none
  }
}
