// Splits a typed formula into numbers, letters and symbols.
part proofs/tokens

import unicode
import ./capitals { Forgiven }
import ./problem { Problem }
import ./spelling { Word }

// The letters are numbered a to z, then A to Z, and then pi. Pi isn't the root of any polynomial
// with whole coefficients, so treating it as one more letter is exact.
pub const letter_count = 53
pub type Letter = Int where 0 <= it < letter_count
pub const first_capital: Letter = 26
pub const pi: Letter = 52

pub type Bracket = round | square | curly

pub type Kind =
  | number  // Its digits, and any decimal point, are the token's text.
  | letter(Letter)
  | plus
  | minus
  | times
  | divide
  | caret
  | superscript(Int)
  | open(Bracket)
  | close(Bracket)

// A range of bytes in a formula's text.
pub data Span { start: Size, end: Size }

pub data Token { kind: Kind, span: Span }

pub fn Span.of(self, text: Str) -> Str { text[@start..@end] }

pub fn Span.is_empty(self) -> Bool { @start == @end }

// Returns the span without the spaces at its ends.
pub fn Span.trimmed(self, text: Str) -> Span {
  (spaces, rest) = unicode.split_prefix_where(@of(text), is_space)
  start = @start + spaces.size
  Span { start, end: start + trim(rest).size }
}

const digits = ascii_set("0123456789")

// Read as products of letters, these would make `sqrt(x + y)` equal to `sqrt(x) + sqrt(y)`.
const function_names = [
  "abs", "cbrt", "ceil", "cos", "cot", "csc", "exp", "floor", "ln", "log", "mod", "root", "sec",
  "sin", "sqrt", "tan",
]

pub spec fn Token.word(self, text: [u8]) -> Word {
  spelling.word(
    @kind,
    if @span.start <= @span.end <= text.size { text[@span.start..@span.end] } else { [] },
  )
}

pub fn split(text: Str) -> List<Token> {
  claim if spelling.words(text) is some(words) {
    succeeds and result.map(token => token.word(text)) == words
  }

  claim words_of(text) == if succeeds { result.map(token => token.word(text)) } else { none }

  var tokens = List<Token>(), start: Size = 0
  while text.decode_char(start) is some((char, size)) {
    invariant start <= text.size
    invariant if spelling.words(text) is some(words) {
      spelling.words(text.bytes[start..]) is some(rest)
        and words == tokens.map(token => token.word(text)) + rest
    }

    invariant if words_of(text.bytes[start..]) is some(rest) {
      words_of(text) == tokens.map(token => token.word(text)) + rest
    } else {
      words_of(text) is none
    }

    if is_space(char) {
      start += size
      continue
    }

    (kind, length) = first_token(text[start..], char, size)
    tokens.push(Token { kind, span: Span { start, end: start + length } })
    start += length
  }

  tokens
}

// Text that's pasted from a document often has no-break or zero-width spaces.
pub fn is_space(char: Char) -> Bool { char.is_space() or char is '\u{200b}' | '\u{feff}' }

pub fn trim(text: Str) -> Str { unicode.trim_where(text, is_space) }

// Says whether the byte at `at` is this mark, with a digit directly on each side.
pub fn is_between_digits(text: Str, at: Size, mark: u8) -> Bool {
  text[at] == mark and (text.get(at - 1), text.get(at + 1)) is (some('0'..='9'), some('0'..='9'))
}

// Returns none unless the text is just one letter, small or capital.
pub fn letter_named(text: Str) -> Letter? {
  [byte] = text.bytes else return none
  if byte.is_letter() { letter_of(byte) } else { none }
}

fn letter_of(byte: u8) -> Letter {
  if byte >= 'a' { byte - 'a' } else { first_capital + byte - 'A' }
}

// Returns the kind and the length of the token that `rest` begins with, given its first character.
fn first_token(rest: Str, char: Char, size: Size) -> (Kind, Size) {
  proved require rest.decode_char(0) == (char, size)
  claim if spelling.first_word(rest, char, size) is some((kind, length)) {
    succeeds and result.0 == kind and result.1 == length
  }

  match char {
    '0'..='9' | '.' => (:number, number_length(rest))
    'a'..='z' | 'A'..='Z' => first_letter(rest)
    '*' if rest.starts_with("**") => (:caret, 2)
    '=' => fail Problem.equation
    '√' => fail Problem.function
    else => if symbol(char) is some(kind) { (kind, size) } else { first_superscript(rest) }
  }
}

pub table symbol(char: Char) -> Kind? {
  '+'                      => :plus
  '-' or '−' or '–'        => :minus
  '*' or '×' or '·' or '⋅' => :times
  '/' or '÷'               => :divide
  '^'                      => :caret
  'π'                      => :letter(pi)
  '('                      => :open(:round)
  ')'                      => :close(:round)
  '['                      => :open(:square)
  ']'                      => :close(:square)
  '{'                      => :open(:curly)
  '}'                      => :close(:curly)
  else                     => none
}

fn number_length(rest: Str) -> Size {
  claim if spelling.number_length(rest) is some(length) { succeeds and result == length }

  whole_end = rest.skip(0, digits)
  if rest.get(whole_end) != '.' { return whole_end }
  end = rest.skip(whole_end + 1, digits)
  if end == 1 { fail Problem.unknown_symbol }  // This is a period with no digit on either side.
  end
}

fn first_letter(rest: Str) -> (Kind, Size) {
  claim if spelling.first_letter(rest) is some((kind, length)) {
    succeeds and result.0 == kind and result.1 == length
  }

  if rest.get(1) is some(second) and second.is_letter() {
    if function_names.any(name => starts_with_word(rest, name)) { fail Problem.function }
    if rest.starts_with("pi") or rest.starts_with("Pi") { return (:letter(pi), 2) }
  }

  (:letter(letter_of(rest[0])), 1)
}

fn starts_with_word(rest: [u8], word: [u8]) -> Bool {
  rest.first_items(word.size).equals_no_case_ascii(word)
}

fn first_superscript(rest: Str) -> (Kind, Size) {
  spec is_unsigned =
    rest.decode_char(0) is some((first, _)) and spelling.raised_digit(first) is not none
  claim if is_unsigned and spelling.superscript(rest, 0, 0) is some((kind, end)) {
    succeeds and result.0 == kind and result.1 == end
  }

  unsigned = rest.trim_prefix("⁻")
  prove if is_unsigned { unsigned == rest }
  var magnitude = 0, length: Size = 0
  for char in unsigned.chars {
    invariant if is_unsigned and spelling.superscript(rest, 0, 0) is not none {
      spelling.superscript(_rest, magnitude, length) == spelling.superscript(rest, 0, 0)
    }

    invariant length + _rest.size == unsigned.size

    digit = superscript_digit(char) else break
    magnitude = Int.of(i128(magnitude) * 10 + digit) else fail Problem.huge_exponent
    length += char.utf8_size()
  }

  prove if is_unsigned { length > 0 }
  if length == 0 { fail Problem.unknown_symbol }
  sign_length = rest.size - unsigned.size
  (:superscript(if sign_length > 0 { -magnitude } else { magnitude }), sign_length + length)
}

const superscript_digits = ['⁰', '¹', '²', '³', '⁴', '⁵', '⁶', '⁷', '⁸', '⁹']

fn superscript_digit(char: Char) -> Int? {
  claim result == spelling.raised_digit(char)

  superscript_digits.find(char)
}
