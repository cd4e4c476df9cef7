// Puts readable answers into words. Screen readers skip most punctuation unless they're told not
// to, and then `(x - 1)^2` is heard as "x 1 2".
import ./reading { Reading }
import ./solutions { Separator, Solution }
import ./tokens { Kind, Letter, Token }

// Speaks a readable formula, or a part of one, in the order that it was typed. Every bracket is
// spoken, so the words follow the same order of operations as the symbols.
//
// The sign that begins at byte `plus_or_minus_at`, if that's given, stands for a plus-or-minus.
pub fn formula(text: Str, plus_or_minus_at: Size? = none) -> Text {
  all = tokens.split(text) catch _ { panic("the formula has been read before") }
  var words = List<Text>(), at = 0
  while at < all.size {
    if joining_word(all[..at], all[at].kind) is some(word) { words.push(word) }
    if named_power(text, all[at..]) is some(name) {
      words.push(name)
      at += 2
    } else if all[at].span.start == plus_or_minus_at {
      words.push("plus or minus")
      at += 1
    } else {
      words.push(token_words(all[at].kind, all[at].span.of(text)))
      at += 1
    }
  }

  words.join(" ")
}

// Returns the word to say between two tokens that were typed with no operator between them.
fn joining_word(before: [Token], next: Kind) -> Str? {
  previous = (try before.last()).kind
  if previous is :superscript(_) and next is :caret { return "then" }
  if not ends_operand(previous) or next is not :letter(_) | :open(_) { return none }

  // "2 x" is clear enough, but "1 divided by 2 x" would sound as if x were in the divisor.
  operator = before[..before.size - 1].last_where(token => token.kind is not :plus | :minus)
  is_bound = operator is some(token) and token.kind is :divide | :caret
  if next is :letter(_) and previous is :number | :letter(_) and not is_bound {
    none
  } else {
    "times"
  }
}

fn ends_operand(kind: Kind) -> Bool { kind is :number | :letter(_) | :superscript(_) | :close(_) }

// Returns "squared" or "cubed" if the first two tokens are the whole of such a power.
fn named_power(text: Str, rest: [Token]) -> Str? {
  [caret, exponent, ..] = rest else return none
  if caret.kind != :caret { return none }
  if rest.get(2) is some(after) and after.kind is :caret | :superscript(_) { return none }
  power_name(try exponent.span.of(text).parse_digits(10))
}

table power_name(exponent: Int) -> Str? {
  2    => "squared"
  3    => "cubed"
  else => none
}

pub fn token_words(kind: Kind, typed: Str) -> Text {
  match kind {
    :number => number_words(typed)
    :letter(letter) => letter_words(letter)
    :superscript(exponent) if exponent < 0 => "to the power minus {-exponent}"
    :superscript(exponent) => power_name(exponent) else "to the power {exponent}"
    :plus => "plus"
    :minus => "minus"
    :times => "times"
    :divide => "divided by"
    :caret => "to the power"
    :open(_) => "open bracket"
    :close(_) => "close bracket"
  }
}

// A point with no digit on one side would be taken for the end of a sentence.
fn number_words(digits: Str) -> Text {
  if digits.starts_with(".") { "0{digits}" } else { digits.trim_suffix(".") }
}

fn letter_words(letter: Letter) -> Text {
  if letter == tokens.pi { return "pi" }
  if letter < tokens.first_capital { return "{Char(u8('a' + letter))}" }
  "capital {Char(u8('A' + letter - tokens.first_capital))}"
}

// Speaks a readable list of solutions, in the order that it was typed.
pub fn solution_list(text: Str, reading: Reading) -> Text {
  all = solutions.split(text, reading) catch _ { panic("the list has been read before") }
  if all.is_empty() { return text }

  var words = List<Text>()
  for solution in all {
    words.push(solution_words(solution))
    if solution.separator is some(separator) { words.push(separator_words(separator)) }
  }

  words.join(" ")
}

fn solution_words(solution: Solution) -> Text {
  value = formula(solution.with_sign("+"), solution.plus_or_minus?.start)
  match solution.form {
    :alone => value
    :after_equals => "equals {value}"
    :after_letter(letter) => "{letter_words(letter)} equals {value}"
    :before_letter(letter) => "{value} equals {letter_words(letter)}"
  }
}

table separator_words(separator: Separator) -> Str {
  :comma     => "comma"
  :semicolon => "semicolon"
  :word_or   => "or"
  :word_and  => "and"
  :comma_or  => "comma or"
  :comma_and => "comma and"
}
