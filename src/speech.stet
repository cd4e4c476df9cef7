// Puts formulas into words. Screen readers skip most punctuation unless they're told not to, and
// then `(x - 1)^2` is heard as "x 1 2".
import unicode
import ./reading { Reading }
import ./solutions { Separator, Solution }
import ./tokens { Kind, Letter, Token }

// Speaks a readable formula, or a part of one, in the order that it was typed. Every bracket is
// spoken, so the words follow the same order of operations as the symbols.
//
// The sign that begins at byte `plus_or_minus_at`, if that's given, stands for a plus-or-minus.
pub fn formula(text: Str, plus_or_minus_at: Size? = none) -> Text {
  all = tokens.split(text) catch _ { panic("the formula has been read before") }
  var words = List<Text>(), at = 0
  while at < all.size {
    if joining_word(all[..at], all[at].kind) is some(word) { words.push(word) }
    if named_power(text, all[at..]) is some(name) {
      words.push(name)
      at += 2
    } else if all[at].span.start == plus_or_minus_at {
      words.push("plus or minus")
      at += 1
    } else {
      words.push(token_words(all[at].kind, all[at].span.of(text)))
      at += 1
    }
  }

  words.join(" ")
}

// Returns the word to say between two tokens that were typed with no operator between them.
fn joining_word(before: [Token], next: Kind) -> Str? {
  previous = (try before.last()).kind
  if previous is :superscript(_) and next is :caret { return "then" }
  if not ends_operand(previous) or next is not :letter(_) | :open(_) { return none }

  // "2 x" is clear enough, but "1 divided by 2 x" would sound as if x were in the divisor.
  operator = before[..before.size - 1].last_where(token => token.kind is not :plus | :minus)
  is_bound = operator is some(token) and token.kind is :divide | :caret
  if next is :letter(_) and previous is :number | :letter(_) and not is_bound {
    none
  } else {
    "times"
  }
}

fn ends_operand(kind: Kind) -> Bool { kind is :number | :letter(_) | :superscript(_) | :close(_) }

// Returns "squared" or "cubed" if the first two tokens are the whole of such a power.
fn named_power(text: Str, rest: [Token]) -> Str? {
  [caret, exponent, ..] = rest else return none
  if caret.kind != :caret { return none }
  if rest.get(2) is some(after) and after.kind is :caret | :superscript(_) { return none }
  power_name(try exponent.span.of(text).parse_digits(10))
}

table power_name(exponent: Int) -> Str? {
  2    => "squared"
  3    => "cubed"
  else => none
}

fn token_words(kind: Kind, typed: Str) -> Text {
  match kind {
    :number => number_words(typed)
    :letter(letter) => letter_words(letter)
    :superscript(exponent) if exponent < 0 => "to the power minus {-exponent}"
    :superscript(exponent) => power_name(exponent) else "to the power {exponent}"
    :plus => "plus"
    :minus => "minus"
    :times => "times"
    :divide => "divided by"
    :caret => "to the power"
    :open(_) => "open bracket"
    :close(_) => "close bracket"
  }
}

// A point with no digit on one side would be taken for the end of a sentence.
fn number_words(digits: Str) -> Text {
  if digits.starts_with(".") { "0{digits}" } else { digits.trim_suffix(".") }
}

fn letter_words(letter: Letter) -> Text {
  if letter == tokens.pi { return "pi" }
  if letter < tokens.first_capital { return "{Char(u8('a' + letter))}" }
  "capital {Char(u8('A' + letter - tokens.first_capital))}"
}

// Speaks a readable list of solutions, in the order that it was typed.
pub fn solution_list(text: Str, reading: Reading) -> Text {
  all = solutions.split(text, reading) catch _ { panic("the list has been read before") }
  if all.is_empty() { return text }

  var words = List<Text>()
  for solution in all {
    words.push(solution_words(solution))
    if solution.separator is some(separator) { words.push(separator_words(separator)) }
  }

  words.join(" ")
}

fn solution_words(solution: Solution) -> Text {
  value = formula(solution.with_sign("+"), solution.plus_or_minus?.start)
  match solution.form {
    :alone => value
    :after_equals => "equals {value}"
    :after_letter(letter) => "{letter_words(letter)} equals {value}"
    :before_letter(letter) => "{value} equals {letter_words(letter)}"
  }
}

table separator_words(separator: Separator) -> Str {
  :comma     => "comma"
  :semicolon => "semicolon"
  :word_or   => "or"
  :word_and  => "and"
  :comma_or  => "comma or"
  :comma_and => "comma and"
}

// Speaks an unreadable answer a column at a time, so that no exponent runs on into the next.
pub fn unreadable(text: Str) -> Text {
  text.split('\t').map(column_words).join(" tab ").words().list().join(" ")
}

// The text may be a sentence, so its words are left alone. Only its symbols are named, and the
// capitals that are in no word.
fn column_words(text: Str) -> Text {
  chars = with_superscripts_lowered(text.replace("**", "^")).char_list()
  var spoken = ""
  for at, char in chars {
    if not is_inner_punctuation(chars, at) and symbol_words(char) is some(name) {
      spoken.add(" {name} ")
    } else if is_lone_capital(chars, at) {
      spoken.add(" capital {char}")
    } else {
      spoken.push_char(char)
    }
  }

  spoken
}

// Writes `xⁿ⁻¹` as `x^(n−1)`, so that a listener can tell where the exponent ends.
fn with_superscripts_lowered(text: Str) -> Text {
  var lowered = "", rest = text
  loop {
    (level, power) = unicode.split_prefix_where(rest, char => not is_raised(char))
    lowered.add(level)
    if power.is_empty() { return lowered }

    (run, _) = unicode.split_prefix_where(power, char => is_raised(char) or tokens.is_space(char))
    raised = tokens.trim(run)
    exponent = unicode.nfkc(raised)
    lowered.add(if needs_brackets(exponent) { "^({exponent}) " } else { "^{exponent} " })
    rest = power[raised.size..]
    if would_run_on(rest) { lowered.add("then ") }
  }
}

const superscripts =
  "⁰¹²³⁴⁵⁶⁷⁸⁹⁺⁻⁼⁽⁾ᵃᵇᶜᵈᵉᶠᵍʰⁱʲᵏˡᵐⁿᵒᵖ𐞥ʳˢᵗᵘᵛʷˣʸᶻᴬᴮꟲᴰᴱꟳᴳᴴᴵᴶᴷᴸᴹᴺᴼᴾꟴᴿ\u{a7f1}ᵀᵁⱽᵂᵝᵞᵟᶿᵠᵡ".char_list()

fn is_raised(char: Char) -> Bool { superscripts.has(char) }

// One number or one letter needs none, even if it's negative.
fn needs_brackets(exponent: Str) -> Bool {
  chars = exponent.trim_prefix("−").char_list()
  if chars is [char] and unicode.is_letter(char) { return false }
  chars.is_empty() or not chars.all(char => char.is_digit())
}

// Says whether what follows a superscript would sound like more of its exponent.
fn would_run_on(rest: Str) -> Bool {
  (next, _) = rest.decode_char(0) else return false
  next.is_digit() or unicode.is_letter(next) or tokens.trim(rest).starts_with("^")
}

fn is_lone_capital(chars: [Char], at: Int) -> Bool {
  chars[at] is 'A'..='Z' and not extends_word(chars, at - 1) and not extends_word(chars, at + 1)
}

// Says whether chars[at] makes a longer word of a letter beside it. An accent does, but `πR` and
// `Sₙ` aren't words.
fn extends_word(chars: [Char], at: Int) -> Bool {
  char = chars.get(at) else return false
  if char is 'π' | 'ᵢ'..='ᵪ' | 'ₐ'..='ₜ' | 'ⱼ' { return false }
  unicode.is_letter(char)
    or unicode.category(char) is :nonspacing_mark
    or is_inner_punctuation(chars, at)
}

fn is_inner_punctuation(chars: [Char], at: Int) -> Bool {
  is_inside_word(chars.get(at - 1) else ' ', chars[at], chars.get(at + 1) else ' ')
}

// A screen reader makes sense of "2.5" and "don't" by itself.
table is_inside_word(before: Char, char: Char, after: Char) -> Bool {
  '0'..='9'              | '.'         | '0'..='9'              => true
  'a'..='z' or 'A'..='Z' | '\'' or '’' | 'a'..='z' or 'A'..='Z' => true
  _                      | _           | _                      => false
}

fn symbol_words(char: Char) -> Text? {
  if symbol_name(char) is some(name) { return name }
  token_words(try tokens.symbol(char), "{char}")
}

// A bracket's shape matters here, since it may be what doesn't match, or the end of an interval.
table symbol_name(char: Char) -> Str? {
  '['                => "open square bracket"
  ']'                => "close square bracket"
  '{'                => "open curly bracket"
  '}'                => "close curly bracket"
  '='                => "equals"
  '≠'                => "does not equal"
  '≈'                => "is about"
  '<'                => "less than"
  '>'                => "greater than"
  '≤'                => "less than or equal to"
  '≥'                => "greater than or equal to"
  '±'                => "plus or minus"
  '√'                => "root"
  '|'                => "bar"
  '_'                => "underscore"
  '.'                => "dot"
  ','                => "comma"
  ':'                => "colon"
  ';'                => "semicolon"
  '!'                => "exclamation mark"
  '?'                => "question mark"
  '\'' or '‘' or '’' => "apostrophe"
  '"' or '“' or '”'  => "quote"
  '`'                => "backtick"
  '\\'               => "backslash"
  '‐' or '‑' or '—'  => "dash"
  '~'                => "tilde"
  '%'                => "percent"
  '$'                => "dollar"
  '#'                => "hash"
  '&'                => "ampersand"
  '@'                => "at sign"
  else               => none
}
