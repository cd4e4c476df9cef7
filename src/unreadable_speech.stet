// Puts an unreadable answer into words. It may be anything, so it's spoken a character at a time,
// with the same names for its operators as a readable formula has.
import unicode
import ./speech
import ./tokens

// Speaks the answer a column at a time, so that no exponent runs on into the next.
pub fn speak(text: Str) -> Text {
  text.split('\t').map(column_words).join(" tab ").words().list().join(" ")
}

// The text may be a sentence, so its words are left alone. Only its symbols are named, and the
// capitals that are in no word.
fn column_words(text: Str) -> Text {
  chars = with_superscripts_lowered(text.replace("**", "^")).char_list()
  var spoken = ""
  for at, char in chars {
    if not is_inner_punctuation(chars, at) and symbol_words(char) is some(name) {
      spoken.add(" {name} ")
    } else if is_lone_capital(chars, at) {
      spoken.add(" capital {char}")
    } else {
      spoken.push_char(char)
    }
  }

  spoken
}

// Writes `xⁿ⁻¹` as `x^(n−1)`, so that a listener can tell where the exponent ends.
fn with_superscripts_lowered(text: Str) -> Text {
  var lowered = "", rest = text
  loop {
    (level, power) = unicode.split_prefix_where(rest, char => not is_raised(char))
    lowered.add(level)
    if power.is_empty() { return lowered }

    (run, _) = unicode.split_prefix_where(power, char => is_raised(char) or tokens.is_space(char))
    raised = tokens.trim(run)
    exponent = unicode.nfkc(raised)
    lowered.add(if needs_brackets(exponent) { "^({exponent}) " } else { "^{exponent} " })
    rest = power[raised.size..]
    if would_run_on(rest) { lowered.add("then ") }
  }
}

const superscripts =
  "⁰¹²³⁴⁵⁶⁷⁸⁹⁺⁻⁼⁽⁾ᵃᵇᶜᵈᵉᶠᵍʰⁱʲᵏˡᵐⁿᵒᵖ𐞥ʳˢᵗᵘᵛʷˣʸᶻᴬᴮꟲᴰᴱꟳᴳᴴᴵᴶᴷᴸᴹᴺᴼᴾꟴᴿ\u{a7f1}ᵀᵁⱽᵂᵝᵞᵟᶿᵠᵡ".char_list()

fn is_raised(char: Char) -> Bool { superscripts.has(char) }

// One number or one letter needs none, even if it's negative.
fn needs_brackets(exponent: Str) -> Bool {
  chars = exponent.trim_prefix("−").char_list()
  if chars is [char] and unicode.is_letter(char) { return false }
  chars.is_empty() or not chars.all(char => char.is_digit())
}

// Says whether what follows a superscript would sound like more of its exponent.
fn would_run_on(rest: Str) -> Bool {
  (next, _) = rest.decode_char(0) else return false
  next.is_digit() or unicode.is_letter(next) or tokens.trim(rest).starts_with("^")
}

fn is_lone_capital(chars: [Char], at: Int) -> Bool {
  chars[at] is 'A'..='Z' and not extends_word(chars, at - 1) and not extends_word(chars, at + 1)
}

// Says whether chars[at] makes a longer word of a letter beside it. An accent does, but `πR` and
// `Sₙ` aren't words.
fn extends_word(chars: [Char], at: Int) -> Bool {
  char = chars.get(at) else return false
  if char is 'π' | 'ᵢ'..='ᵪ' | 'ₐ'..='ₜ' | 'ⱼ' { return false }
  unicode.is_letter(char)
    or unicode.category(char) is :nonspacing_mark
    or is_inner_punctuation(chars, at)
}

fn is_inner_punctuation(chars: [Char], at: Int) -> Bool {
  is_inside_word(chars.get(at - 1) else ' ', chars[at], chars.get(at + 1) else ' ')
}

// A screen reader makes sense of "2.5" and "don't" by itself.
table is_inside_word(before: Char, char: Char, after: Char) -> Bool {
  '0'..='9'              | '.'         | '0'..='9'              => true
  'a'..='z' or 'A'..='Z' | '\'' or '’' | 'a'..='z' or 'A'..='Z' => true
  _                      | _           | _                      => false
}

fn symbol_words(char: Char) -> Text? {
  if symbol_name(char) is some(name) { return name }
  speech.token_words(try tokens.symbol(char), "{char}")
}

// A bracket's shape matters here, since it may be what doesn't match, or the end of an interval.
table symbol_name(char: Char) -> Str? {
  '['                => "open square bracket"
  ']'                => "close square bracket"
  '{'                => "open curly bracket"
  '}'                => "close curly bracket"
  '='                => "equals"
  '≠'                => "does not equal"
  '≈'                => "is about"
  '<'                => "less than"
  '>'                => "greater than"
  '≤'                => "less than or equal to"
  '≥'                => "greater than or equal to"
  '±'                => "plus or minus"
  '√'                => "root"
  '|'                => "bar"
  '_'                => "underscore"
  '.'                => "dot"
  ','                => "comma"
  ':'                => "colon"
  ';'                => "semicolon"
  '!'                => "exclamation mark"
  '?'                => "question mark"
  '\'' or '‘' or '’' => "apostrophe"
  '"' or '“' or '”'  => "quote"
  '`'                => "backtick"
  '\\'               => "backslash"
  '‐' or '‑' or '—'  => "dash"
  '~'                => "tilde"
  '%'                => "percent"
  '$'                => "dollar"
  '#'                => "hash"
  '&'                => "ampersand"
  '@'                => "at sign"
  else               => none
}
