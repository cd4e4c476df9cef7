// Splits an answer to "solve for x" into its solutions.
import unicode
import ./problem { Problem }
import ./reading { Reading }
import ./tokens { Letter, Span }

pub type Separator = comma | semicolon | word_or | word_and | comma_or | comma_and

// The letter is as it was typed, so it may be the unknown's forgiven capital.
pub type Form =
  | alone                  // 3
  | after_equals           // = 3
  | after_letter(Letter)   // x = 3
  | before_letter(Letter)  // 3 = x

// A solution as it was typed. With a plus-or-minus, it stands for two.
pub data Solution {
  form: Form,
  formula: Str,
  plus_or_minus: Span?,   // This is its place in the formula.
  separator: Separator?,  // This comes after the solution, so the last has none.
}

// Says whether five letters from a to z are side by side, in either case.
pub spec fn has_words(text: [u8]) -> Bool {
  any end in 5..=text.size {
    every at in end - 5..end { text[at] is 'a'..='z' | 'A'..='Z' }
  }
}

// Returns the text of each solution's formula, for the parser to read.
pub fn formulas(text: Str, reading: Reading) -> List<Text> {
  claim if succeeds and has_words(text) { result.is_empty() }

  var all = List<Text>()
  for solution in split(text, reading) {
    all.push(solution.with_sign("+"))
    if solution.plus_or_minus is not none { all.push(solution.with_sign("-")) }
  }

  all
}

// Returns the formula, with the sign in place of any plus-or-minus.
pub fn Solution.with_sign(self, sign: Str) -> Text {
  span = @plus_or_minus else return @formula
  "{@formula[..span.start]}{sign}{@formula[span.end..]}"
}

pub fn split(text: Str, reading: Reading) -> List<Solution> {
  if tokens.trim(text).is_empty() { fail Problem.blank }
  if is_empty_list(text) { return [] }
  if has_long_run_of_letters(text) { fail Problem.words }

  var solutions = List<Solution>(), start: Size = 0, at: Size = 0, open_brackets = 0
  while at < text.size {
    if separator_at(text, at) is some((separator, end)) {
      // `2,5` may be two solutions, or two and a half.
      if tokens.is_between_digits(text, at, ',') { fail Problem.unclear_comma }
      if open_brackets > 0 { fail Problem.not_plain }
      solutions.push(read_solution(text[start..at], reading, separator))
      (start, at) = (end, end)
    } else {
      if text[at] is '(' | '[' | '{' { open_brackets += 1 }
      if text[at] is ')' | ']' | '}' { open_brackets -= 1 }
      at += 1
    }
  }

  solutions.push(read_solution(text[start..], reading, none))
  solutions
}

fn is_empty_list(text: Str) -> Bool {
  words = unicode.split_where(text, tokens.is_space).filter(word => not word.is_empty())
  words.join(" ").lower_ascii() is "none" | "no solution" | "no solutions" | "no real solution"
    | "no real solutions"
}

const shortest_word = 5

// As a product of letters, the word in `0 solutions` would vanish. Shorter runs may be formulas.
fn has_long_run_of_letters(text: [u8]) -> Bool {
  claim result == has_words(text)

  var run = 0
  for at, byte in text {
    invariant every i in at - run..at { text[i].is_letter() }
    invariant run == at or not text[at - run - 1].is_letter()

    run = if byte.is_letter() { run + 1 } else { 0 }
    if run == shortest_word { return true }
  }

  false
}

// Returns the separator that begins at this byte, and where it ends.
fn separator_at(text: Str, at: Size) -> (Separator, Size)? {
  match text[at] {
    ';' => (:semicolon, at + 1)
    ',' => {
      (spaces, _) = unicode.split_prefix_where(text[at + 1..], tokens.is_space)
      next = at + 1 + spaces.size
      if word_end(text, next, "or") is some(end) { return (:comma_or, end) }
      if word_end(text, next, "and") is some(end) { return (:comma_and, end) }
      (:comma, at + 1)
    }
    else => {
      if word_end(text, at, "or") is some(end) { return (:word_or, end) }
      (:word_and, try word_end(text, at, "and"))
    }
  }
}

// Returns none unless the word begins at `start`, in any case, with no letter on either side.
fn word_end(text: [u8], start: Size, word: Str) -> Size? {
  if not text[start..].starts_with_no_case_ascii(word) { return none }
  end = start + word.size
  if has_letter_at(text, start - 1) or has_letter_at(text, end) { none } else { end }
}

fn has_letter_at(text: [u8], at: Int) -> Bool { text.get(at) is some(byte) and byte.is_letter() }

fn read_solution(place: Str, reading: Reading, separator: Separator?) -> Solution {
  (form, formula) = cut_formula(place, reading) else fail Problem.not_plain
  if formula.is_empty() { fail Problem.missing_operand }

  signs = plus_or_minus_signs(formula)
  solution = Solution { form, formula, plus_or_minus: signs.first(), separator }
  if signs.size > 1 or has_unknown(solution.with_sign("+"), reading) { fail Problem.not_plain }
  solution
}

// This goes by tokens, since `pi` has no p in it.
fn has_unknown(formula: Str, reading: Reading) -> Bool {
  tokens.split(formula).any(token => token.kind is :letter(typed) and reading.is_unknown(typed))
}

// `+-` only counts at the start, since `1+-4` is a sum.
fn plus_or_minus_signs(formula: [u8]) -> List<Span> {
  var signs = List<Span>()
  if formula.starts_with("+-") { signs.push(Span { start: 0, end: 2 }) }
  for start in 0..formula.size {
    for sign in ["±", "+/-"] {
      if formula[start..].starts_with(sign) { signs.push(Span { start, end: start + sign.size }) }
    }
  }

  signs
}

// Returns none if there's an equals sign that no form allows.
fn cut_formula(place: Str, reading: Reading) -> (Form, Str)? {
  match place.split('=').map(side => tokens.trim(side)) {
    [formula] => (:alone, formula)
    ["", formula] => (:after_equals, formula)
    [name, formula] if tokens.letter_named(name) is some(typed) and reading.is_unknown(typed) =>
      (:after_letter(typed), formula)
    [formula, name] if tokens.letter_named(name) is some(typed) and reading.is_unknown(typed) =>
      (:before_letter(typed), formula)
    else => none
  }
}
