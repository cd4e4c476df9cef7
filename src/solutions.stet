// Splits an answer to "solve for x" into its solutions.
part proofs/solutions

import unicode
import ./problem { Problem }
import ./reading { Reading }
import ./tokens { Letter, Span }

pub type Separator = comma | semicolon | word_or | word_and | comma_or | comma_and

// The letter is as it was typed, so it may be the unknown's forgiven capital.
pub type Form =
  | alone                  // 3
  | after_equals           // = 3
  | after_letter(Letter)   // x = 3
  | before_letter(Letter)  // 3 = x

// A solution as it was typed. With a plus-or-minus, it stands for two.
pub data Solution {
  form: Form,
  formula: Str,
  plus_or_minus: Span?,   // This is its place in the formula.
  separator: Separator?,  // This comes after the solution, so the last has none.
}

// Says whether five letters from a to z are side by side, in either case.
pub spec fn has_words(text: [u8]) -> Bool {
  any end in 5..=text.size {
    every at in end - 5..end { text[at] is 'a'..='z' | 'A'..='Z' }
  }
}

// Returns the text of each solution's formula, for the parser to read.
pub fn formulas(text: Str, reading: Reading) -> List<Text> {
  claim if succeeds and has_words(text) { result.is_empty() }
  claim if succeeds {
    split(text, reading) returns _ and result == formulas_of(split(text, reading))
  }

  claim if fails { is_refused(text, text.lower_ascii(), reading) }

  var all = List<Text>()
  for solution in split(text, reading) {
    all.push(solution.with_sign("+"))
    if solution.plus_or_minus is not none { all.push(solution.with_sign("-")) }
  }

  all
}

// Returns the formula, with the sign in place of any plus-or-minus.
pub fn Solution.with_sign(self, sign: Str) -> Text {
  claim if sign.size == 1 { result == @signed(sign[0]) }

  span = @plus_or_minus else return @formula
  "{@formula[..span.start]}{sign}{@formula[span.end..]}"
}

pub fn split(text: Str, reading: Reading) -> List<Solution> {
  claim if succeeds and has_words(text) { result.is_empty() }
  claim if succeeds { are_read_from(result, text, text.lower_ascii(), reading) }
  claim if succeeds { not is_refused_whole(text.lower_ascii()) }
  claim if fails { is_refused(text, text.lower_ascii(), reading) }

  // Case never changes how a list is laid out, and this copy has every byte in the same position.
  small = text.lower_ascii()
  if tokens.trim(small).is_empty() { fail Problem.blank }
  if is_empty_list(small) { return [] }
  if has_long_run_of_letters(small) { fail Problem.words }

  found = places(small)
  solutions = found.map(place => read_solution(text, small, place, reading))
  prove every place in found { read_solution(text, small, place, reading) returns _ }
  prove every i, place in found { read_solution(text, small, place, reading) == solutions[i] }
  prove small == text.lower_ascii()
  prove are_read_from(solutions, text, small, reading)
  solutions
}

// The text between two separators. Any problem is with the separator that comes after it. That's
// kept here, and isn't a failure yet, since a problem in an earlier place is the reason to give.
data Place { span: Span, separator: Separator? = none, problem: Problem? = none }

fn places(small: Str) -> List<Place> {
  var found = List<Place>(), start: Size = 0, at: Size = 0, open_brackets = 0
  while at < small.size {
    if separator_at(small, at) is some((separator, end)) {
      problem = separator_problem(small, at, open_brackets)
      found.push(Place { span: Span { start, end: at }, separator, problem })
      if problem is not none { return found }
      (start, at) = (end, end)
    } else {
      if small[at] is '(' | '[' | '{' { open_brackets += 1 }
      if small[at] is ')' | ']' | '}' { open_brackets -= 1 }
      at += 1
    }
  }

  found.push(Place { span: Span { start, end: small.size } })
  found
}

// `2,5` may be two solutions, or two and a half.
fn separator_problem(text: Str, at: Size, open_brackets: Int) -> Problem? {
  if tokens.is_between_digits(text, at, ',') { return :unclear_comma }
  if open_brackets > 0 { :not_plain } else { none }
}

fn is_empty_list(small: Str) -> Bool {
  words = unicode.split_where(small, tokens.is_space).filter(word => not word.is_empty())
  words.join(" ") is "none" | "no solution" | "no solutions" | "no real solution"
    | "no real solutions"
}

const shortest_word = 5

// As a product of letters, the word in `0 solutions` would vanish. Shorter runs may be formulas.
fn has_long_run_of_letters(text: [u8]) -> Bool {
  claim result == has_words(text)

  var run = 0
  for at, byte in text {
    invariant every i in at - run..at { text[i].is_letter() }
    invariant run == at or not text[at - run - 1].is_letter()

    run = if byte.is_letter() { run + 1 } else { 0 }
    if run == shortest_word { return true }
  }

  false
}

// Returns the separator that begins at this byte, and where it ends.
fn separator_at(small: Str, at: Size) -> (Separator, Size)? {
  match small[at] {
    ';' => (:semicolon, at + 1)
    ',' => {
      (spaces, _) = unicode.split_prefix_where(small[at + 1..], tokens.is_space)
      next = at + 1 + spaces.size
      if word_end(small, next, "or") is some(end) { return (:comma_or, end) }
      if word_end(small, next, "and") is some(end) { return (:comma_and, end) }
      (:comma, at + 1)
    }
    else => {
      if word_end(small, at, "or") is some(end) { return (:word_or, end) }
      (:word_and, try word_end(small, at, "and"))
    }
  }
}

// Returns none unless the word begins at `start`, with no letter on either side.
fn word_end(small: [u8], start: Size, word: Str) -> Size? {
  if not small[start..].starts_with(word) { return none }
  end = start + word.size
  if has_letter_at(small, start - 1) or has_letter_at(small, end) { none } else { end }
}

fn has_letter_at(text: [u8], at: Int) -> Bool { text.get(at) is some(byte) and byte.is_letter() }

fn read_solution(text: Str, small: Str, place: Place, reading: Reading) -> Solution {
  from text

  if place.problem is some(problem) { fail problem }
  (form, span) =
    find_formula(text, sides_of(small, place.span), reading) else fail Problem.not_plain
  if span.is_empty() { fail Problem.missing_operand }

  signs = plus_or_minus_signs(span.of(small))
  solution = Solution {
    form,
    formula: span.of(text),
    plus_or_minus: signs.first(),
    separator: place.separator,
  }

  if signs.size > 1 or has_unknown(solution.with_sign("+"), reading) { fail Problem.not_plain }
  solution
}

// This goes by tokens, since `pi` has no p in it.
fn has_unknown(formula: Str, reading: Reading) -> Bool {
  claim (succeeds and not result) == lacks_unknown(formula, reading)

  tokens.split(formula).any(token => token.kind is :letter(typed) and reading.is_unknown(typed))
}

// `+-` only counts at the start, since `1+-4` is a sum.
fn plus_or_minus_signs(formula: [u8]) -> List<Span> {
  claim every sign in result { sign.start < sign.end <= formula.size }

  var signs = List<Span>()
  if formula.starts_with("+-") { signs.push(Span { start: 0, end: 2 }) }
  for start in 0..formula.size {
    for sign in ["±", "+/-"] {
      if formula[start..].starts_with(sign) { signs.push(Span { start, end: start + sign.size }) }
    }
  }

  signs
}

// The parts of a place on each side of its equals signs, without the spaces around them.
type Sides = one(Span) | two(Span, Span) | more

fn sides_of(small: Str, place: Span) -> Sides {
  (left, some(right)) = place.of(small).cut('=') else return :one(place.trimmed(small))
  if right.has('=') { return :more }
  equals = place.start + left.size
  :two(
    Span { ..place, end: equals }.trimmed(small),
    Span { ..place, start: equals + 1 }.trimmed(small),
  )
}

// Returns none if there's an equals sign that no form allows.
fn find_formula(text: Str, sides: Sides, reading: Reading) -> (Form, Span)? {
  match sides {
    :one(formula) => (:alone, formula)
    :two(nothing, formula) if nothing.is_empty() => (:after_equals, formula)
    :two(name, formula) if unknown_named(name.of(text), reading) is some(typed) =>
      (:after_letter(typed), formula)
    :two(formula, name) if unknown_named(name.of(text), reading) is some(typed) =>
      (:before_letter(typed), formula)
    else => none
  }
}

// Returns the letter as it was typed, or none unless the name is just the unknown.
fn unknown_named(name: Str, reading: Reading) -> Letter? {
  typed = try tokens.letter_named(name)
  if reading.is_unknown(typed) { typed } else { none }
}
