// Turns a typed formula into steps, by the shunting-yard algorithm.
part proofs/parser, proofs/grammar, proofs/meaning, proofs/capitals

import ./capitals { Forgiven }
import ./congruence
import ./exact { Letters, Ratio }
import ./exponents
import ./formula { Exponent, Formula, Part, SmallNumber, Step }
import ./polynomial { Join, Polynomial }
import ./problem { Problem }
import ./spelling { Word }
import ./tokens { Bracket, Letter, Span, Token }

table Operator | precedence: Int {
  add          | 1
  subtract     | 1
  multiply     | 2
  divide       | 2
  negate       | 3
  keep_sign    | 3
  power        | 4
}

// An operator that's waiting for its right operand, or a bracket that's still open, with the place
// where it was typed.
type Pending = operator(Operator, Size) | bracket(Bracket, Size)

type Parser {
  text: Str,
  formula: Formula = Formula {},
  pending: List<Pending> = [],
  needs_operand: Bool = true,
}
  // Each part begins where its steps say, which is how an exponent's steps are found.
  claim @formula.parts.size == @formula.steps.size
  claim every i, part in @formula.parts { part.first_step == last_part_start(@formula.steps[..=i]) }

pub fn parse(text: Str) -> Formula {
  // A well-formed polynomial is never refused, and its steps have its value.
  claim every p: Polynomial {
    if p.is_typed_as(text) { succeeds and p.is_computed_by(result.steps) }
  }

  claim succeeds == is_formula(text)
  claim if succeeds {
    tokens.words_of(text) is some(words) and steps_for(words) == result.steps
  }

  prove every p: Polynomial {
    if p.is_well_formed() {
      steps_for(p.words()) == steps_of(p)
        and p.is_computed_by(steps_of(p))
        and has_lone_superscripts(p.words())
    }
  } by {
    reads_polynomial(p)
    steps_compute_it(p)
    superscripts_stand_alone(p)
  }

  all_tokens = tokens.split(text)
  if all_tokens.is_empty() { fail Problem.blank }
  if has_superscripts_in_a_row(all_tokens) { fail Problem.bad_exponent }

  var parser = Parser { text }
  parser.formula.steps.reserve(all_tokens.size)
  parser.formula.parts.reserve(all_tokens.size)
  spec start = parser.state()
  spec typed = all_tokens.map(token => token.word(text))
  for at, token in all_tokens {
    invariant parser.text == text
    invariant after_words(start, typed[..at]) == parser.state()

    proof prefix_is_read(start, typed, at + 1)
    if parser.needs_operand { parser.read_operand(token) } else { parser.read_operator(token) }
  }

  if parser.needs_operand { fail Problem.missing_operand }
  parser.apply_pending(0)
  if not parser.pending.is_empty() { fail Problem.unmatched }
  parser.formula
}

// The `⁵` and `⁻²` in `x⁵⁻²` are parts of one exponent, and not a power of a power.
fn has_superscripts_in_a_row(all: [Token]) -> Bool {
  for at in 1..all.size {
    if all[at - 1].kind is :superscript(_) and all[at].kind is :superscript(_) { return true }
  }

  false
}

fn Parser.read_operand(edit self, token: Token) {
  claim after_operand(old @state(), token.word(@text)) == if succeeds { @state() } else { none }

  match token.kind {
    :number => @emit_number(token.span)
    :letter(letter) => @emit(:letter(letter), @part_from_here(token.span))
    :plus => @pending.push(:operator(:keep_sign, token.span.start))
    :minus => @pending.push(:operator(:negate, token.span.start))
    :open(bracket) => @pending.push(:bracket(bracket, token.span.start))
    :times | :divide | :caret | :superscript(_) | :close(_) => fail Problem.missing_operand
  }

  @needs_operand = token.kind is :plus | :minus | :open(_)
}

fn Parser.read_operator(edit self, token: Token) {
  proved require not @needs_operand
  claim after_operator(old @state(), token.word(@text)) == if succeeds { @state() } else { none }

  at = token.span.start
  match token.kind {
    :plus => @begin(:add, at)
    :minus => @begin(:subtract, at)
    :times => @begin(:multiply, at)
    :divide => @begin(:divide, at)
    :caret => @begin(:power, at)
    :superscript(exponent) => @emit_power(exponent, token.span.end)
    :close(bracket) => @close(bracket, token.span.end)
    :letter(_) | :open(_) => {
      @begin(:multiply, at)
      @read_operand(token)
    }
    // `x2` may be a square that lost its superscript, and `1 1/2` a mixed number.
    :number => fail Problem.missing_operator
  }
}

fn Parser.begin(edit self, operator: Operator, at: Size) {
  claim begun(old @state(), operator) == if succeeds { @state() } else { none }

  // Powers group from the right, and nothing binds more tightly.
  if operator != :power { @apply_pending(operator.precedence) }
  @pending.push(:operator(operator, at))
  @needs_operand = true
}

fn Parser.close(edit self, bracket: Bracket, end: Size) {
  claim closed(old @state(), bracket) == if succeeds { @state() } else { none }

  @apply_pending(0)
  some(:bracket(opened, start)) = @pending.pop() else fail Problem.unmatched
  if opened != bracket { fail Problem.unmatched }
  @formula.parts[@last_step()].span = Span { start, end }
}

// Applies the operators since the last open bracket that bind at least as tightly as `precedence`.
fn Parser.apply_pending(edit self, precedence: Int) {
  claim flushed(old @state(), precedence) == if succeeds { @state() } else { none }

  while @pending.last() is some(:operator(operator, at)) and operator.precedence >= precedence {
    invariant flushed(@state(), precedence) == flushed(old @state(), precedence)

    _ = @pending.pop()
    @apply(operator, at)
  }
}

fn Parser.apply(edit self, operator: Operator, at: Size) {
  claim applied(old @formula.steps, operator) == if succeeds { @formula.steps } else { none }

  right = @formula.parts[@last_step()]
  match operator {
    :add => @emit_binary(:add)
    :subtract => @emit_binary(:subtract)
    :multiply => @emit_binary(:multiply)
    :divide => @emit_binary(:divide)
    :negate => @emit(:negate, Part { ..right, span: Span { start: at, end: right.span.end } })
    :keep_sign => @formula.parts[@last_step()].span.start = at
    :power => {
      exponent = exponents.whole_value(@formula.steps[right.first_step..])
      @formula.steps.truncate(right.first_step)
      @formula.parts.truncate(right.first_step)
      @emit_power(exponent, right.span.end)
    }
  }
}

fn Parser.emit_number(edit self, span: Span) {
  claim @formula.steps == old @formula.steps + number_steps(span.of(@text))

  part = @part_from_here(span)
  @emit(:number(0), part)
  for at, byte in span.of(@text).bytes {
    invariant @formula.steps == old @formula.steps + digit_steps(span.of(@text).bytes[..at])
    invariant part.first_step == last_part_start(@formula.steps)

    digit = byte.to_digit(10) else continue  // This skips the decimal point.
    last = @last_step()
    if @formula.steps[last] is :number(n) and SmallNumber.of(i128(n) * 10 + digit) is some(longer) {
      spec shorter = @formula.steps
      @formula.steps[last] = :number(longer)
      prove every i in 0..last { @formula.steps[..=i] == shorter[..=i] }
    } else {
      @emit(:append_digit(digit), part)
    }
  }

  (_, decimals) = span.of(@text).cut('.')
  if decimals is some(digits) { @emit(:decimal_places(digits.size), part) }
}

fn Parser.emit_power(edit self, exponent: Int, end: Size) {
  step = Step.power(Exponent.of(exponent) else fail Problem.huge_exponent)
  @emit(step, extended(@formula.parts[@last_step()], end))
}

fn Parser.emit_binary(edit self, step: Step) {
  proved require step.operand_count() == 2

  left = @formula.parts[@formula.left_operand(@formula.steps.size)]
  @emit(step, extended(left, @formula.parts[@last_step()].span.end))
}

fn Parser.emit(edit self, step: Step, part: Part) {
  proved require part.first_step == last_part_start(@formula.steps + [step])

  @formula.steps.push(step)
  @formula.parts.push(part)
}

fn Parser.last_step(self) -> Int { @formula.steps.size - 1 }

fn Parser.part_from_here(self, span: Span) -> Part {
  Part { first_step: @formula.steps.size, span }
}

fn extended(part: Part, end: Size) -> Part { Part { ..part, span: Span { ..part.span, end } } }
