// Shows that the parser's moves turn every well-formed polynomial into its own steps.
part of parser

proof fn reads_polynomial(p: Polynomial) {
  require p.is_well_formed()
  claim steps_for(p.words()) == steps_of(p)

  reads_operand(State { steps: [], waiting: [], needs_operand: true }, p, 0)
}

spec fn steps_of(p: Polynomial) -> [Step] {
  match p {
    :number(digits) => number_steps(digits)
    :letter(letter) => [Step.letter(letter)]
    :bracketed(_, a) | :signed(:plus, a) => steps_of(a)
    :signed(:minus, a) => steps_of(a) + [Step.negate]
    :superscript(a, n) => steps_of(a) + [Step.power(n)]
    :joined(a, join, b) => applied(steps_of(a) + steps_of(b), operator_for(join)) else []
  }
}

spec fn operator_for(join: Join) -> Operator {
  match join {
    :plus => :add
    :minus => :subtract
    :times | :side_by_side => :multiply
    :divided_by => :divide
    :to_the_power => :power
  }
}

// Says whether nothing that's waiting would be applied by an operator of this precedence.
spec fn is_settled(state: State, precedence: Int) -> Bool {
  if state.waiting.last() is some(:operator(operator)) {
    operator.precedence < precedence
  } else {
    true
  }
}

// Says whether reading the words, and then flushing, is as good as emitting the steps at once.
spec fn reads_as(state: State, words: [Word], steps: [Step], precedence: Int) -> Bool {
  after_words(state, words) is some(read)
    and not read.needs_operand
    and flushed(read, precedence) == flushed(emitted(state, steps), precedence)
}

proof fn reads_operand(state: State, p: Polynomial, precedence: Int) {
  require p.is_well_formed(), state.needs_operand, precedence <= p.tightness()
  require p.tightness() >= 3 or is_settled(state, p.tightness())
  claim reads_as(state, p.words(), steps_of(p), precedence)
  decreases p.words().size

  match p {
    :number(_) | :letter(_) => one_word(state, p.words()[0])
    :bracketed(shape, a) => {
      reads_operand(postponed(state, :bracket(shape)), a, 0)
      reads_bracketed(state, shape, a.words(), steps_of(a), precedence)
    }
    :signed(sign, a) => {
      operator: Operator = if sign is :plus { :keep_sign } else { :negate }
      reads_operand(postponed(state, :operator(operator)), a, precedence)
      one_word(state, p.words()[0])
      in_turn(state, [p.words()[0]], a.words())
      applies_last(state, operator, steps_of(a), steps_of(p), precedence)
    }
    :superscript(a, _) => reads_operand(state, a, 5)
    :joined(a, join, b) => {
      operator = operator_for(join)
      ready = postponed(emitted(state, steps_of(a)), :operator(operator))
      reads_operand(state, a, if join is :to_the_power { 5 } else { operator.precedence })
      reads_operand(ready, b, precedence)
      reads_join(state, a.words(), steps_of(a), join, b.words())
      if join is :to_the_power { exponent_is_one_step(b) }
      applies_last(state, operator, steps_of(a) + steps_of(b), steps_of(p), precedence)
    }
  }
}

proof fn one_word(state: State, word: Word) {
  claim after_words(state, [word]) == after_word(state, word)
}

proof fn in_turn(state: State, first: [Word], second: [Word]) {
  claim if after_words(state, first) is some(between) {
    after_words(state, first + second) == after_words(between, second)
  }
}

proof fn reads_bracketed(
  state: State,
  shape: Bracket,
  words: [Word],
  steps: [Step],
  precedence: Int,
) {
  require state.needs_operand, reads_as(postponed(state, :bracket(shape)), words, steps, 0)
  claim reads_as(
    state,
    [Word.symbol(:open(shape))] + words + [Word.symbol(:close(shape))],
    steps,
    precedence,
  )

  one_word(state, :symbol(:open(shape)))
  in_turn(state, [Word.symbol(:open(shape))], words)
}

// After the left operand and the join, the left's steps are out and the operator is waiting.
proof fn reads_join(state: State, left: [Word], steps: [Step], join: Join, right: [Word]) {
  operator = operator_for(join)

  require if join is :to_the_power {
    reads_as(state, left, steps, 5)
  } else {
    reads_as(state, left, steps, operator.precedence) and is_settled(state, operator.precedence)
  }

  require if join is :side_by_side { right.first() is some(:symbol(:letter(_) | :open(_))) }

  claim after_words(state, left + polynomial.join_words(join) + right)
    == after_words(postponed(emitted(state, steps), :operator(operator)), right)

  ready = postponed(emitted(state, steps), :operator(operator))
  if join is :side_by_side {
    prove after_words(state, left + [right[0]]) == after_word(ready, right[0])
    one_word(ready, right[0])
    in_turn(state, left + [right[0]], right[1..])
    in_turn(ready, [right[0]], right[1..])
    prove left + [right[0]] + right[1..] == left + polynomial.join_words(join) + right
    prove [right[0]] + right[1..] == right
  } else {
    prove after_words(state, left + polynomial.join_words(join)) == ready
    in_turn(state, left + polynomial.join_words(join), right)
  }
}

// Flushing applies the operator that's waiting for these operands.
proof fn applies_last(
  state: State,
  operator: Operator,
  operands: [Step],
  steps: [Step],
  precedence: Int,
) {
  require precedence <= operator.precedence, applied(operands, operator) == steps
  require if operator is :power { operands.last() is some(:number(_)) }
  claim flushed(emitted(postponed(state, :operator(operator)), operands), precedence)
    == flushed(emitted(state, steps), precedence)
}

proof fn exponent_is_one_step(p: Polynomial) {
  claim if p.whole_number() is some(n) and n < formula.small_number_limit {
    steps_of(p) == [Step.number(n)]
  }

  if p is :number(digits) { small_number_is_one_step(digits) }
  if p is :bracketed(_, a) { exponent_is_one_step(a) }
}

proof fn small_number_is_one_step(digits: [u8]) {
  n = polynomial.digits_value(digits)

  claim if n < formula.small_number_limit { digit_steps(digits) == [Step.number(n)] }
}

spec fn is_raised(word: Word) -> Bool { word is :symbol(:superscript(_)) }

spec fn has_lone_superscripts(words: [Word]) -> Bool {
  every at in 1..words.size { not (is_raised(words[at - 1]) and is_raised(words[at])) }
}

// A superscript follows a number, a letter or a bracket, so refusing two in a row loses nothing.
proof fn superscripts_stand_alone(p: Polynomial) {
  require p.is_well_formed()
  claim has_lone_superscripts(p.words()) and not is_raised(p.words()[0])
  claim if p.tightness() == 5 { not is_raised(p.words()[p.words().size - 1]) }

  match p {
    :number(_) | :letter(_) => {}
    :bracketed(_, a) | :signed(_, a) | :superscript(a, _) => superscripts_stand_alone(a)
    :joined(a, _, b) => {
      superscripts_stand_alone(a)
      superscripts_stand_alone(b)
    }
  }
}
