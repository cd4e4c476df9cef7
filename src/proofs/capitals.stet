// Shows that a forgiven capital at the start of a formula doesn't change its value. That letter is
// the first step, and no move of the parser depends on which letter it is.
part of parser

pub proof fn an_alike_formula_is_accepted(a: Str, b: Str, forgiven: Forgiven) {
  require forgiven.are_alike(a, b), is_formula(a)
  claim is_formula(b)

  if a == b { return }
  tokens.a_capital_changes_one_word(a, b, forgiven)
  some(these) = tokens.words_of(a) else return
  some(those) = tokens.words_of(b) else return
  (:symbol(:letter(one)), :symbol(:letter(other))) = (these[0], those[0]) else return
  first_letter_is_first_step(these, one, those, other)
}

pub proof fn alike_formulas_are_equal(a: Str, b: Str, forgiven: Forgiven, letters: Letters) {
  require forgiven.are_alike(a, b), forgiven.is_tied(letters)
  claim if parse(a) returns f and parse(b) returns g {
    exact.value(f.steps, letters) == exact.value(g.steps, letters)
  }

  if a == b { return }
  tokens.a_capital_changes_one_word(a, b, forgiven)
  if parse(a) returns f and parse(b) returns g {
    some(these) = tokens.words_of(a) else return
    some(those) = tokens.words_of(b) else return
    (:symbol(:letter(one)), :symbol(:letter(other))) = (these[0], those[0]) else return
    first_letter_is_first_step(these, one, those, other)
    prove f.steps.first() == Step.letter(one) and g.steps == with_first(f.steps, other)
    same_values(f.steps, one, other, letters)
  }
}

spec fn with_first(steps: [Step], letter: Letter) -> [Step] {
  if steps.is_empty() { [] } else { [Step.letter(letter)] + steps[1..] }
}

// Says whether both are none, or else the same but for the letters that are their first steps.
spec fn are_twins(a: State?, one: Letter, b: State?, other: Letter) -> Bool {
  state = a else return b is none
  state.steps.first() == Step.letter(one)
    and b == State { ..state, steps: with_first(state.steps, other) }
}

proof fn first_letter_is_first_step(these: [Word], one: Letter, those: [Word], other: Letter) {
  require these.first() == Word.symbol(:letter(one)), those.first() == Word.symbol(:letter(other))
  require these[1..] == those[1..]
  claim if steps_for(these) is some(steps) {
    steps.first() == Step.letter(one) and steps_for(those) == with_first(steps, other)
  }

  start = State { steps: [], waiting: [], needs_operand: true }
  (a, b) = (emitted(start, [Step.letter(one)]), emitted(start, [Step.letter(other)]))

  // The first words make twins of the two states, and the same words follow in both.
  one_word(start, these[0])
  one_word(start, those[0])
  in_turn(start, [these[0]], these[1..])
  in_turn(start, [those[0]], those[1..])
  twins_read_words(a, one, b, other, these[1..])
  if after_words(start, these) is some(c) and after_words(start, those) is some(d) {
    twins_flush(c, one, d, other, 0)
  }
}

proof fn twins_read_words(a: State, one: Letter, b: State, other: Letter, words: [Word]) {
  require are_twins(a, one, b, other)
  claim are_twins(after_words(a, words), one, after_words(b, words), other)
  decreases words.size

  last = words.last() else return
  before = words[..words.size - 1]
  twins_read_words(a, one, b, other, before)
  if after_words(a, before) is some(c) and after_words(b, before) is some(d) {
    twins_read_word(c, one, d, other, last)
  }
}

proof fn twins_read_word(a: State, one: Letter, b: State, other: Letter, word: Word) {
  require are_twins(a, one, b, other)
  claim are_twins(after_word(a, word), one, after_word(b, word), other)

  twins_flush(a, one, b, other, 0)
  twins_flush(a, one, b, other, 1)
  twins_flush(a, one, b, other, 2)
}

proof fn twins_flush(a: State, one: Letter, b: State, other: Letter, precedence: Int) {
  require are_twins(a, one, b, other)
  claim are_twins(flushed(a, precedence), one, flushed(b, precedence), other)
  decreases a.waiting.size

  some(:operator(operator)) = a.waiting.last() else return
  twins_apply(a.steps, one, other, operator)
  steps = applied(a.steps, operator) else return
  next = State { ..a, steps, waiting: a.waiting[..a.waiting.size - 1] }
  twins_flush(next, one, State { ..next, steps: with_first(steps, other) }, other, precedence)
}

proof fn twins_apply(steps: [Step], one: Letter, other: Letter, operator: Operator) {
  require steps.first() == Step.letter(one)
  claim if applied(steps, operator) is some(next) {
    next.first() == Step.letter(one)
      and applied(with_first(steps, other), operator) == with_first(next, other)
  } else {
    applied(with_first(steps, other), operator) is none
  }

  same_part_start(steps, with_first(steps, other))
}

proof fn same_part_start(a: [Step], b: [Step]) {
  require a.size == b.size, every i in 0..a.size { a[i].operand_count() == b[i].operand_count() }
  claim last_part_start(a) == last_part_start(b)
  decreases a.size

  if a.is_empty() { return }
  same_part_start(a[..a.size - 1], b[..a.size - 1])
  start = last_part_start(a[..a.size - 1])
  same_part_start(a[..start], b[..start])
}

proof fn same_values(steps: [Step], one: Letter, other: Letter, letters: Letters) {
  require steps.first() == Step.letter(one), letters[one] == letters[other]
  claim exact.stack(with_first(steps, other), letters) == exact.stack(steps, letters)
  decreases steps.size

  if steps.size == 1 { return }
  before = steps[..steps.size - 1]
  same_values(before, one, other, letters)
}
