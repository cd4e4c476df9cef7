// The parser's moves on a formula's words, without the places where they were typed. A move returns
// none where the parser refuses the formula.
part of parser

spec type Waiting = operator(Operator) | bracket(Bracket)

spec data State { steps: [Step], waiting: [Waiting], needs_operand: Bool }

spec fn Pending.waiting(self) -> Waiting {
  match self {
    :operator(operator, _) => :operator(operator)
    :bracket(bracket, _) => :bracket(bracket)
  }
}

spec fn Parser.state(self) -> State {
  State {
    steps: @formula.steps,
    waiting: @pending.map(pending => pending.waiting()),
    needs_operand: @needs_operand,
  }
}

// Says whether the parser accepts the text.
pub spec fn is_formula(text: [u8]) -> Bool {
  tokens.words_of(text) is some(words)
    and has_lone_superscripts(words)
    and steps_for(words) is not none
}

spec fn steps_for(words: [Word]) -> [Step]? {
  read = try after_words(State { steps: [], waiting: [], needs_operand: true }, words)
  done = try flushed(read, 0)
  if read.needs_operand or not done.waiting.is_empty() { none } else { done.steps }
}

spec fn after_words(state: State, words: [Word]) -> State? {
  last = words.last() else return state
  after_word(try after_words(state, words[..words.size - 1]), last)
}

spec fn after_word(state: State, word: Word) -> State? {
  if state.needs_operand { after_operand(state, word) } else { after_operator(state, word) }
}

spec fn after_operand(state: State, word: Word) -> State? {
  match word {
    :number(digits) => emitted(state, number_steps(digits))
    :symbol(:letter(letter)) => emitted(state, [Step.letter(letter)])
    :symbol(:plus) => postponed(state, :operator(:keep_sign))
    :symbol(:minus) => postponed(state, :operator(:negate))
    :symbol(:open(bracket)) => postponed(state, :bracket(bracket))
    else => none
  }
}

spec fn after_operator(state: State, word: Word) -> State? {
  match word {
    :symbol(:plus) => begun(state, :add)
    :symbol(:minus) => begun(state, :subtract)
    :symbol(:times) => begun(state, :multiply)
    :symbol(:divide) => begun(state, :divide)
    :symbol(:caret) => begun(state, :power)
    :symbol(:superscript(n)) if n > Int.min_value() => emitted(state, [Step.power(n)])
    :symbol(:close(bracket)) => closed(state, bracket)
    :symbol(:letter(_) | :open(_)) => after_operand(try begun(state, :multiply), word)
    else => none
  }
}

spec fn emitted(state: State, steps: [Step]) -> State {
  State { steps: state.steps + steps, waiting: state.waiting, needs_operand: false }
}

spec fn postponed(state: State, waiting: Waiting) -> State {
  State { steps: state.steps, waiting: state.waiting + [waiting], needs_operand: true }
}

spec fn begun(state: State, operator: Operator) -> State? {
  ready = if operator is :power { state } else { try flushed(state, operator.precedence) }
  postponed(ready, :operator(operator))
}

spec fn closed(state: State, bracket: Bracket) -> State? {
  inside = try flushed(state, 0)
  if inside.waiting.last() != Waiting.bracket(bracket) { return none }
  State { ..inside, waiting: inside.waiting[..inside.waiting.size - 1] }
}

spec fn flushed(state: State, precedence: Int) -> State? {
  decreases state.waiting.size

  some(:operator(operator)) = state.waiting.last() else return state
  if operator.precedence < precedence { return state }
  steps = try applied(state.steps, operator)
  flushed(State { ..state, steps, waiting: state.waiting[..state.waiting.size - 1] }, precedence)
}

spec fn applied(steps: [Step], operator: Operator) -> [Step]? {
  match operator {
    :add => steps + [Step.add]
    :subtract => steps + [Step.subtract]
    :multiply => steps + [Step.multiply]
    :divide => steps + [Step.divide]
    :negate => steps + [Step.negate]
    :keep_sign => steps
    :power => if steps.last() is some(:number(n)) {
      steps[..steps.size - 1] + [Step.power(n)]
    } else {
      with_exponent_worked_out(steps)
    }
  }
}

spec fn with_exponent_worked_out(steps: [Step]) -> [Step]? {
  start = last_part_start(steps)
  if start == 0 { return none }
  n = try whole_value(steps[start..])
  if n > Int.min_value() { steps[..start] + [Step.power(n)] } else { none }
}

spec fn whole_value(steps: [Step]) -> Int? {
  if steps.size <= 1 << 48 and exponents.whole_value(steps) returns _ {
    exponents.whole_value(steps) catch _ { none }
  } else {
    none
  }
}

// Returns the first step of the part that the steps end with.
spec fn last_part_start(steps: [Step]) -> Int {
  claim 0 <= result <= max(steps.size - 1, 0)
  decreases steps.size

  last = steps.last() else return 0
  if last.operand_count() == 0 { return steps.size - 1 }
  right_start = last_part_start(steps[..steps.size - 1])
  if last.operand_count() == 1 { right_start } else { last_part_start(steps[..right_start]) }
}

spec fn number_steps(digits: [u8]) -> [Step] {
  if digits.cut('.') is (_, some(decimals)) and decimals.size <= Size.largest() {
    digit_steps(digits) + [Step.decimal_places(decimals.size)]
  } else {
    digit_steps(digits)
  }
}

spec fn digit_steps(digits: [u8]) -> [Step] {
  claim result.size > 0

  last = digits.last() else return [Step.number(0)]
  before = digit_steps(digits[..digits.size - 1])
  if not '0' <= last <= '9' { return before }
  digit = last - '0'
  if before.last() is some(:number(n)) and 10 * n + digit < formula.small_number_limit {
    before[..before.size - 1] + [Step.number(10 * n + digit)]
  } else {
    before + [Step.append_digit(digit)]
  }
}

// What can be read in full can be read in part.
proof fn prefix_is_read(state: State, words: [Word], count: Int) {
  require 0 <= count <= words.size
  claim if after_words(state, words) is not none { after_words(state, words[..count]) is not none }
}
