// The teacher's model answer, and the keys that it and its likely mistakes are filed under.
import ./capitals
import ./formula { Formula }
import ./group_key { GroupKey }
import ./key_set { KeySet }
import ./mistakes { Mistake }
import ./parser
import ./polynomial { Polynomial }
import ./problem { Problem }
import ./reading { Reading }
import ./sampling { ChanceZero, Key, Sample }
import ./solutions
import ./tokens { Letter }

// A list of solutions has a formula for each, and any other model has just one.
pub type Model {
  pub readonly text: Str,
  pub readonly reading: Reading,
  pub readonly formulas: List<TypedFormula>,
}
  claim if @reading.is_list() {
    solutions.formulas(@text, @reading) returns _
      and solutions.formulas(@text, @reading) == @formulas.map(typed => typed.text)
  } else {
    @formulas is [only] and only.text == @text
  }

pub type TypedFormula { pub readonly text: Text, pub readonly formula: Formula }
  claim parser.parse(@text) returns _ and parser.parse(@text).steps == @formula.steps
  claim every p: Polynomial {
    if p.is_typed_as(@text) { p.is_computed_by(@formula.steps) }
  }

pub type Verdict =
  | correct
  | negated  // The answer is the model's negative, or its solutions are exactly the negatives.
  | mistake(Mistake)
  | partly_right(Overlap)

// An answer has `shared` of the model's `wanted` solutions, and `extra` others.
pub data Overlap { shared: Size, wanted: Size, extra: Size }

// An answer whose key is keys[i] gets verdicts[i]. If several match, the first applies.
pub data Landmarks { keys: List<GroupKey> = [], verdicts: List<Verdict> = [] }

// No capital is forgiven in the model, since it's what decides which ones are.
pub fn read(text: Str, unknown: Letter?) -> Model {
  claim if succeeds {
    result.text == text and result.reading == Reading.strict(unknown)
  }

  claim if group_key.has_only_polynomials(text, Reading.strict(unknown)) { succeeds }
  claim every p: Polynomial {
    if unknown is none and p.is_typed_as(text) {
      succeeds and result.formulas is [only] and p.is_computed_by(only.formula.steps)
    }
  }

  reading = Reading.strict(unknown)
  if not reading.is_list() {
    return Model { text, reading, formulas: [read_formula(text)] }
  }

  formulas = solutions.formulas(text, reading).map(typed => read_formula(typed))
  Model { text, reading, formulas }
}

fn read_formula(text: Str) -> TypedFormula {
  formula = parser.parse(text)
  if not sampling.has_any_value(formula.steps, capitals.none_forgiven) {
    fail Problem.divides_by_zero
  }

  TypedFormula { text, formula }
}

// The model comes first, since a slip may make no difference, as flipping the sign of 0 doesn't.
pub fn Model.landmarks(self, sample: Sample) -> Landmarks {
  claim if succeeds {
    result.keys.size == result.verdicts.size > 0
      and group_key.has_key(@text, @reading, result.keys[0], sample)
      and every i, verdict in result.verdicts { (verdict == :correct) == (i == 0) }
  }

  own_key = @key(sample)
  var landmarks = Landmarks {
    keys: [own_key, own_key.negated(sample)],
    verdicts: [:correct, :negated],
  }

  [only] = @formulas else return landmarks
  for mistake in mistakes.likely(only.formula) {
    // If the mistake always divides by zero, so does any answer that makes it.
    key = sample.key(mistake.steps(only.formula)) else continue
    landmarks.keys.push(
      if @reading.is_list() { :solutions(KeySet.of([key])) } else { :formula(key) }
    )
    landmarks.verdicts.push(:mistake(mistake))
  }

  landmarks
}

fn Model.key(self, sample: Sample) -> GroupKey {
  claim if succeeds { group_key.has_key(@text, @reading, result, sample) }

  if not @reading.is_list() { return :formula(@formulas[0].key(sample)) }
  :solutions(list_key(@formulas, sample))
}

fn list_key(formulas: [TypedFormula], sample: Sample) -> KeySet {
  claim if succeeds {
    group_key.are_keys_of(result.keys, formulas.map(typed => typed.text), sample)
  }

  keys = formulas.map(typed => typed.key(sample))
  spec texts = formulas.map(typed => typed.text)
  prove keys.size == texts.size
    and every i in 0..keys.size { group_key.is_formula_key(keys[i], texts[i], sample) }
  prove group_key.are_keys_of(keys, texts, sample)
  KeySet.of(keys)
}

// `read` found that the formula has a value somewhere, and the question's own letters are never
// forgiven. So a division by zero here is only chance.
fn TypedFormula.key(self, sample: Sample) -> Key {
  claim if succeeds { group_key.is_formula_key(result, @text, sample) }

  sample.values(@formula.steps) else fail ChanceZero {}
}

// Returns none unless the key shares a solution with the model.
pub fn Landmarks.overlap(self, key: GroupKey) -> Overlap? {
  :solutions(given) = key else return none
  some(:solutions(wanted)) = @keys.first() else return none
  shared = given.keys.count(solution => wanted.has(solution))
  if shared == 0 { return none }
  Overlap { shared, wanted: wanted.keys.size, extra: given.keys.size - shared }
}

// Returns the text of the part that a mistake was made in.
pub fn Model.text_of(self, mistake: Mistake) -> Str {
  [only] = @formulas else panic("mistakes are only made in a model of one formula")
  only.formula.parts[mistake.part()].span.of(only.text)
}
