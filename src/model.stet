// The teacher's model answer, and the keys that it and its likely mistakes are filed under.
import ./formula { Formula }
import ./group_key { GroupKey }
import ./mistakes { Mistake }
import ./parser
import ./polynomial { Polynomial }
import ./problem { Problem }
import ./sampling { Sample }

pub type Model { pub readonly text: Str, pub readonly formula: Formula }

pub type Verdict = correct | mistake(Mistake)

// An answer whose key is keys[i] gets verdicts[i]. If several match, the first applies.
pub data Landmarks { keys: List<GroupKey> = [], verdicts: List<Verdict> = [] }

pub fn read(text: Str) -> Model {
  claim every p: Polynomial {
    if p.is_typed_as(text) { succeeds and p.is_computed_by(result.formula.steps) }
  }

  formula = parser.parse(text)
  if not sampling.has_any_value(formula.steps) { fail Problem.divides_by_zero }
  Model { text, formula }
}

// The model comes first, since a slip may make no difference, as flipping the sign of 0 doesn't.
pub fn Model.landmarks(self, sample: Sample) -> Landmarks {
  claim if succeeds {
    result.keys.size == result.verdicts.size > 0
      and result.keys[0] is :formula(key)
      and sample.is_key(key, @formula.steps)
      and every i, verdict in result.verdicts { (verdict == :correct) == (i == 0) }
  }

  own_key = sample.key(@formula.steps) else panic("the model has a value")
  var landmarks = Landmarks { keys: [:formula(own_key)], verdicts: [:correct] }
  for mistake in mistakes.likely(@formula) {
    // If the mistake always divides by zero, so does any answer that makes it.
    key = sample.key(mistake.steps(@formula)) else continue
    landmarks.keys.push(:formula(key))
    landmarks.verdicts.push(:mistake(mistake))
  }

  landmarks
}

// Returns the text of the part that a mistake was made in.
pub fn Model.text_of(self, mistake: Mistake) -> Str { @formula.parts[mistake.at].span.of(@text) }
