// What the teacher asked: the model answer, if there is one, and how the answers are to be read.
import ./capitals
import ./group_key
import ./model { Model }
import ./phones
import ./reading { Reading }
import ./tokens { Letter }

pub type Question { pub readonly model: Model?, pub readonly reading: Reading }
  claim if @model is some(given) { given.reading == Reading.strict(@reading.unknown) }

// Fails if the model is unreadable.
pub fn Question.new(model_text: Str?, unknown: Letter?, from_phones: Bool) -> Question {
  claim if succeeds {
    result.model?.text == model_text and result.reading.unknown == unknown
  }

  claim if model_text is some(text)
      and group_key.has_only_polynomials(text, Reading.strict(unknown)) {
    succeeds
  }

  claim if succeeds and from_phones { phones.forgives_stray_capitals(result) }
  claim if succeeds and not from_phones { result.reading == Reading.strict(unknown) }

  given: Model? = if model_text is some(text) { model.read(text, unknown) } else { none }
  forgiven = if from_phones { phones.forgiven_by(given, unknown) } else { capitals.none_forgiven }
  Question { model: given, reading: Reading { unknown, forgiven } }
}
