// Forgives the capital that a phone puts at the start of an answer.
import ./model { Model }
import ./review { Review }
import ./sheet { Answer }
import ./tokens { Letter }

// These are the letters in the model's formulas, and the one to solve for.
pub type Question { letters: Set<Letter> }

pub fn Question.of(model: Model?, unknown: Letter?) -> Question {
  var letters = Set<Letter>()
  if unknown is some(letter) { letters.add(letter) }
  given = model else return Question { letters }
  for typed in given.formulas {
    for step in typed.formula.steps {
      if step is :letter(letter) { letters.add(letter) }
    }
  }

  Question { letters }
}

// Returns the answer with its first capital made small, or none if it's to be read as it was typed.
//
// `Pi`, a function's name and the words of a list need no exception, since they mean the same with
// a small letter first.
pub fn Question.forgive(self, typed: Str) -> Text? {
  first = try typed.get(0)
  if first is not 'A'..='Z' { return none }
  small: Letter = first - 'A'
  if not @letters.has(small) or @letters.has(tokens.first_capital + small) { return none }
  "{Char(first.lower_ascii())}{typed[1..]}"
}

// A review names answers by their positions, so the report can still show them as they were typed.
pub fn Question.review(
  self,
  answers: [Answer],
  model: Model?,
  seed: Int,
  unknown: Letter?,
) -> Review {
  forgiven = answers.map(answer => @forgive(answer.text))
  as_read = List.filled_by(answers.size, i => {
    Answer { ..answers[i], text: if forgiven[i] is some(text) { text } else { answers[i].text } }
  })

  review.review(as_read, model, seed, unknown)
}
