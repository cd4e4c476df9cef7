// Forgives the capital that a phone puts at the start of an answer.
part proofs/phones

import ./grouping { Group }
import ./model { Model }
import ./polynomial { Polynomial }
import ./review { Review }
import ./sampling
import ./sheet { Answer }
import ./solutions
import ./tokens { Letter }

// These are the letters in the model's formulas, and the one to solve for.
pub type Question { letters: Set<Letter> }

pub spec fn has_letter(model: Model?, unknown: Letter?, letter: Letter) -> Bool {
  unknown == letter
    or (model is some(given)
      and any typed in given.formulas { typed.formula.steps.has(:letter(letter)) })
}

pub fn Question.of(model: Model?, unknown: Letter?) -> Question {
  claim every letter: Letter {
    result.letters.has(letter) == has_letter(model, unknown, letter)
  }

  var letters = Set<Letter>()
  if unknown is some(letter) { letters.add(letter) }
  given = model else return Question { letters }
  for typed in given.formulas {
    for step in typed.formula.steps {
      if step is :letter(letter) { letters.add(letter) }
    }
  }

  Question { letters }
}

// Says whether `typed` is `meant` with a capital in place of the small letter that begins it.
pub spec fn is_capitalized(typed: [u8], meant: [u8]) -> Bool {
  typed.size > 0
    and meant.size > 0
    and 'a' <= meant[0] <= 'z'
    and typed[0] - 'A' == meant[0] - 'a'
    and typed[1..] == meant[1..]
}

// The letters are numbered from 0 for a, and from 26 for A.
pub spec fn Question.forgives(self, typed: [u8]) -> Bool {
  typed.size > 0
    and 'A' <= typed[0] <= 'Z'
    and @letters.has(typed[0] - 'A')
    and not @letters.has(26 + typed[0] - 'A')
}

// Returns the answer with its first capital made small, or none if it's to be read as it was typed.
//
// `Pi`, a function's name and the words of a list need no exception, since they mean the same with
// a small letter first.
pub fn Question.forgive(self, typed: Str) -> Text? {
  claim (result is not none) == @forgives(typed)
  claim if result is some(text) { is_capitalized(typed, text) }

  first = try typed.get(0)
  if first is not 'A'..='Z' { return none }
  small: Letter = first - 'A'
  if not @letters.has(small) or @letters.has(tokens.first_capital + small) { return none }
  "{Char(first.lower_ascii())}{typed[1..]}"
}

// A review names answers by their positions, so the report can still show them as they were typed.
pub fn Question.review(
  self,
  answers: [Answer],
  model: Model?,
  seed: Int,
  unknown: Letter?,
) -> Review {
  forgiven = answers.map(answer => @forgive(answer.text))
  review.review(with_texts(answers, forgiven), model, seed, unknown)
}

fn with_texts(answers: [Answer], texts: [Text?]) -> List<Answer> {
  List.filled_by(answers.size, i => {
    Answer { ..answers[i], text: if texts[i] is some(text) { text } else { answers[i].text } }
  })
}
