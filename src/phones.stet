// Decides which capitals `--phones` forgives.
part proofs/phones

import ./capitals { Forgiven }
import ./exact { Letters }
import ./group_key { is_formula_key }
import ./grouping { Group }
import ./model { Model }
import ./parser
import ./polynomial { Polynomial }
import ./question { Question }
import ./review
import ./sampling { Key, Sample }
import ./sheet { Answer }
import ./solutions
import ./tokens { Letter, first_capital }

// The question's letters are those in the model's formulas, and the one to solve for.
pub spec fn has_letter(model: Model?, unknown: Letter?, letter: Letter) -> Bool {
  unknown == letter
    or (model is some(given)
      and any typed in given.formulas { typed.formula.steps.has(:letter(letter)) })
}

// Says whether `typed` is the capital of a letter that the question has only as a small one. The
// letters are numbered from 0 for a, and from 26 for A.
pub spec fn is_stray_capital(typed: Letter, model: Model?, unknown: Letter?) -> Bool {
  26 <= typed < 52
    and has_letter(model, unknown, typed - 26)
    and not has_letter(model, unknown, typed)
}

// Says whether the question is read as `--phones` asks.
pub spec fn forgives_stray_capitals(question: Question) -> Bool {
  every typed: Letter {
    question.reading.forgiven.read(typed)
      == if is_stray_capital(typed, question.model, question.reading.unknown) {
        typed - 26
      } else {
        typed
      }
  }
}

pub fn forgiven_by(model: Model?, unknown: Letter?) -> Forgiven {
  claim every typed: Letter {
    result.read(typed) == if is_stray_capital(typed, model, unknown) { typed - 26 } else { typed }
  }

  letters = letters_of(model, unknown)
  var forgiven = capitals.none_forgiven
  for small in 0..first_capital {
    forgiven.flags[small] = letters.has(small) and not letters.has(first_capital + small)
  }

  forgiven
}

fn letters_of(model: Model?, unknown: Letter?) -> Set<Letter> {
  claim every letter: Letter { result.has(letter) == has_letter(model, unknown, letter) }

  var letters = Set<Letter>()
  if unknown is some(letter) { letters.add(letter) }
  given = model else return letters
  for typed in given.formulas {
    for step in typed.formula.steps {
      if step is :letter(letter) { letters.add(letter) }
    }
  }

  letters
}
