// Decides where each answer goes: into a group, or among the unreadable ones.
import random
import ./grouping { Group }
import ./model { Landmarks, Model, Verdict }
import ./parser
import ./problem { Problem }
import ./sampling { ChanceZero, Key, Sample }
import ./sheet { Answer }

pub data Unreadable { position: Size, problem: Problem }

// Every key in the groups was worked out at the one sample.
pub data Review {
  sample: Sample,
  landmarks: Landmarks,
  groups: List<Group>,
  unreadable: List<Unreadable>,
}

pub fn Review.verdict(self, group: Group) -> Verdict? { @landmarks.verdicts[try group.landmark] }

pub fn review(answers: [Answer], model: Model?, seed: Int) -> Review {
  var rng = random.new(seed)

  // This needs no limit. A formula that asks for new points has a value somewhere, so it has one at
  // nearly every point.
  loop {
    return review_at(answers, model, Sample.draw(edit rng)) catch ChanceZero(_) { continue }
  }
}

fn review_at(answers: [Answer], model: Model?, sample: Sample) -> Review {
  landmarks = if model is some(given) { given.landmarks(sample) } else { Landmarks {} }
  var keys = List<Key?>(), unreadable = List<Unreadable>()
  for position, answer in answers {
    key: Key? = key_of(answer.text, sample) catch Problem(problem) {
      unreadable.push(Unreadable { position, problem })
      none
    }

    keys.push(key)
  }

  groups = grouping.group(landmarks.keys, keys)
  Review { sample, landmarks, groups, unreadable }
}

fn key_of(text: Str, sample: Sample) -> Key {
  sample.key(parser.parse(text).steps) else fail Problem.divides_by_zero
}
