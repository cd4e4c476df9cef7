// Decides where each answer goes: into a group, or among the unreadable ones.
part proofs/formulas, proofs/lists

import random
import ./capitals { Forgiven }
import ./exact
import ./group_key { GroupKey, are_keys_of, has_key, has_only_polynomials, is_formula_key }
import ./grouping { Group }
import ./key_set { KeySet }
import ./model { Landmarks, Model, Verdict }
import ./parser
import ./polynomial { Polynomial }
import ./problem { Problem }
import ./question { Question }
import ./reading { Reading }
import ./sampling { ChanceZero, Key, Sample }
import ./sheet { Answer }
import ./solutions

pub data Unreadable { position: Size, problem: Problem }

// Every key in the groups was worked out at the one sample.
pub data Review {
  sample: Sample,
  landmarks: Landmarks,
  groups: List<Group>,
  unreadable: List<Unreadable>,
}

pub fn Review.verdict(self, group: Group) -> Verdict? {
  if group.landmark is some(landmark) { return @landmarks.verdicts[landmark] }
  :partly_right(try @landmarks.overlap(group.key))
}

// An answer comes without the tabs around it, so any that's left has text on both sides.
pub spec fn is_one_column(text: Str) -> Bool { not text.has('\t') }

pub spec fn has_cause(text: Str, reading: Reading, problem: Problem) -> Bool {
  if is_one_column(text) { group_key.is_unreadable(text, reading) } else { problem == :columns }
}

pub fn review(answers: [Answer], question: Question, seed: Int) -> Review {
  // At every test point, a forgiven capital has its small letter's value.
  claim result.sample.forgiven == question.reading.forgiven

  // Every answer appears once, in a group or among the unreadable ones.
  claim every position in 0..answers.size {
    grouping.appearances(result.groups, position)
        + result.unreadable.count(entry => entry.position == position)
      == 1
  }

  // Everyone in a group has the group's values, and all the groups use the same points. For a
  // polynomial, they're the values that a textbook gives it.
  claim every group in result.groups {
    every member in group.members {
      member < answers.size
        and has_key(answers[member].text, question.reading, group.key, result.sample)
    }
  }

  // Text from two columns is never joined into one readable answer.
  claim every group in result.groups {
    every member in group.members {
      member < answers.size and is_one_column(answers[member].text)
    }
  }

  // No two groups have the same values.
  claim every key: GroupKey { result.groups.count(group => group.key == key) <= 1 }

  // An answer isn't set aside for a division by zero at the class's points alone. If it has several
  // columns, that's the reason given.
  claim every entry in result.unreadable {
    entry.position < answers.size
      and has_cause(answers[entry.position].text, question.reading, entry.problem)
  }

  // A well-formed polynomial in one column is always in a group, and so is a list of them.
  claim every position, answer in answers {
    if has_only_polynomials(answer.text, question.reading) and is_one_column(answer.text) {
      any group in result.groups { group.members.has(position) }
    }
  }

  // The group with the model's values is marked correct, and no other is.
  claim if question.model is some(given) {
    result.landmarks.keys.size > 0
      and has_key(given.text, given.reading, result.landmarks.keys[0], result.sample)
  }

  claim if question.model is not none {
    result.landmarks.keys.size > 0 and every group in result.groups {
      (result.verdict(group) == :correct) == (group.key == result.landmarks.keys[0])
    }
  }

  claim every i in 1..result.groups.size {
    result.groups[i - 1].members.size >= result.groups[i].members.size
  }

  var rng = random.new(seed)

  // This needs no limit. A formula that asks for new points has a value somewhere, so it has one at
  // nearly every point.
  loop {
    sample = Sample.draw(edit rng, question.reading.forgiven)
    return review_at(answers, question, sample) catch ChanceZero(_) { continue }
  }
}

fn review_at(answers: [Answer], question: Question, sample: Sample) -> Review {
  proved require sample.forgiven == question.reading.forgiven

  landmarks = if question.model is some(given) { given.landmarks(sample) } else { Landmarks {} }
  var keys = List<GroupKey?>(), unreadable = List<Unreadable>()
  keys.reserve(answers.size)
  for position, answer in answers {
    invariant keys.size == position

    // Every key so far was worked out at this one sample.
    invariant every i, found in keys {
      if found is some(key) {
        has_key(answers[i].text, question.reading, key, sample) and is_one_column(answers[i].text)
      }
    }

    invariant every i in 0..answers.size {
      unreadable.count(entry => entry.position == i) == Int(i < position and keys[i] is none)
    }

    invariant every i, found in keys {
      if has_only_polynomials(answers[i].text, question.reading)
          and is_one_column(answers[i].text) {
        found is not none
      }
    }

    key: GroupKey? = key_of(answer.text, question.reading, sample) catch Problem(problem) {
      unreadable.push(Unreadable { position, problem })
      none
    }

    keys.push(key)
  }

  groups = grouping.group(landmarks.keys, keys)
  Review { sample, landmarks, groups, unreadable }
}

fn key_of(text: Str, reading: Reading, sample: Sample) -> GroupKey {
  proved require sample.forgiven == reading.forgiven

  claim if succeeds {
    has_key(text, reading, result, sample) and is_one_column(text)
  }

  claim if fails Problem(problem) { has_cause(text, reading, problem) }
  claim if has_only_polynomials(text, reading) and is_one_column(text) { succeeds }

  // This isn't left to the parser, since a model has no columns and may have tabs for spaces.
  if text.has('\t') { fail Problem.columns }
  group_key.of(text, reading, sample)
}
