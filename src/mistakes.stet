// Lists the slips that a student is likely to make in the model answer, and builds the formula
// that each one leads to.
import ./formula { Formula, Step }

pub table Slip    | description: Str {
  whole_sign      | "flipped the sign of the whole answer"
  term_sign       | "flipped the sign of"
  term_left_out   | "left out"
  term_by_term    | "took the power of each term in"  // (a - b)^2 becomes a^2 - b^2.
  signed_by_term  | "took the power of each term in"  // (a - b)^2 becomes a^2 + b^2.
  first_term_only | "multiplied only the first term in"
  upside_down     | "inverted the fraction"
}

// The slip is made in the part of the model that ends with step number `at`.
pub data Mistake { slip: Slip, at: Size }

// Two mistakes may lead to the same answer, so the slips that explain it best come first.
pub fn likely(model: Formula) -> List<Mistake> {
  var mistakes: List<Mistake> = [Mistake { slip: :whole_sign, at: model.steps.size - 1 }]
  for at, step in model.steps {
    match step {
      :add | :subtract => {
        // The second term goes first, so that (x - 3)^2 for (x + 3)^2 is blamed on the 3.
        add_term_mistakes(edit mistakes, at - 1)
        left = model.left_operand(at)
        if not is_sum(model, left) { add_term_mistakes(edit mistakes, left) }
      }
      :power(_) if is_sum(model, at - 1) => {
        mistakes.push(Mistake { slip: :term_by_term, at })
        mistakes.push(Mistake { slip: :signed_by_term, at })
      }
      :multiply if is_sum(model, at - 1) => mistakes.push(Mistake { slip: :first_term_only, at })
      :divide => mistakes.push(Mistake { slip: :upside_down, at })
      else => {}
    }
  }

  mistakes.sorted_by(mistake => Int(mistake.slip))
}

fn add_term_mistakes(edit mistakes: List<Mistake>, term: Size) {
  mistakes.push(Mistake { slip: :term_sign, at: term })
  mistakes.push(Mistake { slip: :term_left_out, at: term })
}

// Returns the model's steps with the mistake made in them.
pub fn Mistake.steps(self, model: Formula) -> List<Step> {
  first = model.parts[@at].first_step
  part = model.steps[first..=@at]
  spoiled: List<Step> = match @slip {
    :whole_sign | :term_sign => part + [Step.negate]
    :term_left_out => [:number(0)]
    :term_by_term => power_of_each_term(model, @at, includes_signs: false)
    :signed_by_term => power_of_each_term(model, @at, includes_signs: true)
    :first_term_only => {
      end = first_term(model, @at - 1) + 1
      model.steps[first..end] + [Step.multiply] + model.steps[end..@at]
    }
    :upside_down => part + [Step.power(-1)]
  }

  model.steps[..first] + spoiled + model.steps[@at + 1..]
}

fn power_of_each_term(model: Formula, at: Size, includes_signs: Bool) -> List<Step> {
  power = model.steps[at]
  var done = first_term(model, at - 1)
  var steps = model.steps[model.parts[at].first_step..=done] + [power]
  for operator in sum_operators(model, at - 1) {
    steps.extend(model.steps[done + 1..operator])
    if includes_signs and model.steps[operator] == :subtract {
      steps.extend([Step.negate, power, Step.add])
    } else {
      steps.extend([power, model.steps[operator]])
    }

    done = operator
  }

  steps
}

fn is_sum(model: Formula, at: Int) -> Bool { model.steps[at] is :add | :subtract }

// Returns the positions of the steps that join the terms of a sum, from left to right.
fn sum_operators(model: Formula, sum: Int) -> List<Int> {
  var operators = List<Int>(), at = sum
  while is_sum(model, at) {
    operators.push(at)
    at = model.left_operand(at)
  }

  operators.reversed()
}

fn first_term(model: Formula, sum: Int) -> Int { model.left_operand(sum_operators(model, sum)[0]) }
