// Lists the slips that a student is likely to make in the model answer, and builds the formula
// that each one leads to.
import ./formula { Formula, Step }

pub table Slip    | description: Str {
  whole_sign      | "flipped the sign of the whole answer"
  term_sign       | "flipped the sign of"
  term_left_out   | "left out"
  term_by_term    | "took the power of each term in"     // (a - b)^2 becomes a^2 - b^2.
  signed_by_term  | "took the power of each term in"     // (a - b)^2 becomes a^2 + b^2.
  first_term_only | "multiplied only the first term in"  // 5 - 2(x + 3) becomes 5 - 2x - 3.
  with_minus_too  | "multiplied only the first term in"  // 5 - 2(x + 3) becomes 5 - 2x + 3.
  upside_down     | "inverted the fraction"
}

// The slip is made in the part of the model that ends with step number `at`. If a factor
// reaches only the first term of a sum in that part, `sum` is where the sum ends.
pub data Mistake { slip: Slip, at: Size, sum: Size? = none }

// A part, with all the factors that come straight after it, ends with step number `end`.
data Product { end: Size, is_subtracted: Bool }

// Two mistakes may lead to the same answer, so the slips that explain it best come first.
pub fn likely(model: Formula) -> List<Mistake> {
  var mistakes: List<Mistake> = [Mistake { slip: :whole_sign, at: model.steps.size - 1 }]
  products = products_of(model)
  for at, step in model.steps {
    match step {
      :add | :subtract => {
        // The second term goes first, so that (x - 3)^2 for (x + 3)^2 is blamed on the 3.
        add_term_mistakes(edit mistakes, at - 1)
        left = model.left_operand(at)
        if not is_sum(model, left) { add_term_mistakes(edit mistakes, left) }
      }
      :power(_) if is_sum(model, at - 1) => {
        mistakes.push(Mistake { slip: :term_by_term, at })
        mistakes.push(Mistake { slip: :signed_by_term, at })
      }
      :multiply => {
        product = products[at]
        if is_sum(model, at - 1) {
          add_factor_mistakes(edit mistakes, at, at - 1, product.is_subtracted)
        }

        // In (a + b)hk, the factor after the bracket may be taken to be h or hk.
        sum = last_factor(model, model.left_operand(at))
        if not is_sum(model, sum) { continue }
        has_minus = product.is_subtracted or model.steps[sum + 1] == :negate
        add_factor_mistakes(edit mistakes, at, sum, has_minus)
        if product.end > at {
          add_factor_mistakes(edit mistakes, product.end, sum, has_minus)
        }
      }
      :divide => mistakes.push(Mistake { slip: :upside_down, at })
      else => {}
    }
  }

  mistakes.sorted_by(mistake => Int(mistake.slip))
}

fn add_term_mistakes(edit mistakes: List<Mistake>, term: Size) {
  mistakes.push(Mistake { slip: :term_sign, at: term })
  mistakes.push(Mistake { slip: :term_left_out, at: term })
}

fn add_factor_mistakes(edit mistakes: List<Mistake>, at: Size, sum: Size, has_minus: Bool) {
  mistakes.push(Mistake { slip: :first_term_only, at, sum })
  if has_minus { mistakes.push(Mistake { slip: :with_minus_too, at, sum }) }
}

// Returns the product that each part begins. The minus in 5 - 2xy/3 is before 2, 2x and 2xy alike.
fn products_of(model: Formula) -> List<Product> {
  var products = List.filled_by(model.steps.size, at => {
    Product { end: at, is_subtracted: model.steps.get(at + 1) == Step.subtract }
  })

  for at, step in reverse model.steps {
    if step is :multiply { products[model.left_operand(at)] = products[at] }
    if step is :divide {
      products[model.left_operand(at)].is_subtracted = products[at].is_subtracted
    }
  }

  products
}

// Returns where a part's last factor ends, leaving out any sign before that factor.
fn last_factor(model: Formula, part: Int) -> Int {
  var at = part
  while model.steps[at] is :multiply | :negate { at -= 1 }
  at
}

// Returns the model's steps with the mistake made in them.
pub fn Mistake.steps(self, model: Formula) -> List<Step> {
  first = model.parts[@at].first_step
  part = model.steps[first..=@at]
  spoiled: List<Step> = match @slip {
    :whole_sign | :term_sign => part + [Step.negate]
    :term_left_out => [:number(0)]
    :term_by_term => power_of_each_term(model, @at, includes_signs: false)
    :signed_by_term => power_of_each_term(model, @at, includes_signs: true)
    :first_term_only => @first_term_multiplied(model, sign: [])
    :with_minus_too => @first_term_multiplied(model, sign: [Step.negate])
    :upside_down => part + [Step.power(-1)]
  }

  model.steps[..first] + spoiled + model.steps[@at + 1..]
}

// Moves the factor's steps to just after the sum's first term. If that term and then the whole sum
// are given a minus for a sign, a minus before the product no longer reaches the other terms.
fn Mistake.first_term_multiplied(self, model: Formula, sign: [Step]) -> List<Step> {
  sum = @sum else panic("this slip is made in a sum")
  rest = first_term(model, sum) + 1

  // A factor that comes first is already on the stack, and only has to be multiplied sooner.
  var factor = sum + 1
  while factor < @at and model.steps[factor].operand_count() > 0 { factor += 1 }

  model.steps[model.parts[@at].first_step..rest]
    + sign
    + model.steps[factor..=@at]
    + model.steps[rest..=sum]
    + sign
    + model.steps[sum + 1..factor]
}

fn power_of_each_term(model: Formula, at: Size, includes_signs: Bool) -> List<Step> {
  power = model.steps[at]
  var done = first_term(model, at - 1)
  var steps = model.steps[model.parts[at].first_step..=done] + [power]
  for operator in sum_operators(model, at - 1) {
    steps.extend(model.steps[done + 1..operator])
    if includes_signs and model.steps[operator] == :subtract {
      steps.extend([Step.negate, power, Step.add])
    } else {
      steps.extend([power, model.steps[operator]])
    }

    done = operator
  }

  steps
}

fn is_sum(model: Formula, at: Int) -> Bool { model.steps[at] is :add | :subtract }

// Returns the positions of the steps that join the terms of a sum, from left to right.
fn sum_operators(model: Formula, sum: Int) -> List<Int> {
  var operators = List<Int>(), at = sum
  while is_sum(model, at) {
    operators.push(at)
    at = model.left_operand(at)
  }

  operators.reversed()
}

fn first_term(model: Formula, sum: Int) -> Int { model.left_operand(sum_operators(model, sum)[0]) }
