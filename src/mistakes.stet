// Lists the slips that a student is likely to make in the model answer, and builds the formula
// that each one leads to.
import ./formula { Formula, Step }

pub table Slip    | description: Str {
  term_sign       | "flipped the sign of"
  term_left_out   | "left out"
  term_by_term    | "took the power of each term in"     // (a - b)^2 becomes a^2 - b^2.
  signed_by_term  | "took the power of each term in"     // (a - b)^2 becomes a^2 + b^2.
  first_term_only | "multiplied only the first term in"  // 5 - 2(x + 3) becomes 5 - 2x - 3.
  with_minus_too  | "multiplied only the first term in"  // 5 - 2(x + 3) becomes 5 - 2x + 3.
  upside_down     | "inverted the fraction"
}

// The slip is made in the part of the model that ends with step number `at`. Some slips take a sum
// in that part term by term.
pub data Mistake { slip: Slip, at: Size, sum: Sum? = none }

// These are the steps that a sum's first term, and the sum itself, end with.
pub data Sum { first_term: Size, end: Size }

// A part, with all the factors that come straight after it, ends with step number `end`.
data Product { end: Size, is_subtracted: Bool }

// Two mistakes may lead to the same answer, so the slips that explain it best come first.
pub fn likely(model: Formula) -> List<Mistake> {
  var mistakes = List<Mistake>()
  products = products_of(model)
  for at, step in model.steps {
    match step {
      :add | :subtract => {
        // The second term goes first, so that (x - 3)^2 for (x + 3)^2 is blamed on the 3.
        add_term_mistakes(edit mistakes, at - 1)
        left = model.left_operand(at)
        if is_one_term(model, left) { add_term_mistakes(edit mistakes, left) }
      }
      :power(_) => {
        for sum in readings(model, at - 1) {
          mistakes.push(Mistake { slip: :term_by_term, at, sum })
          mistakes.push(Mistake { slip: :signed_by_term, at, sum })
        }
      }
      :multiply => {
        product = products[at]
        for sum in readings(model, at - 1) {
          add_factor_mistakes(edit mistakes, at, sum, product.is_subtracted)
        }

        // In (a + b)hk, the factor after the bracket may be taken to be h or hk.
        for sum in readings(model, last_factor(model, model.left_operand(at))) {
          has_minus = product.is_subtracted or model.steps[sum.end + 1] == :negate
          add_factor_mistakes(edit mistakes, at, sum, has_minus)
          if product.end > at {
            add_factor_mistakes(edit mistakes, product.end, sum, has_minus)
          }
        }
      }
      :divide => mistakes.push(Mistake { slip: :upside_down, at })
      else => {}
    }
  }

  mistakes.sorted_by(mistake => Int(mistake.slip))
}

fn add_term_mistakes(edit mistakes: List<Mistake>, term: Size) {
  mistakes.push(Mistake { slip: :term_sign, at: term })
  mistakes.push(Mistake { slip: :term_left_out, at: term })
}

fn add_factor_mistakes(edit mistakes: List<Mistake>, at: Size, sum: Sum, has_minus: Bool) {
  mistakes.push(Mistake { slip: :first_term_only, at, sum })
  if has_minus { mistakes.push(Mistake { slip: :with_minus_too, at, sum }) }
}

// Returns the product that each part begins. The minus in 5 - 2xy/3 is before 2, 2x and 2xy alike.
fn products_of(model: Formula) -> List<Product> {
  var products = List.filled_by(model.steps.size, at => {
    Product { end: at, is_subtracted: model.steps.get(at + 1) == Step.subtract }
  })

  for at, step in reverse model.steps {
    if step is :multiply { products[model.left_operand(at)] = products[at] }
    if step is :divide {
      products[model.left_operand(at)].is_subtracted = products[at].is_subtracted
    }
  }

  products
}

// Returns where a part's last factor ends, leaving out any sign before that factor.
fn last_factor(model: Formula, part: Int) -> Int {
  var at = part
  while model.steps[at] is :multiply | :negate { at -= 1 }
  at
}

// Returns the model's steps with the mistake made in them.
pub fn Mistake.steps(self, model: Formula) -> List<Step> {
  first = model.parts[@at].first_step
  part = model.steps[first..=@at]
  spoiled: List<Step> = match @slip {
    :term_sign => part + [Step.negate]
    :term_left_out => [:number(0)]
    :term_by_term => @power_of_each_term(model, includes_signs: false)
    :signed_by_term => @power_of_each_term(model, includes_signs: true)
    :first_term_only => @first_term_multiplied(model, sign: [])
    :with_minus_too => @first_term_multiplied(model, sign: [Step.negate])
    :upside_down => part + [Step.power(-1)]
  }

  model.steps[..first] + spoiled + model.steps[@at + 1..]
}

// Moves the factor's steps to just after the sum's first term. The sign goes on that term, and
// again on the whole sum, so a minus there flips only the other terms.
fn Mistake.first_term_multiplied(self, model: Formula, sign: [Step]) -> List<Step> {
  sum = @sum else panic("this slip is made in a sum")
  rest = sum.first_term + 1

  // A factor that comes first is already on the stack, and only has to be multiplied sooner.
  var factor = sum.end + 1
  while factor < @at and model.steps[factor].operand_count() > 0 { factor += 1 }

  model.steps[model.parts[@at].first_step..rest]
    + sign
    + model.steps[factor..=@at]
    + model.steps[rest..=sum.end]
    + sign
    + model.steps[sum.end + 1..factor]
}

fn Mistake.power_of_each_term(self, model: Formula, includes_signs: Bool) -> List<Step> {
  sum = @sum else panic("this slip is made in a sum")
  power = model.steps[@at]
  var done = sum.first_term
  var steps = model.steps[model.parts[@at].first_step..=done] + [power]
  for operator in sum.operators(model) {
    steps.extend(model.steps[done + 1..operator])
    if includes_signs and model.steps[operator] == :subtract {
      steps.extend([Step.negate, power, Step.add])
    } else {
      steps.extend([power, model.steps[operator]])
    }

    done = operator
  }

  steps
}

fn is_sum(model: Formula, at: Int) -> Bool { model.steps[at] is :add | :subtract }

// The steps of (a + b) + c are those of a + b + c, but the bracket's span runs on past the b.
fn is_one_term(model: Formula, at: Int) -> Bool {
  not is_sum(model, at) or model.parts[at].span.end > model.parts[at - 1].span.end
}

// Returns the ways to take a part as a sum, if it is one. A student may take the first term of
// (a + b) + c to be a, or to be the whole bracket.
fn readings(model: Formula, end: Int) -> List<Sum> {
  var sums = List<Sum>(), at = end
  while is_sum(model, at) {
    at = model.left_operand(at)
    if is_one_term(model, at) { sums.push(Sum { first_term: at, end }) }
  }

  sums.reversed()
}

// Returns the positions of the steps that join the terms, from left to right.
fn Sum.operators(self, model: Formula) -> List<Int> {
  var operators = List<Int>(), at: Int = @end
  while at != @first_term {
    operators.push(at)
    at = model.left_operand(at)
  }

  operators.reversed()
}
