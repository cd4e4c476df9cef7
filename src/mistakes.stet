// Lists the slips that a student is likely to make in the model answer, and builds the formula
// that each one leads to. A part of the model goes by the number of its last step.
import ./expansions { Expansion }
import ./formula { Formula, Step }
import ./sums { Sum }

pub type Mistake =
  | term_sign(term: Size)
  | term_left_out(term: Size)
  | term_by_term(PowerOfSum)        // (a - b)^2 becomes a^2 - b^2.
  | signed_by_term(PowerOfSum)      // (a - b)^2 becomes a^2 + b^2.
  | first_term_only(Expansion)      // 5 - 2(x + 3) becomes 5 - 2x - 3.
  | minus_on_first_term(Expansion)  // 5 - 2(x + 3) becomes 5 - 2x + 3.
  | upside_down(fraction: Size)

pub data PowerOfSum { part: Size, sum: Sum }

// Two mistakes may lead to the same answer, so the slips that explain it best come first.
pub fn likely(model: Formula) -> List<Mistake> {
  (terms, powers, products) = (sums.terms(model), powers_of_sums(model), expansions.find(model))
  var mistakes = List<Mistake>()
  for term in terms { mistakes.push(:term_sign(term)) }
  for term in terms { mistakes.push(:term_left_out(term)) }
  for power in powers { mistakes.push(:term_by_term(power)) }
  for power in powers { mistakes.push(:signed_by_term(power)) }
  for product in products { mistakes.push(:first_term_only(product)) }
  for product in products {
    if product.is_subtracted { mistakes.push(:minus_on_first_term(product)) }
  }

  for part, step in model.steps {
    if step is :divide { mistakes.push(:upside_down(part)) }
  }

  mistakes
}

fn powers_of_sums(model: Formula) -> List<PowerOfSum> {
  var powers = List<PowerOfSum>()
  for part, step in model.steps {
    if step is not :power(_) { continue }
    base = model.right_operand(part)
    for sum in sums.splits_of(model, base) { powers.push(PowerOfSum { part, sum }) }
  }

  powers
}

// Returns the part of the model that the mistake is made in.
pub fn Mistake.part(self) -> Size {
  match self {
    :term_sign(part) | :term_left_out(part) | :upside_down(part) => part
    :term_by_term(power) | :signed_by_term(power) => power.part
    :first_term_only(expansion) | :minus_on_first_term(expansion) => expansion.product
  }
}

// In the report, the text of that part comes after these words.
pub fn Mistake.description(self) -> Str {
  match self {
    :term_sign(_) => "flipped the sign of"
    :term_left_out(_) => "left out"
    :term_by_term(_) | :signed_by_term(_) => "took the power of each term in"
    :first_term_only(_) | :minus_on_first_term(_) => "multiplied only the first term in"
    :upside_down(_) => "inverted the fraction"
  }
}

// Returns the model's steps with the mistake made in them.
pub fn Mistake.steps(self, model: Formula) -> List<Step> {
  part = @part()
  spoiled: List<Step> = match self {
    :term_sign(_) => model.steps_of(part) + [Step.negate]
    :term_left_out(_) => [:number(0)]
    :term_by_term(power) => power.of_each_term(model, includes_signs: false)
    :signed_by_term(power) => power.of_each_term(model, includes_signs: true)
    :first_term_only(expansion) => expansion.first_term_only(model, sign: [])
    :minus_on_first_term(expansion) => expansion.first_term_only(model, sign: [Step.negate])
    :upside_down(_) => model.steps_of(part) + [Step.power(-1)]
  }

  model.steps[..model.parts[part].first_step] + spoiled + model.steps[part + 1..]
}

// Returns the sum's steps, with the power after each term. If that includes the term's sign,
// a - b is taken as a + (-b).
fn PowerOfSum.of_each_term(self, model: Formula, includes_signs: Bool) -> List<Step> {
  power = model.steps[@part]
  var steps = model.steps_of(@sum.first_term) + [power]
  for operator in @sum.operators(model) {
    steps.extend(model.steps_of(model.right_operand(operator)))
    if includes_signs and model.steps[operator] == :subtract {
      steps.extend([Step.negate, power, Step.add])
    } else {
      steps.extend([power, model.steps[operator]])
    }
  }

  steps
}
