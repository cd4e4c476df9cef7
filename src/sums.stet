// Finds the sums in a formula, and their terms. A part goes by the number of its last step.
import ./formula { Formula }

// A sum, split into its first term and the others.
pub data Sum { part: Size, first_term: Size }

// Returns every term of every sum in the formula.
pub fn terms(formula: Formula) -> List<Size> {
  var found = List<Size>()
  for part in 0..formula.steps.size {
    if not is_sum(formula, part) { continue }

    // The second term goes first, so that (x - 3)^2 for (x + 3)^2 is blamed on the 3.
    found.push(formula.right_operand(part))

    // The a + b of a + b + c is no term, and its own terms have been found already.
    left = formula.left_operand(part)
    if is_one_term(formula, left) { found.push(left) }
  }

  found
}

// Returns the ways to split a part into terms, or none at all if it isn't a sum. A student may take
// the first term of (a + b) + c to be a, or to be the whole bracket. The shortest comes first.
pub fn splits_of(formula: Formula, part: Size) -> List<Sum> {
  var splits = List<Sum>(), first_term = part
  while is_sum(formula, first_term) {
    first_term = formula.left_operand(first_term)
    if is_one_term(formula, first_term) { splits.push(Sum { part, first_term }) }
  }

  splits.reversed()
}

// Returns the positions of the steps that add or subtract the other terms, from left to right.
pub fn Sum.operators(self, formula: Formula) -> List<Size> {
  var operators = List<Size>(), operator = @part
  while operator != @first_term {
    operators.push(operator)
    operator = formula.left_operand(operator)
  }

  operators.reversed()
}

fn is_sum(formula: Formula, part: Size) -> Bool { formula.steps[part] is :add | :subtract }

fn is_one_term(formula: Formula, part: Size) -> Bool {
  not is_sum(formula, part) or is_in_brackets(formula, part)
}

// Brackets leave no step, so (a + b) + c has the steps of a + b + c. They only show in a sum's
// span, which then runs on past its last term.
fn is_in_brackets(formula: Formula, sum: Size) -> Bool {
  formula.parts[sum].span.end > formula.parts[formula.right_operand(sum)].span.end
}
