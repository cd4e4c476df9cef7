// The slip of multiplying only the first term in a bracket: where it can be made, and what it leads
// to. A part goes by the number of its last step.
import ./formula { Formula, Step }
import ./sums { Sum }

// A sum in brackets, and a factor that ought to multiply each of its terms.
pub data Expansion {
  product: Size,  // This is the smallest part that has both of them.
  sum: Sum,
  multiplying: Size,    // The product's steps from this one on multiply the bracket by the factor.
  is_subtracted: Bool,  // If so, the minus may reach only the first term too.
}

pub fn find(model: Formula) -> List<Expansion> {
  (is_subtracted, last_product) = (subtracted_parts(model), last_products(model))
  var found = List<Expansion>()
  for product, step in model.steps {
    if step is not :multiply { continue }
    found.append(with_factor_before(model, product, is_subtracted[product]))
    found.append(with_factor_after(model, product, last_product[product], is_subtracted[product]))
  }

  found
}

// In 2h(a + b), the factor is all that comes before the bracket. Its value is worked out before the
// sum's, so the product's last step is all that it takes to multiply by it.
fn with_factor_before(model: Formula, product: Size, is_subtracted: Bool) -> List<Expansion> {
  sums.splits_of(model, model.right_operand(product))
    .map(sum => Expansion { product, sum, multiplying: product, is_subtracted })
}

// In (a + b)hk, the factor is h, where `product` ends, or else hk, where `last_product` does.
fn with_factor_after(
  model: Formula,
  product: Size,
  last_product: Size,
  is_subtracted: Bool,
) -> List<Expansion> {
  (bracket, is_negated) = last_factor(model, model.left_operand(product))
  multiplying = model.parts[model.right_operand(product)].first_step

  var found = List<Expansion>()
  for sum in sums.splits_of(model, bracket) {
    // A minus directly before the bracket, as in -(a + b)h, counts as subtracting the product.
    nearest = Expansion { product, sum, multiplying, is_subtracted: is_subtracted or is_negated }
    found.push(nearest)
    if last_product != product { found.push(Expansion { ..nearest, product: last_product }) }
  }

  found
}

// Returns a part's last factor without its signs, and whether a minus is directly before it. That's
// the bracket in each of (a + b), -(a + b) and 2(a + b).
fn last_factor(model: Formula, part: Size) -> (Size, Bool) {
  var factor = part, is_negated = false
  while model.steps[factor] is :multiply | :negate {
    is_negated = model.steps[factor] is :negate
    factor = model.right_operand(factor)
  }

  (factor, is_negated)
}

// Says of each part whether it's subtracted, or begins a term that is. The minus in 5 - 2xy/3 is
// before 2, 2x and 2xy alike. Going backward reaches each part before its operands.
fn subtracted_parts(model: Formula) -> List<Bool> {
  var is_subtracted = List.filled(model.steps.size, false)
  for part, step in reverse model.steps {
    match step {
      :subtract => is_subtracted[model.right_operand(part)] = true
      :multiply | :divide => is_subtracted[model.left_operand(part)] = is_subtracted[part]
      else => {}
    }
  }

  is_subtracted
}

// Returns for each part the longest product that it begins. In 2xy/3, that's 2xy for 2, 2x and 2xy
// alike.
fn last_products(model: Formula) -> List<Size> {
  var last_product = List.filled_by(model.steps.size, part => Size(part))
  for part, step in reverse model.steps {
    if step is :multiply { last_product[model.left_operand(part)] = last_product[part] }
  }

  last_product
}

// Returns the product's steps, with the multiplying moved up to just after the first term. The
// `sign` is applied to that term, and again to the whole sum, so a minus there flips only the other
// terms.
//
//     product     to first term | other terms | on the bracket | multiplying    becomes
//     2(a + b)    2 a           | b add       |                | multiply       2a + b
//     -(a + b)h   a             | b add       | negate         | h multiply     -(ah + b)
//     2(a + b)h   2 a           | b add       | multiply       | h multiply     2(ah + b)
pub fn Expansion.first_term_only(self, model: Formula, sign: [Step]) -> List<Step> {
  to_first_term = model.steps[model.parts[@product].first_step..=@sum.first_term]
  other_terms = model.steps[@sum.first_term + 1..=@sum.part]
  on_the_bracket = model.steps[@sum.part + 1..@multiplying]
  multiplying = model.steps[@multiplying..=@product]

  to_first_term + sign + multiplying + other_terms + sign + on_the_bracket
}
