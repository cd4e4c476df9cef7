// A formula as a flat list of steps for a stack machine, so that nothing recurses however deeply
// the brackets nest. `2(x + 1)` is: 2, x, 1, add, multiply.
import ./tokens { Letter, Span }

// This is below every modulus, so a small number needs no reducing.
pub const small_number_limit = 1_000_000_000_000_000_000

pub type SmallNumber = Int where 0 <= it < small_number_limit
pub type Digit = Int where 0 <= it <= 9
pub type Exponent = Int where it > Int.min_value()

pub type Step =
  | number(SmallNumber)
  | letter(Letter)
  | append_digit(Digit)   // This continues a number that's too long for a SmallNumber.
  | decimal_places(Size)  // This divides by a power of ten.
  | negate
  | power(Exponent)
  | add
  | subtract
  | multiply
  | divide

pub fn Step.operand_count(self) -> Size {
  match self {
    :number(_) | :letter(_) => 0
    :append_digit(_) | :decimal_places(_) | :negate | :power(_) => 1
    :add | :subtract | :multiply | :divide => 2
  }
}

// The piece of a formula that ends with some step. Its span includes any brackets around it.
pub data Part { first_step: Size, span: Span }

// parts[i] is the part that ends with steps[i].
pub data Formula { steps: List<Step> = [], parts: List<Part> = [] }

pub fn Formula.steps_of(self, part: Size) -> [Step] { @steps[@parts[part].first_step..=part] }

// An operator's right operand, or its only one, ends just before it.
pub fn Formula.right_operand(self, operator: Int) -> Int { operator - 1 }

// Its left operand ends just before the right one begins.
pub fn Formula.left_operand(self, operator: Int) -> Int {
  @parts[@right_operand(operator)].first_step - 1
}
