// Works out an exponent, such as the 2 + 1 in `x^(2 + 1)`. Exponents aren't reduced by the modulus
// as other numbers are, so this uses ordinary whole numbers.
import ./formula { Step }
import ./problem { Problem }

pub fn whole_value(steps: [Step]) -> Int {
  claim if steps is [:number(number)] { succeeds and result == number }

  var stack = List<Int>()
  for step in steps {
    value: Int? = match step {
      :number(number) => number
      :letter(_) => fail Problem.bad_exponent
      :append_digit(digit) => Int.of(i128(pop(edit stack)) * 10 + digit)
      :decimal_places(places) => exact_quotient(pop(edit stack), power_of_ten(places))
      :negate => Int.of(-i128(pop(edit stack)))
      :power(exponent) if exponent < 0 => fail Problem.bad_exponent
      :power(exponent) => pop(edit stack).checked_pow(exponent)
      :add => pop(edit stack).checked_add(pop(edit stack))
      :multiply => pop(edit stack).checked_mul(pop(edit stack))
      :subtract => {
        right = pop(edit stack)
        pop(edit stack).checked_sub(right)
      }
      :divide => {
        right = pop(edit stack)
        exact_quotient(pop(edit stack), right)
      }
    }

    stack.push(value else fail Problem.huge_exponent)
  }

  pop(edit stack)
}

fn pop(edit stack: List<Int>) -> Int { stack.pop() else panic("an operator has its operands") }

fn power_of_ten(places: Size) -> Int { Int(10).checked_pow(places) else fail Problem.bad_exponent }

// Returns none if the quotient overflows.
fn exact_quotient(dividend: Int, divisor: Int) -> Int? {
  if divisor == 0 { fail Problem.divides_by_zero }
  if i128(dividend) % divisor != 0 { fail Problem.bad_exponent }
  dividend.checked_div(divisor)
}
