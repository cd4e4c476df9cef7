// Shows that real answers meet the definition, so that the rules about it aren't empty.
part of polynomial

const letter_r: Letter = 'r' - 'a'
const letter_x: Letter = 'x' - 'a'
const letter_y: Letter = 'y' - 'a'

// 2(x - 3)
spec fn factored() -> Polynomial {
  :joined(
    :number("2"),
    :side_by_side,
    :bracketed(:round, :joined(:letter(letter_x), :minus, :number("3"))),
  )
}

// 4x/2 - 6
spec fn expanded() -> Polynomial {
  :joined(
    :joined(:joined(:number("4"), :side_by_side, :letter(letter_x)), :divided_by, :number("2")),
    :minus,
    :number("6"),
  )
}

// -0.5πr² + y^3
spec fn with_powers() -> Polynomial {
  :joined(
    :joined(
      :joined(:signed(:minus, :number("0.5")), :side_by_side, :letter(tokens.pi)),
      :side_by_side,
      :superscript(:letter(letter_r), 2),
    ),
    :plus,
    :joined(:letter(letter_y), :to_the_power, :number("3")),
  )
}

pub proof fn examples_are_polynomials() {
  claim factored().is_typed_as("2(x - 3)")
  claim expanded().is_typed_as("4x/2 - 6")
  claim with_powers().is_typed_as("-0.5πr² + y^3")
  claim are_equal_as_typed(factored(), expanded())
}
