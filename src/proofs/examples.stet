// Shows that real answers meet the definition, so that the rules about it aren't empty.
part of polynomial

// 2(x - 3)
spec fn factored() -> Polynomial {
  :joined(
    :number("2"),
    :side_by_side,
    :bracketed(:round, :joined(:letter(23), :minus, :number("3"))),
  )
}

// 4x/2 - 6
spec fn expanded() -> Polynomial {
  :joined(
    :joined(:joined(:number("4"), :side_by_side, :letter(23)), :divided_by, :number("2")),
    :minus,
    :number("6"),
  )
}

// -0.5πr² + y^3
spec fn with_powers() -> Polynomial {
  :joined(
    :joined(
      :joined(:signed(:minus, :number("0.5")), :side_by_side, :letter(52)),
      :side_by_side,
      :superscript(:letter(17), 2),
    ),
    :plus,
    :joined(:letter(24), :to_the_power, :number("3")),
  )
}

pub proof fn examples_are_polynomials() {
  claim factored().is_typed_as("2(x - 3)")
  claim expanded().is_typed_as("4x/2 - 6")
  claim with_powers().is_typed_as("-0.5πr² + y^3")
  claim are_equal(factored(), expanded())
}
