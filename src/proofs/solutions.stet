// Shows that a forgiven capital at the start of a list changes nothing in its formulas, but for
// that same letter.
part of solutions

pub proof fn an_alike_list_is_split(a: Str, b: Str, reading: Reading) {
  require reading.forgiven.are_alike(a, b)
  claim if formulas(a, reading) returns _ and formulas(b, reading) fails _ { false }

  small = a.lower_ascii()
  if formulas(a, reading) returns _ and formulas(b, reading) fails _ {
    prove every place in places(small) {
      if read_solution(a, small, place, reading) returns _
          and read_solution(b, small, place, reading) fails _ {
        false
      }
    } by {
      an_alike_place_is_read(a, b, small, place, reading)
    }
  }
}

pub proof fn alike_lists_have_alike_formulas(a: Str, b: Str, reading: Reading) {
  require reading.forgiven.are_alike(a, b)
  claim if formulas(a, reading) returns these and formulas(b, reading) returns those {
    these.size == those.size
      and every i in 0..these.size { reading.forgiven.are_alike(these[i], those[i]) }
  }

  if formulas(a, reading) returns _
      and formulas(b, reading) returns _
      and split(a, reading) returns these
      and split(b, reading) returns those {
    prove a.lower_ascii() == b.lower_ascii()
    alike_lists_split_alike(a, these, b, those, a.lower_ascii(), reading)
    alike_solutions_have_alike_formulas(these, those, reading)
  }
}

spec fn are_read_from(solutions: [Solution], text: Str, small: Str, reading: Reading) -> Bool {
  is_empty_list(small) returns _
    and if is_empty_list(small) {
      solutions.is_empty()
    } else {
      places(small) returns _
        and places(small).size == solutions.size
        and every i, place in places(small) {
          read_solution(text, small, place, reading) returns _
            and read_solution(text, small, place, reading) == solutions[i]
        }
    }
}

spec fn is_refused_whole(small: Str) -> Bool {
  tokens.trim(small).is_empty() or (not is_empty_list(small) and has_words(small))
}

spec fn is_refused(text: Str, small: Str, reading: Reading) -> Bool {
  is_refused_whole(small)
    or (not is_empty_list(small)
      and any place in places(small) { not never_fails(text, small, place, reading) })
}

// Only the condition of an `if` with no `else` tells a failure from a panic.
spec fn never_fails(text: Str, small: Str, place: Place, reading: Reading) -> Bool {
  if read_solution(text, small, place, reading) fails _ { false }
}

spec fn lacks_unknown(formula: [u8], reading: Reading) -> Bool {
  tokens.words_of(formula) is some(words) and every word in words {
    if word is :symbol(:letter(typed)) { not reading.is_unknown(typed) }
  }
}

proof fn an_alike_place_is_read(a: Str, b: Str, small: Str, place: Place, reading: Reading) {
  require reading.forgiven.are_alike(a, b)
  claim if read_solution(a, small, place, reading) returns _
      and read_solution(b, small, place, reading) fails _ {
    false
  }

  prove every one: Str {
    every other: Str {
      if reading.forgiven.are_alike(one, other) and lacks_unknown(one, reading) {
        lacks_unknown(other, reading)
      }
    }
  } by {
    an_alike_formula_lacks_the_unknown(one, other, reading)
  }
}

proof fn an_alike_formula_lacks_the_unknown(a: Str, b: Str, reading: Reading) {
  require reading.forgiven.are_alike(a, b), lacks_unknown(a, reading)
  claim lacks_unknown(b, reading)

  if a != b { tokens.a_capital_changes_one_word(a, b, reading.forgiven) }
}

spec fn formulas_of(solutions: [Solution]) -> [[u8]] {
  last = solutions.last() else return []
  before = formulas_of(solutions[..solutions.size - 1]) + [last.signed('+')]
  if last.plus_or_minus is none { before } else { before + [last.signed('-')] }
}

spec fn Solution.signed(self, sign: u8) -> [u8] {
  span = @plus_or_minus else return @formula.bytes
  if span.start > @formula.size or span.end > @formula.size { return [] }
  @formula.bytes[..span.start] + [sign] + @formula.bytes[span.end..]
}

spec fn are_alike(a: Solution, b: Solution, reading: Reading) -> Bool {
  a.plus_or_minus == b.plus_or_minus
    and reading.forgiven.are_alike(a.formula, b.formula)
    and if a.plus_or_minus is some(sign) { sign.start < sign.end <= a.formula.size }
}

proof fn alike_lists_split_alike(
  a: Str,
  these: [Solution],
  b: Str,
  those: [Solution],
  small: Str,
  reading: Reading,
) {
  require reading.forgiven.are_alike(a, b)
  require are_read_from(these, a, small, reading), are_read_from(those, b, small, reading)
  claim these.size == those.size
    and every i in 0..these.size { are_alike(these[i], those[i], reading) }

  if is_empty_list(small) { return }
  prove every i, place in places(small) { are_alike(these[i], those[i], reading) } by {
    alike_places_are_read_alike(a, b, small, place, reading)
  }
}

proof fn alike_places_are_read_alike(a: Str, b: Str, small: Str, place: Place, reading: Reading) {
  require reading.forgiven.are_alike(a, b)
  claim if read_solution(a, small, place, reading) returns one
      and read_solution(b, small, place, reading) returns other {
    are_alike(one, other, reading)
  }

  if read_solution(a, small, place, reading) returns one
      and read_solution(b, small, place, reading) returns other {
    formula_is_in_one_place(a, b, sides_of(small, place.span), reading)
    prove one.plus_or_minus == other.plus_or_minus
  }
}

proof fn formula_is_in_one_place(a: Str, b: Str, sides: Sides, reading: Reading) {
  require reading.forgiven.are_alike(a, b)
  claim if find_formula(a, sides, reading) returns some((_, one))
      and find_formula(b, sides, reading) returns some((_, other)) {
    one == other
  }
}

proof fn alike_solutions_have_alike_formulas(
  these: [Solution],
  those: [Solution],
  reading: Reading,
) {
  (a, b) = (formulas_of(these), formulas_of(those))

  require these.size == those.size,
    every i in 0..these.size { are_alike(these[i], those[i], reading) }

  claim a.size == b.size and every i in 0..a.size { reading.forgiven.are_alike(a[i], b[i]) }

  decreases these.size

  if these.size > 0 {
    last = these.size - 1
    alike_solutions_have_alike_formulas(these[..last], those[..last], reading)

    // The last solution adds a formula for each of its signs.
    signed_alike(these[last], those[last], '+', reading)
    signed_alike(these[last], those[last], '-', reading)
  }
}

proof fn signed_alike(a: Solution, b: Solution, sign: u8, reading: Reading) {
  require are_alike(a, b, reading)
  claim reading.forgiven.are_alike(a.signed(sign), b.signed(sign))
}
