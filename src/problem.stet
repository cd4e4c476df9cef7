// Why an answer is unreadable. The reasons are spoken, so they're short and have no symbols.
pub table Problem  | reason: Str {
  blank            | "it is blank"
  columns          | "it has more than one column"
  unknown_symbol   | "it has an unknown symbol"
  equation         | "it has an equals sign"
  function         | "it uses a function"
  missing_operand  | "a number or a letter is missing"
  missing_operator | "an operator is missing before a number"
  unmatched        | "its brackets do not match"
  bad_exponent     | "an exponent is not a plain whole number"
  huge_exponent    | "an exponent is too large"
  divides_by_zero  | "it always divides by zero"
  unclear_comma    | "a comma between digits is unclear"
  words            | "it has words in it"
  not_plain        | "it is not a plain solution"
}
