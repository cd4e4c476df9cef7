# Notes

## Open questions
There are none.

## Rules that must always hold
1. Equal answers share a group. That covers polynomials that are algebraically equal, and readable
   answers that are equal as typed, with or without `--phones`. With `--solve`, it covers readable answers
   whose solutions are the same polynomials, whatever their order, repeats or spelling.
2. Answers share a group, or match the model, only if they agree at every test point. With `--solve`,
   each solution of either has to agree with one of the other, so none that's missing or extra is
   overlooked.
3. Every answer appears once, in a group or among the unreadable ones.
4. Nobody's answer is lost to bad luck: a chance division by zero means new test points for everyone.
5. What can't be worked out exactly is called unreadable, and is never guessed at. So text from two
   columns is never joined into one readable answer, even if it would be a polynomial. And with
   `--solve`, an answer with five letters from a to z side by side is never taken for a value.
6. A right answer is never called a mistake. With `--phones`, it still matches the model after a phone
   has made capitals of any of its letters that the question has only as small ones. The p and i of `pi`
   aren't letters.
7. The largest group comes first.
8. What I hear means what the student typed.
9. The same text gives the same report, whether it's saved as UTF-8 or as UTF-16 with a byte order mark.

## Other rules
### Lines and names
- A line ends at any of Unicode's line breaks, including the soft break of a word processor. So an
  answer can't run over two lines. A form feed beside LF or CR LF doesn't count as another line.
- Blank lines are skipped, but a name with nothing after it is a blank, unreadable answer. So is
  a name with only a tab after it, even if the name looks like a formula or is a list's number.
- A list may be indented, by spaces or tabs, and any space will do after its `.` or `)`. With a tab
  there, the name keeps its mark, as in `3.`.
- The digits of a list's number, a ratio or an unclear comma are 0 to 9, as in a formula. So `y²,3` and
  `2,.5` are each two solutions.
- Control characters, bytes that aren't UTF-8, and in UTF-16 half of a surrogate pair or an odd last
  byte, are each shown as a replacement character. An odd byte after the last line's ending is a line
  of its own, and so an unreadable answer.

### Formulas
- These names make an answer unreadable, in either case: abs, cbrt, ceil, cos, cot, csc, exp, floor, ln,
  log, mod, root, sec, sin, sqrt and tan. So `ln` is a function, though `nl`, `lg x` and `no idea` are
  products, and `1e-3` is grouped with `e - 3`.
- A number straight after a value, as in `x2` or `1 1/2`, is unreadable, since its meaning is unclear.
- `1/2x` is half of x, `-x^2` is the negative of a square, and `x^2^3` is `x^8`. Anything to the power 0
  is 1, even 0.
- An exponent after a caret may be arithmetic, if every step of it is a whole number that fits in 64
  bits. One in superscripts has to be a single whole number, so `x² ³` is unreadable.
- Decimals are exact, so `0.333` isn't `1/3`.
- Fractions that agree wherever both have a value share a group, as `x/x` and `1` do.
- Without `--solve`, `+-3` is just -3.
- A tab in the model is only a space.

### Likely mistakes
- If several likely mistakes lead to one answer, only one is named, and a flipped sign comes first.
- A bracket that begins a sum hides none of the slips that the sum has without it. So both
  `2(a + b) + c` and `2a + b + c` are named for `2((a + b) + c)`.
- A factor that reaches only the first term is all that's multiplied before the bracket, or else the
  next factor after it, or all of those after it. So `(ah + b)k` and `ahk + b` are named for `(a + b)hk`.
  Factors on the two sides are separate slips, so `2ah + b` only differs from `2(a + b)h`.
- A minus directly before the bracket, as in `-(a + b)h`, counts as subtracting the product. The minus
  in `-2(x + 3)` is part of the factor, so `-2x + 3` is named, and `-2x - 3` only differs.

### The report
- An answer with no name goes by its line number, and a name that's used twice gets its line too.
- A group is shown by its shortest answer. Groups of one size are in the order of their first lines.
- Unreadable answers that were typed exactly alike are listed together, the commonest first.
- In speech, "then" ends the superscript that was just spoken, so `x²^3` is "x squared then cubed".
  No brackets are added, so `x^2³^2`, which is `x^64`, is "x to the power 2 cubed then squared".
- In an unreadable answer, punctuation, superscripts and the shapes of brackets are spoken, and rarer
  symbols are left to the screen reader. A raised exponent that's more than one number or letter, as in
  `xⁿ⁻¹`, is spoken in brackets. A tab is spoken as "tab", or shown as a space with `--as-typed`.
- A capital is part of a longer word if it's beside a letter of any alphabet, an accent, or an
  apostrophe between two letters from a to z. π, a superscript or a subscript makes no word, so `πR` is
  "pi capital R".

### With `--solve`
- The letter is one of a to z or A to Z. `pi` has neither p nor i in it, so `p = 2pi` is a solution.
- `or` or `and` is a whole word unless a letter from a to z, in either case, is directly beside it. So
  `2or-3` is two solutions, and `2 orb` is one product.
- A separator is inside brackets if more have been opened than closed before it, so `(2, 3` is "not a
  plain solution".
- `+/-` and `+-` have a keyboard's hyphen and no space inside. So `+ -3` and `+−3` are just -3.
- Any spaces will do between the words of an empty list.
- `π` isn't one of the five letters that make a word, so `abcπde` is a product.

### With `--phones`
- A letter is the question's if it's typed in a formula of the model, even if it cancels out. The words
  `or` and `and` between solutions, and those of an empty list, have no letters.
- Only A to Z are forgiven, so `Π` isn't read as `π`, and is an unknown symbol.
- A forgiven capital is never also tried as a capital. So `1/(X - x)` "always divides by zero", and with
  `--solve x`, `X + 1` is "not a plain solution", as `x + 1` is.
