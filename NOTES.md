# Notes

## Open questions
- Is a product that begins with a minus "subtracted"? Today that sign is part of its factor, so for
  `-2(x + 3)`, `-2x + 3` is named as a slip and `-2x - 3` only differs.
- Should factors on both sides of a bracket count as one? Today they're separate slips, so for
  `2(a + b)h`, `(2a + b)h` and `2(ah + b)` are named, and `2ah + b` only differs.

## Rules that must always hold
1. Polynomial answers that are algebraically equal land in the same group. With `--solve`, it's
   readable answers whose solutions are the same polynomials, whatever their order, repeats or spelling.
   Readable answers that are equal as typed share a group, with or without `--phones`.
2. Every answer appears once, in a group or among the unreadable ones.
3. Nobody's answer is lost to bad luck: a chance division by zero means new test points for everyone.
4. Answers share a group only if they agree at every test point, and what can't be worked out
   exactly is called unreadable, never guessed at.
5. The largest group comes first.
6. A right answer is never called a mistake.
7. What I hear means what the student typed.
8. Text from two columns is never joined into one readable answer, even if it would be a polynomial.
9. The same text gives the same report, whether it's saved as UTF-8 or as UTF-16 with a byte order mark.
10. With `--solve`, answers share a group, or match the model, only if each solution of either agrees
    with one of the other at every test point. A missing or extra solution is never overlooked.
11. Without `--solve`, lists of solutions play no part: they change no report, and cost no time.
12. With `--phones`, a right answer still matches the model after a phone has made capitals of any of
    its letters that the question has only as small ones. The p and i of `pi` aren't letters.
13. Without `--phones`, no capital is forgiven, and the option costs no time.
14. With `--solve`, an answer with five letters from a to z side by side is never taken for a value.

## Other rules
- A line ends at any of Unicode's line breaks, including the soft break of a word processor. So an
  answer can't run over two lines. A form feed beside LF or CR LF doesn't count as another line.
- Blank lines are skipped, but a name with nothing after it is a blank, unreadable answer. So is
  a name with only a tab after it, even if the name looks like a formula.
- The digits that make a list's number or a ratio are 0 to 9, as in a formula.
- A list may be indented, by spaces or tabs. Any space will do after its `.` or `)`, but a tab there
  ends a name as usual, so the name is then `3.` with its point, and an item with no answer is blank.
- A tab in the model is only a space. In an unreadable answer it's spoken as "tab", or shown as a
  space with `--as-typed`.
- An answer with no name goes by its line number, and a name that's used twice gets its line too.
- A group is shown by its shortest answer. Groups of one size are in the order of their first lines.
- Unreadable answers that were typed exactly alike are listed together, the commonest first.
- In an unreadable answer, punctuation, superscripts and the shapes of brackets are spoken, and so is
  a capital that's in no longer word. Its words and rarer symbols are left to the screen reader.
- A letter of any alphabet, an accent, or an apostrophe between two letters from a to z, makes a
  longer word. But π, a superscript or a subscript doesn't, so `πR` is "pi capital R".
- Letters side by side are multiplied, so `no idea` is a product and `f(x)` is f times x. But `pi` and
  `Pi` are pi, and these names make an answer unreadable, in either case: abs, cbrt, ceil, cos, cot,
  csc, exp, floor, ln, log, mod, root, sec, sin, sqrt and tan.
- So `ln` is a function though `nl` is a product, and `P + Pi` differs from `P(1 + i)`. Rule 1 is
  about answers as they're read this way.
- `f(x + h)`, `lg x`, `1e-3` and `+-3` are polynomials, so `1e-3` is grouped with `e - 3`.
- `1/2x` is half of x, and `x` isn't `X`.
- Without `--solve`, an equation is unreadable, so `y = 2x + 1` doesn't count as `2x + 1`.
- A number straight after a value, as in `x2` or `1 1/2`, is unreadable, since its meaning is unclear.
- `-x^2` is the negative of a square, `x^2^3` is `x^8`, and anything to the power 0 is 1, even 0.
- In speech, "then" ends the superscript that was just spoken, so `x²^3` is "x squared then cubed".
  No brackets are added, so `x^2³^2`, which is `x^64`, is "x to the power 2 cubed then squared".
- A raised exponent that's more than one number or letter, as in `xⁿ⁻¹`, is spoken in brackets.
- An exponent after a caret may be arithmetic, if every step of it is a whole number that fits in 64
  bits. One in superscripts has to be a single whole number, so `x⁵⁻²` and `x² ³` are unreadable.
- Decimals are exact, so `0.333` isn't `1/3`.
- Fractions that agree wherever both have a value share a group, as `x/x` and `1` do.
- A bracket that begins a sum is one term. The slips that the sum has without that bracket are named
  too, so both `2(a + b) + c` and `2a + b + c` are named for `2((a + b) + c)`.
- A factor that reaches only the first term is all that's multiplied before the bracket, or else the
  next factor after it, or all of those after it. So `(ah + b)k` and `ahk + b` are named for `(a + b)hk`.
- A minus directly before the bracket, as in `-(a + b)h`, counts as subtracting the product.
- If several likely mistakes lead to one answer, only one is named, and a flipped sign comes first.
- Control characters, bytes that aren't UTF-8, and in UTF-16 half of a surrogate pair or an odd last
  byte, are each shown as a replacement character. An odd byte after the last line's ending is a line
  of its own, and so an unreadable answer.

With `--solve x`:
- The letter is one of a to z or A to Z. `pi` has neither p nor i in it, so `p = 2pi` is a solution.
- `or` or `and` is a whole word unless a letter from a to z, in either case, is directly beside it. So
  `2or-3` is two solutions, and `2 orb` is one product.
- A separator is inside brackets if more have been opened than closed before it, so `(2, 3` is "not a
  plain solution". So is the set `{2, 3}`.
- The digits that make a comma unclear are 0 to 9, so `y²,3` and `2,.5` are each two solutions.
- `+/-` and `+-` have a keyboard's hyphen and no space inside. So `+ -3`, `+−3` and `(+-3)` are just -3.
- Any spaces will do between the words of an empty list, and `no real solution` is one. Other wordings,
  such as `x = none`, are products of letters, unless they have five letters side by side.
- `π` isn't counted among those five, so `abcπde` is a product.

With `--phones`:
- A divisor is worked out with its capitals forgiven, so `1/(X - x)` "always divides by zero".
- A letter is the question's if it's typed in a formula of the model, even if it cancels out. The words
  `or` and `and` between solutions, and those of an empty list, have no letters.
- Only A to Z are forgiven, so `Π` isn't read as `π`, and is still an unknown symbol.
- A forgiven capital is never also tried as a capital. So with `--solve x`, `X + 1` is "not a plain
  solution", as `x + 1` is.
