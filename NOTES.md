# Notes

## Open questions
- SPEC.md gives no format for the answers. They're taken one to a line, with an optional name
  before a colon or a tab. Should any of these be read another way, or be unreadable?
  - The ratios `3:4` and `1:4` are both the answer 4, from students named 3 and 1.
  - A list's numbers and dashes are part of the answer, so `3. x + 1` matches the model `3x + 1`.
  - A spreadsheet's third column is multiplied in, so Ben, Lopez and `x + 1` give `Lopez x + 1`.
  - An answer with no name and a tab after it is a name with a blank answer.
- Should `y = 2x + 1` count as `2x + 1`? For now an equation is unreadable, since dropping the left
  side would put `x = 3` and `y = 3` in one group.
- Is `1/2x` half of x? It's taken to be, as on most calculators.
- Are `x` and `X` the same letter? They're kept apart, since a formula may use both `r` and `R`.
- Is `ln` the polynomial l times n? It's taken for a function and left unreadable, though `nl` and
  `l*n` are grouped. Likewise `pi` and `Pi` are always pi, so in a question on interest `P + Pi`
  differs from the model `P(1 + i)`. These are exceptions to rule 1. Reading `Pi` as P times i would
  instead part `Pi r^2` from `pi r^2`.
- Should other notation that looks like a polynomial be unreadable? For now it's read as one, so
  `f(x + h)` is grouped with `f(x) + f(h)`, `lg(x + y)` with `lg x + lg y`, `1e-3` with `e - 3`, and
  `+-3` with `-3`. Only a group's shortest answer is shown, so the teacher may never hear the other.
  Refusing them would also refuse polynomials such as `a(x + h)`, against rule 1.
- Should an unreadable answer's capitals be spoken? They aren't, since it may be a sentence. So
  `A = R - r` and `A = r - R` may sound alike, which is an exception to rule 7.
- Is "x to the power 2 cubed then squared" clear enough for `x^2³^2`? It means `x^64`, but could be
  heard as `x^16`. The alternative is to speak brackets that the student didn't type.

## Rules that must always hold
1. Polynomial answers that are algebraically equal land in the same group.
2. Every answer appears once, in a group or among the unreadable ones.
3. Nobody's answer is lost to bad luck: a chance division by zero means new test points for everyone.
4. Answers share a group only if they agree at every test point, and what can't be worked out
   exactly is called unreadable, never guessed at.
5. The largest group comes first.
6. A right answer is never called a mistake.
7. What I hear means what the student typed.

## Other rules
- A line ends at any of Unicode's line breaks, including the soft break of a word processor. So an
  answer can't run over two lines. A form feed beside LF or CR LF doesn't count as another line.
- Blank lines are skipped, but a name with nothing after it is a blank, unreadable answer.
- An answer with no name goes by its line number, and a name that's used twice gets its line too.
- A group is shown by its shortest answer. Groups of one size are in the order of their first lines.
- Unreadable answers that were typed exactly alike are listed together, the commonest first.
- In an unreadable answer, punctuation, superscripts and the shapes of brackets are spoken. Its words,
  capitals and rarer symbols are left to the screen reader.
- Letters side by side are multiplied, so `no idea` is a product and `f(x)` is f times x. But `pi` and
  `Pi` are pi, and these names make an answer unreadable, in either case: abs, cbrt, ceil, cos, cot,
  csc, exp, floor, ln, log, mod, root, sec, sin, sqrt and tan.
- A number straight after a value, as in `x2` or `1 1/2`, is unreadable, since its meaning is unclear.
- `-x^2` is the negative of a square, `x^2^3` is `x^8`, and anything to the power 0 is 1, even 0.
- In speech, "then" ends the superscript that was just spoken, so `x²^3` is "x squared then cubed".
- A raised exponent that's more than one number or letter, as in `xⁿ⁻¹`, is spoken in brackets.
- An exponent after a caret may be arithmetic, if every step of it is a whole number that fits in 64
  bits. One in superscripts has to be a single whole number, so `x⁵⁻²` and `x² ³` are unreadable.
- Decimals are exact, so `0.333` isn't `1/3`.
- Fractions that agree wherever both have a value share a group, as `x/x` and `1` do.
- If several likely mistakes lead to one answer, only one is named, and a flipped sign comes first.
- Control characters, and bytes that aren't UTF-8, are shown as a replacement character.
