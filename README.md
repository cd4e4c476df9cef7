# Equivalent Answer Grouper

Groups algebra answers that are probably equivalent, so that a teacher who uses speech or
magnification reviews each distinct answer once.

    stet build -o tmp/grouper
    tmp/grouper class.txt --model "2x - 6"

With the sample in class.txt, that prints:

    6 answers: 2 groups, 1 unreadable.
    Model: 2 x minus 6
    Matched by 3 answers.

    Group 1: 3 answers.
    Matches the model.
    2 x minus 6
    From Ana, Cy, Di.

    Group 2: 2 answers.
    Likely mistake: flipped the sign of 6.
    2 x plus 6
    From Ben, Eve.

    Unreadable: 1 answer.
    Reason: its brackets do not match.
    2 open bracket x minus 3
    From Fay.

With no file, it reads standard input. The options are:

- `--model FORMULA` marks the group that matches it, and those that match a likely mistake in it: a
  flipped sign, a missing term, a power taken term by term, a factor that reaches only the first
  term, or an inverted fraction. The factor may be before its bracket or straight after it, and if the
  product is subtracted, the minus may reach only the first term or all of them. A bracket counts as one
  term, wherever it stands in a sum.
- `--solve LETTER` reads each answer, and the model, as a list of solutions. See "Solving for x".
- `--phones` forgives a capital that the question has only as a small letter. See "Answers from
  phones".
- `--as-typed` shows formulas in symbols, which take less room under a magnifier.
- `--seed N` chooses other test points.

It exits with 0 after a report, with 2 for a bad option, model or file, and with 3 if the report
couldn't be written.

## Writing answers

Save the file as UTF-8, or as UTF-16 with a byte order mark, which a spreadsheet calls "Unicode text".
Put one answer on each line, with an optional name before a colon or a tab.

A line can't always say what it means, so these rules have limits:

- **Lists.** If a line has no other name, and begins with digits, then `.` or `)`, then a space and
  more text, the digits are its name. So `3. x + 1` is `x + 1` from 3, even if the student meant 3.0
  times x. Other list marks are part of the answer: `3.x` is 3 times x, `Ben: 2. x` is 2 times x, and
  a list's dash is a minus sign. If the number has a tab straight after it, it's a first column, and
  any spaces or tabs before it are ignored.
- **Columns.** If what follows the name has a tab with text on both sides, the answer is unreadable,
  because "it has more than one column". That's so even if the tab was only meant as a space. Tabs
  before or after an answer are ignored. The first column is always the name, even if it looks like a
  formula, and only a tab marks a further one.
- **Ratios.** A colon with a digit directly on each side doesn't end a name, unless a letter of any
  alphabet comes earlier in the line. So `3:4` is unreadable, as is `17:4` from student 17, and
  `10:32` before a tab is a name. Any other ratio needs a name before it: `3 : 4`, `x:4` and `2x + 1:4`
  are each read as a name and the answer 4, just as `17: 4` and `S1:4` are.

An answer can have numbers of any length, decimals, single letters, pi, brackets of any shape,
`+ - * /`, and whole powers written as `x^2`, `x**2` or `x²`. The signs `− × · ÷ π` work too.
Common functions such as `sqrt`, powers such as `2^n` or `x⁵⁻²`, and without `--solve` any equation,
are listed as unreadable, for you to judge. Other letters are multiplied, so `f(x)` is f times x. `pi`
and `Pi` always mean pi, so write `P*i` for a product.

Groups go by value and not by form, so `2(x - 3)` and `2x - 6` are one group even if you asked for
factors.

In an unreadable answer, "capital" is spoken before each letter from A to Z that isn't part of a
longer word, so `2R` is "2 capital R". But `AB`, `Sir` and `I'm` are left to the screen reader, so
`sqrt(Rr)` and `sqrt(rr)` may sound alike.

## Solving for x

quadratic.txt has five answers to `x² + 5x + 6 = 0`:

    Ana: x = -2 or x = -3
    Ben: x = (-5 ± 1)/2
    Cy: -3, -2
    Di: x = 2 and x = 3
    Eve: -2 = x

To mark them, run:

    tmp/grouper quadratic.txt --solve x --model "x = -2 or x = -3"

That prints:

    5 answers: 3 groups.
    Model: x equals minus 2 or x equals minus 3
    Matched by 3 answers.

    Group 1: 3 answers.
    Matches the model.
    minus 3 comma minus 2
    From Ana, Ben, Cy.

    Group 2: 1 answer.
    Likely mistake: flipped the sign of the whole answer.
    x equals 2 and x equals 3
    From Di.

    Group 3: 1 answer.
    Partly right: 1 of 2 solutions.
    minus 2 equals x
    From Eve.

Separate solutions by a comma, a semicolon, `or` or `and`, or a comma and then one of those words. A
solution is written as `3`, `x = 3`, `= 3` or `3 = x`. It may have other letters, so `--solve y` marks
`y = 2x + 1`. `±` or `+/-` makes two solutions. The whole answers `none`, `no solution`,
`no solutions`, `no real solution` and `no real solutions` are the empty list. The words may be in any
case.

Order and repeats don't count. Besides a flip of every sign, likely mistakes are only looked for if the
model is one formula with no plus-or-minus, and the group has one solution.

These rules have limits too:

- **Commas.** A comma with a digit directly on each side is unclear, so `2,5` and `1,000` are
  unreadable. Any other comma separates, so `2, 5` and `-3,-2` are each two solutions, even if the
  student meant a decimal.
- **`+-`** means plus or minus only at the start of a formula, as in `x = +-3`. Elsewhere it adds a
  negative, so `1+-4` is just -3, and so is `(-5 +- 1)/2`. Write `+/-` or `±` there.
- **Plain solutions.** An answer is unreadable if it has any other equals sign, as in `2x = 6`, if a
  formula has x or a second plus-or-minus, or if a separator is inside brackets, as in `{2, 3}`.
- **Words.** An answer with five or more letters from a to z side by side, in either case, is
  unreadable, because "it has words in it", unless it's one of the wordings of the empty list. That's so
  even if a product was meant, so write `a*b*c*d*e`. `pi` counts as two letters. Shorter runs, as in
  `2pirh` or `x = none`, are still products, so `0 is not it` is 0. A model with words is refused.

## Answers from phones

A phone makes an answer's first letter a capital, and `X` isn't `x`. With `--phones`, a capital is read
as the small letter wherever it stands in an answer, if the question has that small letter and not the
capital. So this:

    printf 'Ana: X^2 + 5x + 6\nBen: X^2 - 5x + 6\n' | tmp/grouper --phones --model "x^2 + 5x + 6"

prints:

    2 answers: 2 groups.
    Model: x squared plus 5 x plus 6
    Matched by 1 answer.

    Group 1: 1 answer.
    Matches the model.
    capital X squared plus 5 x plus 6
    From Ana.

    Group 2: 1 answer.
    Likely mistake: flipped the sign of 5 x.
    capital X squared minus 5 x plus 6
    From Ben.

The question's letters are those in the model's formulas and the one given to `--solve`, so `--phones`
needs one of those options. `pi` doesn't count as p or i. For the model `R - r`, an `R` stays a capital,
and for the model `x + 1`, so does a `Y`. Answers are still shown and spoken as they were typed.

If X is forgiven, that covers `2X`, `(X + 2)(x + 3)` and `X = 2 or X = 3`. Forgiving never makes pi: if
p and i are both forgiven, `PI` and `pI` are p times i. `Pi` is still pi.

## How it works

Each answer is evaluated at four seeded points, each modulo its own prime near 2^62. The four values
are its key in a flat hash table. If an answer divides by zero at one of them, but has a value
elsewhere, everyone gets new points. Different answers could share a key by chance, but for school
algebra the odds are far below one in a trillion. Someone who knows the seed could arrange it.
With `--solve`, an answer's key is the set of its solutions' keys. With `--phones`, a forgiven capital
has the same value as its small letter at each point.

On a four-core test machine, 200 answers took 4 ms, and a million took 1.5 s and 150 MB. Time grows
with the square of the model's length, and a model with 5,000 terms took 3.5 s.

## What's proved

These hold for any run that finishes, within three limits:

- Apart from the rule on encodings, they start once the lines have been split into names and answers,
  and end before the report is worded. Both of those jobs are only tested.
- "Equal" and "right" are about an answer as it's read, by the rules above, which may not be what the
  student meant. `Pi` is pi, so `P + Pi` doesn't equal `P(1 + i)`.
- Equal answers are proved to stay together. Different answers are only proved to be kept apart if they
  differ at a test point, so a wrong answer has a tiny chance of matching.

In every run:

- The input is decoded to exactly the text that was saved, whether that was as UTF-8 or as UTF-16 with a
  byte order mark, in either byte order.
- Every answer appears once, in a group or among the unreadable ones.
- An answer with a tab inside it is unreadable, because it has more than one column. The rules below are
  about the other answers.
- The largest group comes first.

Without `--solve`, for well-formed polynomials, starting from the typed text:

- A polynomial is always put in a group, and is never called unreadable.
- Polynomials that are algebraically equal are in the same group.
- A polynomial's group has the value that a textbook gives it, modulo the prime, at each test point.
- A polynomial is accepted as the model, and one that equals it is marked as matching.

A well-formed polynomial may use every spelling in "Writing answers", with two limits. An exponent is a
plain whole number of up to 18 digits with no sign, in brackets or not, on a number, a letter or a
bracket. A divisor is a number or a fraction that isn't zero, with a numerator of up to 18 digits. So
`(x + 1)²/2` is covered, and `x^-1`, `x^(1 + 1)`, `x^2^3` and `x/pi` aren't. Nor are letters that spell a
function, such as `ln`. The definition is apart from the parser, in src/spelling.stet and
src/polynomial.stet.

Without `--solve`, for any other answer, it's only tested that the parser reads it rightly. From there:

- Readable answers that are algebraically equal are in the same group.
- A readable answer that equals the model is marked as matching, and so is never called a mistake.
- Everyone in a group has the same exact value, modulo the prime, at each test point. All the groups
  use the same points, and a group matches the model only if it has the model's values there.
- A chance division by zero at those points never makes an answer unreadable. Either the parser has to
  refuse it, or a separate check has to find that it always divides by zero.

With `--solve`, an answer with five letters side by side is never taken for a value. It's unreadable, or
else the empty list. Which wordings are the empty list is only tested.

With `--solve`, it's only tested that a list is split into the right solutions, or rightly refused, as
`2,3` and `2x = 6` are. For a list that has been split:

- Readable lists with equal solutions are in the same group, whatever their order or repeats. A readable
  list whose solutions equal the model's is marked as matching. Solutions are equal in the same sense as
  answers are above.
- Lists share a group, or match the model, only if each solution of either has the same value as one
  of the other's at every test point.
- An answer is unreadable only if one of its solutions would be unreadable by itself. If they're all
  well-formed polynomials, it's accepted, as an answer or as the model.

With `--phones` and without `--solve`, starting from the typed text:

- Well-formed polynomials that are equal as they were typed are in the same group.

With `--phones`, it's only tested that the model's letters are found rightly. From there:

- A capital is forgiven just when the question has its letter only as a small one, and it then has that
  letter's value at every test point.
- All the rules above still hold. Answers count as equal in them if they're equal as typed, or once
  their forgiven capitals are read as small letters.
- Without `--solve`, a right polynomial still matches if any of its letters are typed as forgiven
  capitals. The p and i of `pi` or `Pi` don't count as letters.

## What's only tested

- Splitting the input into lines, names and answers, and that the options take effect. That includes
  list numbers, ratios, and dropping the tabs around an answer but keeping those inside it.
- Splitting a list into its solutions, with each plus-or-minus, and refusing one that isn't plain.
- That a list's signs are all flipped, the numbers in "Partly right", and how a list is spoken. These
  are compared with a plain version on generated lists.
- With `--phones`, that the letters found in the model are the ones that were typed in its formulas,
  that a list is split as if its forgiven capitals were small, and that a forgiven answer is shown and
  spoken as it was typed.
- That the whole report is the same for UTF-8 and UTF-16, and that damaged bytes spoil only their own
  answer or name.
- Parsing what isn't such a polynomial, which is compared with exact fractions on generated formulas.
  That covers other divisors and negative powers. Arithmetic in an exponent has examples.
- That the parser refuses what it should, which is tried on every function name, every character and
  short runs of superscripts.
- That different answers are kept apart. The odds above aren't proved. Tests check what they rest on:
  four points with their own primes, and a separate value of up to 18 digits for each letter and pi.
- The check for a divisor that's always zero. It tries four more points, seeded by the formula
  itself, so like the grouping it has a tiny chance of being wrong.
- That the moduli are prime, that new points are soon found, and that nothing crashes.
- Which mistakes are filed, and how they're described.
- The report, which is compared with a plain version on generated classes.
- Speech: that a spoken formula, written down again, is the one that was typed, and that an
  unreadable answer's punctuation, exponents, tabs and lone capitals can be heard. It hasn't been
  tried with a real screen reader.

## What's checked at run time

The program stops, and prints no report, if an index is out of range, a count overflows, an operator
lacks its operands, or a divisor that isn't zero has no inverse. No test has made that happen.
