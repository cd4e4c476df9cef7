# Equivalent Answer Grouper

This command sorts a class's algebra answers into groups that are probably equivalent. A teacher who
uses speech or magnification can then review each distinct answer once, in place of hearing every one.

## Marking a class

Put one answer on each line of a file, after the student's name and a colon. The sample in class.txt has
six answers, such as `Cy: 2(x - 3)`. To build the program and mark them, run these in the project's
folder:

    stet build -o tmp/grouper
    tmp/grouper class.txt --model "2x - 6"

The model is the right answer. The second command prints this report, with the largest group first:

    6 answers: 2 groups, 1 unreadable.
    Model: 2 x minus 6
    Matched by 3 answers.

    Group 1: 3 answers.
    Matches the model.
    2 x minus 6
    From Ana, Cy, Di.

    Group 2: 2 answers.
    Likely mistake: flipped the sign of 6.
    2 x plus 6
    From Ben, Eve.

    Unreadable: 1 answer.
    Reason: its brackets do not match.
    2 open bracket x minus 3
    From Fay.

With no file, the program reads standard input. It has five options.

- `--model FORMULA` marks the group that matches the model, and those that match a likely mistake in it.
- `--solve LETTER` reads each answer, and the model, as a list of solutions. See "Solving for x".
- `--phones` forgives a capital that the question has only as a small letter. See "Answers from
  phones".
- `--as-typed` shows formulas in symbols, which take less room under a magnifier.
- `--seed N` chooses other test points.

It exits with 0 after a report, with 2 for a bad option, model or file, and with 3 if the report
couldn't be written.

A likely mistake, or slip, is a flipped sign, a missing term, a power taken term by term, a factor that
reaches only the first term, or an inverted fraction. The factor may be before its bracket or straight
after it. If the product is subtracted, the minus may reach only the first term or all of them. A
bracket counts as one term, wherever it stands in a sum.

## Writing answers

Save the file as UTF-8, or as UTF-16 with a byte order mark, which a spreadsheet calls "Unicode text".
Put one answer on each line, with an optional name before a colon or a tab.

A line can't always say what it means, so these rules have limits:

- **Lists.** If a line has no other name, and begins with digits, then `.` or `)`, then a space and
  more text, the digits are its name. So `3. x + 1` is `x + 1` from 3, even if the student meant 3.0
  times x. Other list marks are part of the answer: `3.x` is 3 times x, `Ben: 2. x` is 2 times x, and
  a list's dash is a minus sign. If the number has a tab straight after it, it's a first column, and
  any spaces or tabs before it are ignored. A list item that's left blank, as `4.`, is the number 4.
- **Columns.** If what follows the name has a tab with text on both sides, the answer is unreadable,
  because "it has more than one column". That's so even if the tab was only meant as a space. Tabs
  before or after an answer are ignored. The first column is always the name, even if it looks like a
  formula, and only a tab marks a further one.
- **Ratios.** A colon with a digit directly on each side doesn't end a name, unless a letter of any
  alphabet comes earlier in the line. So `3:4` is unreadable, as is `17:4` from student 17, and
  `10:32` before a tab is a name. Any other ratio needs a name before it: `3 : 4`, `x:4` and `2x + 1:4`
  are each read as a name and the answer 4, just as `17: 4` and `S1:4` are.

An answer can have numbers of any length, decimals, single letters, pi, brackets of any shape,
`+ - * /`, and whole powers written as `x^2`, `x**2` or `x²`. The signs `− × · ÷ π` work too.
Common functions such as `sqrt`, powers such as `2^n` or `x⁵⁻²`, and without `--solve` any equation,
are listed as unreadable, for you to judge. Other letters are multiplied, so `f(x)` is f times x. `pi`
and `Pi` always mean pi, so write `P*i` for a product. Without `--phones`, `X` and `x` are different
letters.

Some other notations are read as ordinary arithmetic. `i` is only a letter, so `(1+i)^2` differs from
`2i`. `0.1(6)` and `2·5` are products, and not decimals. `x^1/2` is half of x, and not its square root.

Groups go by value and not by form, so `2(x - 3)` and `2x - 6` are one group even if you asked for
factors.

In an unreadable answer, "capital" is spoken before each letter from A to Z that isn't part of a
longer word, so `2R` is "2 capital R". But `AB`, `Sir` and `I'm` are left to the screen reader, so
`sqrt(Rr)` and `sqrt(rr)` may sound alike.

## Solving for x

quadratic.txt has five answers to `x² + 5x + 6 = 0`:

    Ana: x = -2 or x = -3
    Ben: x = (-5 ± 1)/2
    Cy: -3, -2
    Di: x = 2 and x = 3
    Eve: -2 = x

To mark them, run:

    tmp/grouper quadratic.txt --solve x --model "x = -2 or x = -3"

That prints:

    5 answers: 3 groups.
    Model: x equals minus 2 or x equals minus 3
    Matched by 3 answers.

    Group 1: 3 answers.
    Matches the model.
    minus 3 comma minus 2
    From Ana, Ben, Cy.

    Group 2: 1 answer.
    Likely mistake: flipped the sign of the whole answer.
    x equals 2 and x equals 3
    From Di.

    Group 3: 1 answer.
    Partly right: 1 of 2 solutions.
    minus 2 equals x
    From Eve.

Separate solutions by a comma, a semicolon, `or` or `and`, or a comma and then one of those words. A
solution is written as `3`, `x = 3`, `= 3` or `3 = x`. It may have other letters, so `--solve y` marks
`y = 2x + 1`. `±` or `+/-` makes two solutions. The whole answers `none`, `no solution`,
`no solutions`, `no real solution` and `no real solutions` are the empty list. The words may be in any
case.

Order and repeats don't count. Besides a flip of every sign, likely mistakes are only looked for if the
model is one formula with no plus-or-minus, and the group has one solution.

These rules have limits too:

- **Commas.** A comma with a digit directly on each side is unclear, so `2,5` and `1,000` are
  unreadable. Any other comma separates, so `2, 5` and `-3,-2` are each two solutions, even if the
  student meant a decimal.
- **`+-`** means plus or minus only at the start of a formula, as in `x = +-3`. Elsewhere it adds a
  negative, so `1+-4` is just -3, and so is `(-5 +- 1)/2`. Write `+/-` or `±` there.
- **Plain solutions.** An answer is unreadable if it has any other equals sign, as in `2x = 6`, if a
  formula has x or a second plus-or-minus, or if a separator is inside brackets, as in `{2, 3}`.
- **Words.** An answer with five or more letters from a to z side by side, in either case, is
  unreadable, because "it has words in it", unless it's one of the wordings of the empty list. That's so
  even if a product was meant, so write `a*b*c*d*e`. `pi` counts as two letters. Shorter runs, as in
  `2pirh` or `x = none`, are still products, so `0 is not it` is 0. A model with words is refused.

## Answers from phones

A phone makes an answer's first letter a capital, and `X` isn't `x`. With `--phones`, a capital is read
as the small letter wherever it stands in an answer, if the question has that small letter and not the
capital. So this:

    printf 'Ana: X^2 + 5x + 6\nBen: X^2 - 5x + 6\n' | tmp/grouper --phones --model "x^2 + 5x + 6"

prints:

    2 answers: 2 groups.
    Model: x squared plus 5 x plus 6
    Matched by 1 answer.

    Group 1: 1 answer.
    Matches the model.
    capital X squared plus 5 x plus 6
    From Ana.

    Group 2: 1 answer.
    Likely mistake: flipped the sign of 5 x.
    capital X squared minus 5 x plus 6
    From Ben.

The question's letters are those in the model's formulas and the one given to `--solve`, so `--phones`
needs one of those options. `pi` doesn't count as p or i. For the model `R - r`, an `R` stays a capital,
and for the model `x + 1`, so does a `Y`. Answers are still shown and spoken as they were typed.

If X is forgiven, that covers `2X`, `(X + 2)(x + 3)` and `X = 2 or X = 3`. Forgiving never makes pi: if
p and i are both forgiven, `PI` and `pI` are p times i. `Pi` is still pi.

## How it works

Each answer is evaluated at four seeded points, each modulo its own prime near 2^62. The four values
are its key in a flat hash table. If an answer divides by zero at one of them, but has a value
elsewhere, everyone gets new points. Different answers could share a key by chance, but for school
algebra the odds are far below one in a trillion. Someone who knows the seed could arrange it.
With `--solve`, an answer's key is the set of its solutions' keys. With `--phones`, a forgiven capital
has the same value as its small letter at each point.

On a four-core test machine, a million short answers took about 0.6 seconds and 140 MB. The time for a
long model grows with the square of its length, and depends on its terms. A model with 5,000 terms of `x`
took 2 seconds, and 5,000 terms of `17x^17` take about six times as long.

## What's proved

The compiler has proved the rules below for every run that finishes. They hold with or without
`--phones`.

### Where the proofs start and stop

The proofs start once each line has been split into a name and an answer, and they stop before the
report is worded. The one exception is the rule on encodings.

They are about an answer as the program reads it, which may not be what the student meant. For example,
`Pi` is pi, so `P + Pi` doesn't equal `P(1 + i)`. Two answers count as equal if algebra makes them equal,
either as they were typed or once their forgiven capitals are read as small letters.

For a well-formed polynomial, the proofs start from the typed text. For any other formula, they start
from what the parser makes of it. With `--solve`, they start from the solutions that a list has been
split into, and two lists are equal if they have equal solutions, whatever their order or repeats.

A well-formed polynomial may use every spelling in "Writing answers", with two limits. An exponent is a
plain whole number of up to 18 digits with no sign, in brackets or not, on a number, a letter or a
bracket. A divisor is a number or a fraction that isn't zero, with a numerator of up to 18 digits. So
`(x + 1)²/2` is covered, and `x^-1`, `x^(1 + 1)`, `x^2^3` and `x/pi` aren't. Nor are letters that spell a
function, such as `ln`. The definition is apart from the parser, in src/spelling.stet and
src/polynomial.stet.

### No answer is lost

- A file is decoded to exactly the text that was saved, whether that was as UTF-8 or as UTF-16 with a
  byte order mark.
- Every answer appears once, in a group or among the unreadable ones. The largest group comes first.
- A well-formed polynomial with no tab inside it is always put in a group, and any well-formed polynomial
  is accepted as the model. With `--solve`, the same goes for a list of them.
- A chance division by zero at the test points never makes an answer unreadable. An answer is unreadable
  only if it has a tab inside it, if it can't be split or parsed, or if a separate check finds that it
  always divides by zero.

### Equal answers stay together

- Readable answers that are equal are in the same group.
- A readable answer that equals the model is marked as matching, and so is never called a mistake.

### Different answers are kept apart

- Everyone in a group has the same exact value, modulo the prime, at each test point. For a well-formed
  polynomial, that's the value that a textbook gives it.
- All the groups use the same points, and a group matches the model only if it has the model's values
  there. So a wrong answer can match only if it agrees with the model at all four.
- Two lists share a group, or match, only if each solution of either agrees with one of the other at
  every test point.

### Columns and words aren't taken for algebra

- An answer with a tab inside it is unreadable, because it has more than one column.
- With `--solve`, an answer with five letters side by side is never taken for a value. It's unreadable,
  or else it's the empty list.

### A phone's capital doesn't change a right answer

- Without `--phones`, no capital is forgiven. With it, a capital is forgiven just when the question has
  its letter only as a small one. It then has that letter's value at every test point.
- Without `--solve`, a right polynomial still matches if any of its letters are typed as forgiven
  capitals. The p and i of `pi` or `Pi` don't count as letters.
- With `--solve`, a right, readable list still matches if its first letter is typed as a forgiven
  capital, as in `X = 2`. Such a list is still split and parsed. That it also passes the check for a
  divisor that's always zero is only tested.

## What's only tested

### Reading the answers

- Tests check that the options take effect, and that the input is split into the right lines, names and
  answers. That includes list numbers, ratios and the tabs around an answer.
- They check that the whole report is the same for UTF-8 and UTF-16, and that damaged bytes spoil only
  their own answer or name.
- They check that a list is split into the right solutions, with each plus-or-minus, and that lists such
  as `2,3` and `2x = 6` are refused. They also check which wordings are the empty list.
- Formulas that aren't well-formed polynomials, such as those with other divisors or negative powers, are
  generated and compared with exact fractions. Arithmetic in an exponent has examples.
- To check that the parser refuses what it should, it's given every function name, every character and
  short runs of superscripts.
- With `--phones`, tests check that the letters found in the model are the ones that were typed. They
  also check that a list with capitals after its first letter is split as if they were small.

### Grouping them

- The odds that different answers share a group aren't proved. Tests check what those odds rest on,
  which is four points with their own primes, and a separate value of up to 18 digits for each letter
  and pi.
- The check for a divisor that's always zero is only tested. It tries four more points, seeded by the
  formula itself, so like the grouping it has a tiny chance of being wrong.
- Tests check that the moduli are prime, that new points are soon found, and that nothing crashes.

### Marking and reporting them

- Tests check which mistakes are looked for, and how they're described.
- The report is compared with a plain version on generated classes. For lists, that covers a flip of
  every sign and the numbers in "Partly right".
- Tests check that a spoken formula, written down again, is the one that was typed, and that a list or a
  forgiven capital is spoken as it was typed. They check that an unreadable answer's punctuation,
  exponents, tabs and lone capitals can be heard. The program hasn't been tried with a real screen
  reader.

## What's checked at run time

The program stops, and prints no report, if an index is out of range, a count overflows, an operator
lacks its operands, or a divisor that isn't zero has no inverse. No test has made that happen.

## Running the proofs and the tests

`stet prove` checks the proofs, and `stet test --scripts` runs the tests. Short claims stand in the code
that they are about, and the longer proofs are in src/proofs. Each subject has its own file of tests in
src, such as mistakes.tests, solving.tests and phones.tests. NOTES.md has the finer rules.
