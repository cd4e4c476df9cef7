# Reviews

## 2027-01-09, of commit 5400228

Two small bugs. Neither loses an answer or marks a wrong one as right, and nothing crashed.

### What was tried
- 179,000 generated answers to nearly 600 models, with and without `--solve` and `--phones`, against
  exact fractions worked out separately. Every group, match, flip of the whole answer and "Partly
  right" agreed. So did the given cases.
- 1.4 million lines of junk, with and without names, and in each encoding; random bytes; and 4,000 junk
  models. Each named answer appeared once, and the encodings gave the same report.
- Two million short strings of symbols, listening for two groups that sound alike. None did.
- Lists, columns, ratios, exponents at 64 bits, odd options, models such as `-h`, a file that's cut
  short, doubled or linked, a full disk, and the report piped back in.
- A million answers of several kinds took 1 to 3 s. README.md's 3.5 s for a model with 5,000 terms holds
  for `x + x + ...`, but 5,000 terms like `17x^17` took 42 s. 200 of them took 0.04 s.

### Bugs
1. **A list with a tab both before and after its numbers is all unreadable.**
   - Input: `printf '\t1.\tx + 1\n\t2.\t1 + x\n' | tmp/main --model 'x + 1'`
   - Right answer: one group that matches, from `1.` and `2.`. NOTES.md says that a list may be indented
     by tabs, and that a tab after its point ends the name. Either tab works without the other.
   - What it did: "0 groups, 2 unreadable", each because "it has more than one column". README.md's "the
     first column is always the name" can be read to allow that. If it's wanted, NOTES.md is wrong.
2. **A factor that reaches only the first term isn't always named.**
   - Input: `echo 'ah + b' | tmp/main --model '(a + b)h'`
   - Right answer: "Likely mistake: multiplied only the first term in ...". README.md lists that mistake
     with no limit, and this answer gets it for the model `h(a + b)`.
   - What it did: "Differs from the model." So did `2x + 3` for `(x + 3)*2`, and `5 - 2x + 3` for
     `5 - 2(x + 3)`, though `-2x + 3` is named for `-2(x + 3)`.

### For the owner to decide
These follow README.md or NOTES.md, but could cost a student a mark or give a false one. Each was seen.
The worst come first.

1. **`+-` inside a formula.** With `--solve x --model 'x = 2 +- 1'`, `x = 1` matches, and the right
   `x = 3 or x = 1` is "Partly right". The model is spoken as "2 plus minus 1", which sounds as it was
   meant. Likewise `x = (-5 +- 1)/2` is "Partly right" for `-2, -3`, and `x = +−3`, with a typeset minus,
   is a flipped sign for `3`. Should these be unreadable, as `2,5` is?
2. **A colon for division, with no name.** With `--solve x --model 4`, `x = 12 : 4` and `x = 3:4` both
   match, as the answer 4 from students called "x = 12" and "x = 3".
3. **Other list marks.** `(2) x + 1` matches `2x + 1`, and `- x + 1` matches `1 - x`.
4. **A line break inside an answer.** `Cy: 2x`, a soft break and `+ 1` matches `2x`, and the `+ 1` is
   listed with no name.
5. **Only a phone's first character is forgiven.** With `--phones --model '(x+2)(x+3)'`, `(X+2)(x+3)`
   differs, which is the open question in NOTES.md. `X^2+5X+6` and `5X+X^2+6` both differ too, and are in
   two groups, though they'd share one without `--phones`. `X = -2 or X = -3` is unreadable.
6. **Lists without commas, and commas without lists.** With `--solve x --model '-2, -3'`, `-2 -3` differs,
   and the row `Di,-2, -3` of a CSV file has "1 extra" solution, which is the name. `x = 2, 5` is two
   solutions. A cell that's saved in quotes, as `"-2, -3"`, is unreadable.
7. **Letters are multiplied.** `P + Pi` differs from `P(1 + i)`, `1e-3` from `0.001`, and `1/2a` from
   `1/(2a)`. `x = 2 only` differs from `2`, and `all real numbers` is spelled out letter by letter.
8. **A tab after a nameless answer.** `1. x + 1` and then a tab is a blank answer from "1. x + 1".

## 2027-01-09, of commit 1f874f5

A second look, at what the review above didn't try. The code is unchanged, so its findings still stand.
One more small bug, which costs a hint and not a mark. Nothing crashed, and no answer was lost.

### What was tried
- Every kind of likely mistake, made separately in each sum, product, power and fraction of 3,000
  generated models: 62,800 answers, checked with exact fractions. Every mistake that was named was a true
  account of its answer. The only ones left unnamed were those of the bug below.
- Chance divisions by zero, built from the default seed's own points and primes, in an answer and in the
  model, and in two or three draws running: 768 runs. Everyone kept their group and their mark.
- Single answers of up to 2 MB, such as 300,000 nested brackets, signs, powers or solutions, each took
  under 0.2 s. So did 300,000 evenly spaced numbers, which might have crowded the table. 100,000 answers
  of `1/0` took 2 s.
- Sentences, blank list items, headings, recurring decimals, raised roots, and pasted invisible or
  look-alike characters. Terminal controls in names. Odd file names, a folder, closed input or output,
  and a slow pipe that cuts a character in two.

### Bugs
1. **A mistake in a bracket that begins a sum isn't named.**
   - Input: `printf 'Ana: 1 - x\nBen: -4x\n' | tmp/main --model '(3x + 1) - (x - 1)'`
   - Right answer: "Likely mistake: left out" the bracket `(3x + 1)` for Ana, and "flipped the sign of"
     it for Ben. README.md lists a missing term and a flipped sign with no limit, and both answers get
     those words for the model `-(x - 1) + (3x + 1)`.
   - What it did: "Differs from the model" for both. It's the same for `(a + b)^2 + c^2` against
     `((a + b) + c)^2`, and for `2(a + b) + c` against `2((a + b) + c)`.

### For the owner to decide
These follow README.md or NOTES.md, and aren't in the list above. Each was seen. The worst come first.
Only a group's shortest answer is spoken, so in 1 to 5 the teacher may never hear what was typed.

1. **Words after a zero vanish,** since they're letters multiplied by 0. With `--solve x --model 0`,
   `0 solutions` and `x = 0 is impossible` both match, and beside a plain `0` they're heard only as "0".
   For the model `no solution`, the right `0 solutions` differs. Without `--solve`, `0 or -3` matches
   `-3`. Should an answer with words in it be unreadable?
2. **A list item that's left blank is read as its number.** In `1. 4`, `2. 5`, `3. 5`, `4. ` with the
   model `4`, the student who gave no answer matches, as "line 4". Should it be a blank answer, as
   `Di:` is?
3. **Copying out the question matches.** With the model `(x+2)(x+3)`, the unfactored `x^2+5x+6` matches,
   and being shorter, it's the one that's spoken for the whole group. `(x^2-1)/(x-1)` matches `x+1`.
   README.md warns of this, but the report can't show who did it.
4. **Other notations are read as arithmetic.** The recurring decimal `0.1(6)` matches `0.6` and not
   `1/6`, and `0.(3)` is grouped with `0`. The raised decimal point makes `2·5` 10. `x^1/2` matches `x/2`,
   `sqr(x+y)` is grouped with `sqr(x)+sqr(y)`, and `lg(x+y)` with `lg x + lg y`.
5. **The default seed can be cheated.** It's always 1, so a student with a copy of the program can add
   one 75-digit number to an answer without changing its group. This matches `x+1`, though not with
   `--seed 2`: `x+1+452312848510446555407335335752440107835037898407407417261684932318883209317`.
   It gains them little, since they'd need the right answer to begin with.
6. **`i` is only a letter,** so the right `(1+i)^2` differs from `2i`. No page mentions complex
   numbers, though a quadratic may have them as solutions.
7. **A cube root sounds like a power.** `2 ³√5` and `2^3 √5` are both unreadable, and both are spoken as
   "2 to the power 3 root 5", so the teacher may misjudge the first.
8. **Should more slips be named?** `x^2` for `x^-2` and `x/2 + 4` for `(x + 4)/2` only differ, though the
   second is named for `1/2(x + 4)`. And for `(x+2)(x-2)`, two groups each "flipped the sign of 2".
