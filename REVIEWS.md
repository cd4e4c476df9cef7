# Reviews

## 2027-01-09, of commit 5400228

Two small bugs. Neither loses an answer or marks a wrong one as right, and nothing crashed.

### What was tried
- 179,000 generated answers to nearly 600 models, with and without `--solve` and `--phones`, against
  exact fractions worked out separately. Every group, match, flip of the whole answer and "Partly
  right" agreed. So did the given cases.
- 1.4 million lines of junk, with and without names, and in each encoding; random bytes; and 4,000 junk
  models. Each named answer appeared once, and the encodings gave the same report.
- Two million short strings of symbols, listening for two groups that sound alike. None did.
- Lists, columns, ratios, exponents at 64 bits, odd options, models such as `-h`, a file that's cut
  short, doubled or linked, a full disk, and the report piped back in.
- A million answers of several kinds took 1 to 3 s. README.md's 3.5 s for a model with 5,000 terms holds
  for `x + x + ...`, but 5,000 terms like `17x^17` took 42 s. 200 of them took 0.04 s.

### Bugs
1. **A list with a tab both before and after its numbers is all unreadable.**
   - Input: `printf '\t1.\tx + 1\n\t2.\t1 + x\n' | tmp/main --model 'x + 1'`
   - Right answer: one group that matches, from `1.` and `2.`. NOTES.md says that a list may be indented
     by tabs, and that a tab after its point ends the name. Either tab works without the other.
   - What it did: "0 groups, 2 unreadable", each because "it has more than one column". README.md's "the
     first column is always the name" can be read to allow that. If it's wanted, NOTES.md is wrong.
2. **A factor that reaches only the first term isn't always named.**
   - Input: `echo 'ah + b' | tmp/main --model '(a + b)h'`
   - Right answer: "Likely mistake: multiplied only the first term in ...". README.md lists that mistake
     with no limit, and this answer gets it for the model `h(a + b)`.
   - What it did: "Differs from the model." So did `2x + 3` for `(x + 3)*2`, and `5 - 2x + 3` for
     `5 - 2(x + 3)`, though `-2x + 3` is named for `-2(x + 3)`.

### For the owner to decide
These follow README.md or NOTES.md, but could cost a student a mark or give a false one. Each was seen.
The worst come first.

1. **`+-` inside a formula.** With `--solve x --model 'x = 2 +- 1'`, `x = 1` matches, and the right
   `x = 3 or x = 1` is "Partly right". The model is spoken as "2 plus minus 1", which sounds as it was
   meant. Likewise `x = (-5 +- 1)/2` is "Partly right" for `-2, -3`, and `x = +−3`, with a typeset minus,
   is a flipped sign for `3`. Should these be unreadable, as `2,5` is?
2. **A colon for division, with no name.** With `--solve x --model 4`, `x = 12 : 4` and `x = 3:4` both
   match, as the answer 4 from students called "x = 12" and "x = 3".
3. **Other list marks.** `(2) x + 1` matches `2x + 1`, and `- x + 1` matches `1 - x`.
4. **A line break inside an answer.** `Cy: 2x`, a soft break and `+ 1` matches `2x`, and the `+ 1` is
   listed with no name.
5. **Only a phone's first character is forgiven.** With `--phones --model '(x+2)(x+3)'`, `(X+2)(x+3)`
   differs, which is the open question in NOTES.md. `X^2+5X+6` and `5X+X^2+6` both differ too, and are in
   two groups, though they'd share one without `--phones`. `X = -2 or X = -3` is unreadable.
6. **Lists without commas, and commas without lists.** With `--solve x --model '-2, -3'`, `-2 -3` differs,
   and the row `Di,-2, -3` of a CSV file has "1 extra" solution, which is the name. `x = 2, 5` is two
   solutions. A cell that's saved in quotes, as `"-2, -3"`, is unreadable.
7. **Letters are multiplied.** `P + Pi` differs from `P(1 + i)`, `1e-3` from `0.001`, and `1/2a` from
   `1/(2a)`. `x = 2 only` differs from `2`, and `all real numbers` is spelled out letter by letter.
8. **A tab after a nameless answer.** `1. x + 1` and then a tab is a blank answer from "1. x + 1".
