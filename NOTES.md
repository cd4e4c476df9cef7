# Notes

## Open questions
- SPEC.md gives no format for the answers. They're taken one to a line, with an optional name
  before a colon or a tab. So `x:2` is the answer 2 from a student named x, and not a division.
- Should `y = 2x + 1` count as `2x + 1`? For now an equation is unreadable, since dropping the left
  side would put `x = 3` and `y = 3` in one group.
- Is `1/2x` half of x? It's taken to be, as on most calculators.
- Are `x` and `X` the same letter? They're kept apart, since a formula may use both `r` and `R`.

## Rules that must always hold
1. Polynomial answers that are algebraically equal land in the same group.
2. Every answer appears once, in a group or among the unreadable ones.
3. Nobody's answer is lost to bad luck: a chance division by zero means new test points for everyone.
4. Answers share a group only if they agree at every test point, and what can't be worked out
   exactly is called unreadable, never guessed at.
5. The largest group comes first.
6. A right answer is never called a mistake.
7. What I hear means what the student typed.
