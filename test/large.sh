#!/bin/sh
# Runs the built program on inputs far larger than any class would give it.
set -eu

expect_line() {
  grep -qxF -- "$1" out || { echo "expected '$1', but got: $(head -c 300 out)"; exit 1; }
}

repeat() {
  awk -v text="$1" -v count="$2" 'BEGIN { for (i = 0; i < count; i++) printf "%s", text }'
}

# 100,000 different polynomials, each written in two ways.
awk 'BEGIN {
  for (i = 1; i <= 100000; i++) printf "(x + %d)^2\nx^2 + %dx + %d*%d\n", i, 2 * i, i, i
}' > in
"$PROGRAM" in --model '(x + 7)^2' > out
expect_line '200,000 answers: 100,000 groups.'
expect_line 'Matched by 2 answers.'
test "$(grep -c '^Group [0-9]*: 2 answers' out)" = 100000

# Brackets, signs, terms and digits, a million of each.
{
  repeat '(' 1000000; printf x; repeat ')' 1000000; echo
  repeat '-' 1000000; echo x
  repeat 'x+' 1000000; echo '0 - 999999x'
  printf 1; repeat 0 1000000; echo 'x/10^1000000'
} > in
"$PROGRAM" in > out
expect_line '4 answers: 1 group.'

# A model with a thousand terms, and an answer that leaves one out.
echo '999x' | "$PROGRAM" --model "$(repeat 'x+' 999)x" > out
expect_line 'Likely mistake: left out x.'

# A ratio with a million parts, and a row with a million columns.
{
  repeat '1:' 1000000; echo 1
  repeat 'A\t' 1000000; echo
} > in
"$PROGRAM" in > out
expect_line '2 answers: 0 groups, 2 unreadable.'
expect_line 'Reason: it has more than one column.'
expect_line 'From line 1.'

# A numbered list of 200,000 lines, in UTF-16. Each ~ stands for a zero byte.
{
  printf '\377\376'
  awk 'BEGIN { for (i = 1; i <= 200000; i++) printf "%d. x + 1\r\n", i }' |
    od -An -v -tu1 | awk '{ for (i = 1; i <= NF; i++) printf "%c~", $i }' | tr '~' '\000'
} > in
"$PROGRAM" --model 'x + 1' < in > out
expect_line 'Matched by 200,000 answers.'

# 100,000 different pairs of solutions, each written in two ways.
awk 'BEGIN {
  for (i = 1; i <= 100000; i++) printf "x = %d +/- 1\nx = %d or x = %d\n", i, i - 1, i + 1
}' > in
"$PROGRAM" in --solve x --model '6, 8' > out
expect_line '200,000 answers: 100,000 groups.'
expect_line 'Matched by 2 answers.'
test "$(grep -c '^Partly right: 1 of 2 solutions, and 1 extra' out)" = 2

# An answer with a million solutions, and a model with 10,000.
{ seq -s '; ' 1000000; repeat '=' 1000000; echo; repeat '+/-' 1000000; echo; } > in
"$PROGRAM" in --solve x --model "$(seq -s '; ' 0 9999)" > out
expect_line '3 answers: 1 group, 2 unreadable.'
expect_line 'Partly right: 9,999 of 10,000 solutions, and 990,001 extra.'

# 100,000 different answers from phones, each beside one that's typed plainly, and a very long one.
{
  awk 'BEGIN { for (i = 1; i <= 100000; i++) printf "X=a+%d\nx = %d + a\n", i, i }'
  printf A; repeat '+a' 999999; echo ' - 999999a + 7 = x'
} > in
"$PROGRAM" in --phones --solve x --model 'x = a + 7' > out
expect_line '200,001 answers: 100,000 groups.'
expect_line 'Matched by 3 answers.'
test "$(grep -c '^capital X equals a plus ' out)" = 100000

# An answer with a million capitals, a million short runs of letters, and one very long word.
{
  printf 'X = '; repeat 'A+' 1000000; echo '7 - 999999A'
  printf 'a + 7 + 0'; repeat ' abcd' 1000000; echo
  printf '0 '; repeat a 1000000; echo
} > in
"$PROGRAM" in --phones --solve x --model 'x = a + 7' > out
expect_line '3 answers: 1 group, 1 unreadable.'
expect_line 'Matched by 2 answers.'
expect_line 'Reason: it has words in it.'

# A list of 200,000 items with a tab on each side of their numbers, and one with a very deep indent.
{
  awk 'BEGIN { for (i = 1; i <= 200000; i++) printf "\t%d.\tx + 1\n", i }'
  repeat ' \t' 1000000; printf '0)\t1 + x\n'
} > in
"$PROGRAM" in --model 'x + 1' > out
expect_line 'Matched by 200,001 answers.'

# A model with 500 brackets that each begin a sum, in a product that's subtracted.
echo '5 - xh + 500x' |
  "$PROGRAM" --as-typed --model "5 - $(repeat '(' 500)x$(repeat '+x)' 500)h" > out
grep -q '^Likely mistake: multiplied only the first term in ((' out
