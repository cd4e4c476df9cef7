#!/bin/sh
# Runs the built program on inputs far larger than any class would give it.
set -eu

expect_line() {
  grep -qxF -- "$1" out || { echo "expected '$1', but got: $(head -c 300 out)"; exit 1; }
}

repeat() {
  awk -v text="$1" -v count="$2" 'BEGIN { for (i = 0; i < count; i++) printf "%s", text }'
}

# 100,000 different polynomials, each written in two ways.
awk 'BEGIN {
  for (i = 1; i <= 100000; i++) printf "(x + %d)^2\nx^2 + %dx + %d*%d\n", i, 2 * i, i, i
}' > in
"$PROGRAM" in --model '(x + 7)^2' > out
expect_line '200,000 answers: 100,000 groups.'
expect_line 'Matched by 2 answers.'
test "$(grep -c '^Group [0-9]*: 2 answers' out)" = 100000

# Brackets, signs, terms and digits, a million of each.
{
  repeat '(' 1000000; printf x; repeat ')' 1000000; echo
  repeat '-' 1000000; echo x
  repeat 'x+' 1000000; echo '0 - 999999x'
  printf 1; repeat 0 1000000; echo 'x/10^1000000'
} > in
"$PROGRAM" in > out
expect_line '4 answers: 1 group.'

# A model with a thousand terms, and an answer that leaves one out.
echo '999x' | "$PROGRAM" --model "$(repeat 'x+' 999)x" > out
expect_line 'Likely mistake: left out x.'
