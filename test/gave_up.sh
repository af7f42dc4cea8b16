#!/bin/sh
# Runs the built program on formulas that use up its work, which it has to own up to.
set -eu

squares='a*a + b*b + c*c + d*d + e*e + f*f + g*g + h*h + i*i + j*j'
ran_out=', but the work ran out before that was settled: try using each name once, as in a^2 for a*a'

expect_no_verdict() {
  code=0
  {
    printf 'formula: %s\ntolerance: %s\n' "$1" "$2"
    for name in a b c d e f g h i j; do echo "$name = 0.001 +/- 0.003"; done
  } | "$PROGRAM" > out 2> error || code=$?
  echo "bounds: no verdict: $3" | diff - error
  [ "$code" = 4 ] && [ ! -s out ]
}

expect_no_verdict "sqrt(($squares) / 10)" '0 to 0.005' \
  "sqrt(($squares) / 10) might be the root of a negative number$ran_out"
expect_no_verdict "1 / ($squares + 1e-9)" '0 to 2e9' \
  "the divisor ($squares + 1e-9) might be zero$ran_out"
