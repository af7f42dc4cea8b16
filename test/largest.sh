#!/bin/sh
# Runs the built program on the deepest formulas that it accepts, and on one that never gets tight.
set -eu

repeat() { yes "$1" | head -n "$2" | tr -d '\n'; }
run() { printf 'formula: %s\ntolerance: -1e4 to 1e4\nx = 1 to 2\n' "$1" | "$PROGRAM" > out; }

run "x$(repeat +x 4999)"
grep -qF 'Result:     5000 to 10000' out

run "$(repeat 'abs(' 199)x$(repeat ')' 199)"
grep -qF 'Result:     1 to 2' out

run 'x - x'
grep -qF 'stopped early' out

# The square root's trouble comes first, so then each of 190 nested divisors is looked at by itself.
if run "sqrt(-x) + $(repeat '1/(1+' 190)1/(x-x+1e-9)$(repeat ')' 190)" 2> error; then exit 1; fi
grep -qF 'the divisor (x-x+1e-9) might be zero' error
