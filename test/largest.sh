#!/bin/sh
# Runs the built program on the deepest formulas that it accepts, and on one that never gets tight.
set -eu

repeat() { yes "$1" | head -n "$2" | tr -d '\n'; }
run() { printf 'formula: %s\ntolerance: -1e4 to 1e4\nx = 1 to 2\n' "$1" | "$PROGRAM" > out; }

run "x$(repeat +x 4999)"
grep -qF 'Result:     5000 to 10000' out

run "$(repeat 'abs(' 199)x$(repeat ')' 199)"
grep -qF 'Result:     1 to 2' out

run 'x - x'
grep -qF 'stopped early' out

# The square root's trouble comes first, so then each of 190 nested divisors is looked at by itself.
if run "sqrt(-x) + $(repeat '1/(1+' 190)1/(x-x+1e-9)$(repeat ')' 190)" 2> error; then exit 1; fi
grep -qF 'the divisor (x-x+1e-9) might be zero' error

# These repeat 1,600 measurements. Each takes seconds, and its limit allows for a busy machine.
letters='a b c d e f g h i j k l m n o p q r s t u v w x y z A B C D E F G H I J K L M N'
for first in $letters; do for second in $letters; do echo "$first$second"; done; done > names
sum_of() { sed "s/.*/$1/" names | paste -sd +; }
run_on_names() {
  { printf 'formula: %s\ntolerance: -1e4 to 1e4\n' "$2"; sed 's/$/ = 1 to 2/' names; } |
    timeout "$1" "$PROGRAM" > out
}

if run_on_names 20 "1/($(sum_of '&-&')+1e-9)" 2> error; then exit 1; fi
grep -qF 'might be zero' error

run_on_names 45 "$(sum_of '&+&')"
grep -qF 'Result:     3200 to 6400' out

# Each point gets the full limits on work, so one that uses them up doesn't change the next.
run 'x - x'
for label in a b; do printf '\nPoint:      %s\n' $label; cat out; done > twice
printf 'formula: x - x\ntolerance: -1e4 to 1e4\npoint: a\nx = 1 to 2\npoint: b\nx = 1 to 2\n' |
  "$PROGRAM" > out
tail -n +3 out | diff twice -

{
  printf 'formula: shown - ref\ntolerance: 0 +/- 1%% of ref\naccuracy: shown +/- 50 ppm + 0.001\n'
  seq 1000 | sed 's/.*/point: & V\nref = &\nshown = &.001/'
} | timeout 45 "$PROGRAM" > out
grep -qF 'Points:     1000 pass, 0 fail' out

# The longest sum lands on its limit, unless its digits make that too much work.
sum_on_limit() {
  printf 'formula: x%s\ntolerance: 0 to 5000e-%s\nx = 1e-%s\n' "$(repeat +x 4999)" "$1" "$1" |
    timeout 45 "$PROGRAM" > out
}

sum_on_limit 3
grep -qF 'Result:     5 to 5' out

if sum_on_limit 1074; then exit 1; fi
grep -qF 'TOO CLOSE TO CALL' out
