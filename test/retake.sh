#!/bin/sh
# Runs the built program on ten measurements, where the advice uses up its work and still has to be
# prompt and right. Each run takes a few seconds, and the limit allows for a busy machine.
set -eu

names='a b c d e f g h i j'
sum_of() { for name in $names; do echo "$1" | sed "s/X/$name/g"; done | paste -sd +; }

expect() {
  {
    printf 'formula: %s\ntolerance: -1e4 to 1e4\n' "$1"
    for name in $names; do echo "$name = 0 to 0.9"; done
  } | timeout 45 "$PROGRAM" > out
  grep -qx "Retake:     $2 (.* about $3%)" out || { cat out; exit 1; }
}

# Ten peaks, of which the last counts twice: 2 / 11.
expect "$(sum_of 'X * (1 - X)') + j * (1 - j)" j 18

# The same peaks, on a scale that's too fine for floats, so that it searches without them too.
# That search stops 1% short of each peak, and may give either percentage within a point of 18.2.
expect "(1 + 1e-20 * ($(sum_of 'X * (1 - X)') + j * (1 - j))) - 1" j '1[89]'

# A standard deviation, which is a ten-way tie: 1 - sqrt(8.9 / 10).
expect "sqrt(($(sum_of "(X - ($(sum_of X)) / 10)^2")) / 9)" a 6
