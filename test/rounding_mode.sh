#!/bin/sh
# Checks that the C code leaves the rounding mode as it found it, whichever mode that was. Only C
# can see the mode, so this compiles the file into a small program of its own.
set -eu
cp "$(dirname "$0")/../src/rounding.c" .

# This stands in for the header that the build generates.
cat > stet.h <<'END'
typedef enum { Operation_add, Operation_subtract, Operation_multiply, Operation_divide } Operation;
typedef struct { double down, up; } Pair;
END

cat > check.c <<'END'
#include <stdio.h>
#include "rounding.c"

static void expect_kept(int mode, Pair pair) {
  if (fegetround() != mode) { puts("the rounding mode wasn't restored"); exit(1); }
  if (!(pair.down < pair.up)) { puts("an inexact result wasn't rounded both ways"); exit(1); }
}

int main(void) {
  int modes[] = {FE_TONEAREST, FE_DOWNWARD, FE_UPWARD, FE_TOWARDZERO};
  for (int i = 0; i < 4; i++) {
    fesetround(modes[i]);
    for (Operation operation = Operation_add; operation <= Operation_divide; operation++) {
      expect_kept(modes[i], rounding_calculate(operation, 0.1, 0.7));
    }
    expect_kept(modes[i], rounding_square_root(2));
  }
}
END

"${CC:-cc}" -O2 -frounding-math check.c -o check -lm
./check
