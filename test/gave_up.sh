#!/bin/sh
# Runs the built program on formulas that use up its work, which it has to own up to.
set -eu

squares='a*a + b*b + c*c + d*d + e*e + f*f + g*g + h*h + i*i + j*j'
ran_out=', but the work ran out before that was settled: try using each name once, as in a^2 for a*a'

expect_no_verdict() {
  code=0
  {
    printf 'formula: %s\ntolerance: %s\n' "$1" "$2"
    for name in a b c d e f g h i j; do echo "$name = 0.001 +/- 0.003"; done
  } | "$PROGRAM" > out 2> error || code=$?
  echo "bounds: no verdict: $3" | diff - error
  [ "$code" = 4 ] && [ ! -s out ]
}

expect_no_verdict "sqrt(($squares) / 10)" '0 to 0.005' \
  "sqrt(($squares) / 10) might be the root of a negative number$ran_out"
expect_no_verdict "1 / ($squares + 1e-9)" '0 to 2e9' \
  "the divisor ($squares + 1e-9) might be zero$ran_out"

# Prints a calibration for the standard deviation of these readings, which are 0.01 apart.
deviation() {
  mean="($(echo "$@" | tr ' ' +))/$#"
  terms=$(for name in "$@"; do echo "($name - $mean)^2"; done | paste -sd +)
  printf 'formula: sqrt((%s)/%s)\ntolerance: 0 to 0.06\n' "$terms" $(($# - 1))
  hundredths=0
  for name in "$@"; do
    echo "$name = 10.0$hundredths +/- 0.02"
    hundredths=$((hundredths + 1))
  done
}

{ deviation a b c d e f g h i j; echo 'room = 23 +/- 1'; } | "$PROGRAM" > out
diff - out <<END
PASS
Result:     0.008628 to 0.059796
Tolerance:  0 to 0.06
Retake:     a (knowing it exactly would narrow the result by about 20%)
Caution:    that advice is a best guess, since its search wasn't complete
Splits:     168, and stopped early: the true range may be narrower
Not used:   room
END

# Bounds that stopped early don't call for the caution by themselves.
deviation a b c d e | "$PROGRAM" > out
diff - out <<END
PASS
Result:     0 to 0.03755
Tolerance:  0 to 0.06
Retake:     a (knowing it exactly would narrow the result by about 31%)
Splits:     862, and stopped early: the true range may be narrower
END

# The larger of two readings ends at 2. Its bound is within 0.1% of that, but a limit is in between.
for tolerance in '0 to 2.0001' '2.0001 to 3'; do
  code=0
  printf 'formula: (a + b + abs(a - b)) / 2\ntolerance: %s\na = 1 to 2\nb = 1 to 2\n' "$tolerance" |
    "$PROGRAM" > out || code=$?
  [ "$code" = 3 ]
  diff - out <<END
TOO CLOSE TO CALL
Result:     1 to 2.0005
Tolerance:  $tolerance
Retake:     a (knowing it exactly would narrow the result by about 50%)
Splits:     6018, and stopped early: the true range may be narrower
END
done

# A limit that's on the bound uses up the work too, but a pass is settled all the same.
printf 'formula: (a + b + abs(a - b)) / 2\ntolerance: 0 to 2.00048828125\na = 1 to 2\nb = 1 to 2\n' |
  "$PROGRAM" > out
grep -qx 'Splits:     6018' out
