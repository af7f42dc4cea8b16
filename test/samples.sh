#!/bin/sh
# Runs the built program on each sample calibration.
set -eu
samples=$(dirname "$0")/../samples

expect() {
  code=0
  "$PROGRAM" "$samples/$1.txt" > out 2>&1 || code=$?
  if [ "$code" != "$2" ] || ! grep -qF -- "$3" out || grep -q Caution out; then
    echo "$1: expected exit code $2, '$3' and no caution, but got $code:"
    cat out
    exit 1
  fi
}

expect shunt 0 'Result:     99.93003 to 100.07004'
expect meter 0 'Result:     0.029999 to 0.05'
expect divider 0 'Result:     0.09981983 to 0.10018046'
expect pressure_gauge 1 'Result:     0.54269 to 0.66959'
expect thermometer 3 'Retake:     ohms'
expect gain 4 'the divisor (in_high - in_low) might be zero'
expect voltmeter 3 'Points:     2 pass, 0 fail, 1 too close to call, 0 no verdict'
