# Measurement Bounds Calculator

This command tells a calibration technician whether an instrument is within tolerance, when each
measurement is only known to be somewhere in a range. You give it a formula, those ranges and the
tolerance. It works out bounds on the result, says whether the instrument passes, fails or is too
close to call, and names the measurement that's most worth taking again.

## Running it
Build it by running `stet release -o out/bounds` in this folder. That needs a C compiler, since a
little C code does the rounding. If you move the program, keep the out folder together.

Then write the calibration in a text file, and give the program that file's name. With no name, it
reads standard input. This example is in samples/, which has more to try.

    $ cat samples/shunt.txt
    # A 100 ohm standard resistor, checked by Ohm's law. It passes.
    formula: volts / amps
    tolerance: 100 +/- 0.1%

    volts = 9.998 to 10.002
    amps = 0.1 +/- 0.05%

    $ out/bounds samples/shunt.txt
    PASS
    Result:     99.93003 to 100.07004
    Tolerance:  99.9 to 100.1
    Retake:     amps (knowing it exactly would narrow the result by about 71%)
    Splits:     0

The first line is the verdict. The true result is somewhere in the range on the Result line. The
Retake line says which measurement to improve, and the Splits line says how many times the program
cut up the ranges to tighten its bounds.

If a divisor might be zero, you get a message in place of a verdict.

    $ out/bounds samples/gain.txt
    bounds: no verdict: the divisor (in_high - in_low) might be zero

| Exit code | Meaning |
|-|-|
| 0 | The instrument passes, since the whole range is within tolerance. |
| 1 | It fails, since the whole range is outside. |
| 2 | There's a mistake in the file or the command, or the program couldn't read or write. |
| 3 | It's too close to call. |
| 4 | There's no verdict, since a divisor might be zero, a square root's operand might be negative, or a value might be too large. |
| 5 | There's no verdict, since one of the program's checks on itself failed. |
| 101 | The program crashed. The C code runs in a process of its own, and if that's killed, there's no report and you get this code. |

## What you can rely on
These three things are **proved** for every calibration and every test point, provided that your
file was read correctly and that the C code rounds correctly. Both of those are only tested.

1. **The true answer is in the range that's shown,** wherever the measurements are in their ranges,
   and even if you type a decimal that the machine can't hold. The true answer is the one in exact
   fractions, with square roots taken to 1,074 decimal places or any number more.
2. **It never says pass if the true answer could be out of tolerance,** and it never says fail if
   the true answer could be within it.
3. **You get no verdict if a divisor can be zero,** or if a square root's operand can be negative.

The advice on what to retake is only tested, and has no part in the verdict. The proofs say nothing
of a run that crashes or never ends. The last section has the rest of what's proved and tested.

## Writing a calibration
- Apart from test points, the lines may come in any order. `#` starts a comment.
- A line ends at a line feed, a carriage return or the pair CR LF, and at nothing else. A file may
  mix them. That goes for comments, labels and the line numbers in messages too.
- A measurement or the tolerance is `9.9 to 10.1`, `10 +/- 0.1` (or `10 ± 0.1`), `10 +/- 1%`, or one
  exact number such as `3.9083e-3`.
- A margin, after `+/-` or `±`, may be a sum such as `0.1% + 50 ppm + 0.002`. A share in `%` or `ppm`
  is of the size of the number before the `+/-`. Margins are worked out exactly, or else refused.
- In the tolerance alone, a share may be of a measurement, as in `0 +/- 0.1% of ref + 0.002`. That's
  a share of the size of its middle, and it counts as a use of that measurement.
- If the tolerance's number before the `+/-` is zero, each share needs its own `of NAME`. So
  `0 +/- 0.1% + 50 ppm of ref` is a mistake, since the 0.1% would be a share of zero. A share `of` a
  measurement that's zero is allowed, and so is a share of zero in a measurement or an accuracy.
- `accuracy: ref +/- 50 ppm + 0.0001` widens ref at both ends, on top of whatever was typed. Its
  shares are of the end that's larger in size, so 1% widens `-11 to -9` to `-11.11 to -8.89`. An
  accuracy whose measurement isn't there is a mistake.
- A measurement that neither the formula nor the tolerance uses is allowed, even with an accuracy.
  The report lists it on a "Not used" line, in case it's a slip.
- A name has ASCII letters, digits and `_`, and doesn't start with a digit.
- The formula is one line, with `+ - * /`, parentheses, `sqrt(…)`, `abs(…)`, and `^` with a whole
  number from 1 up. `-x^2` means `-(x^2)`. For π, give a range, as samples/pressure_gauge.txt does.
- A formula in which each name appears once needs no splits, whatever its powers. Its bounds are the
  true range, apart from rounding, and the work never runs out on its divisors or roots. So write
  `(a - b)^2` and not `(a - b) * (a - b)`.

## A result on a limit
The limits belong to the tolerance, so a result passes even if one or both of its ends are on them.

    $ cat samples/meter.txt
    # A meter that may be off by just as much as it's allowed to be. It passes.
    formula: shown - ref
    tolerance: 0 +/- 0.05

    shown = 10.04
    ref = 10 +/- 0.01

    $ out/bounds samples/meter.txt
    PASS
    Result:     0.029999 to 0.05
    Tolerance:  -0.05 to 0.05
    Retake:     ref (knowing it exactly would narrow the result by about 100%)
    Splits:     0

An end that's on a limit is shown as that limit, and the other is rounded outward as usual. If the
bounds in floats pass by themselves, it's those that are shown. A range that starts on a limit and
runs outward is still too close to call.

That goes for ranges, margins, accuracies and test points, provided that:
- The formula has no square root, and no divisor that's within rounding of zero.
- Each measurement that has a range appears once. An exact one may repeat, as `ref` does in
  `100 * (shown - ref) / ref`. One that an accuracy widens has a range.
- Working it out in exact fractions takes no more than a fixed amount of work, about a second. That
  allows for `x^10000` or a sum of 5,000 terms, if the readings have a few digits, but not for
  `x^1000000`.

Any other formula goes by its bounds in floats, which a number such as 0.1 can take just past the
limit. It's too close to call then.

## Test points
`point: LABEL` begins a point, which runs to the next one. The label is the rest of the line before
any comment, and each point needs a different one.

    $ cat samples/voltmeter.txt
    # A voltmeter against a reference, with both accuracies from their data sheets. Two points pass, and
    # one is too close to call.
    formula: shown - ref
    tolerance: 0 +/- 0.1% of ref + 0.002
    accuracy: ref +/- 50 ppm + 0.0001
    accuracy: shown +/- 0.0005

    point: 1 V
    ref = 1
    shown = 1.001

    point: -10 V
    ref = -10
    shown = -10.011 +/- 0.001

    point: 100 V  # The high range has its own tolerance, and a coarser display.
    tolerance: 0 +/- 0.2% of ref + 0.02
    accuracy: shown +/- 0.005
    ref = 100
    shown = 100.15

    $ out/bounds samples/voltmeter.txt
    TOO CLOSE TO CALL
    Points:     2 pass, 0 fail, 1 too close to call, 0 no verdict

    Point:      1 V
    PASS
    Result:     0.0003499 to 0.0016501
    Tolerance:  -0.003 to 0.003
    Retake:     shown (knowing it exactly would narrow the result by about 77%)
    Splits:     0

    Point:      -10 V
    TOO CLOSE TO CALL
    Result:     -0.0131001 to -0.0088999
    Tolerance:  -0.012 to 0.012
    Retake:     shown (knowing it exactly would narrow the result by about 71%)
    Splits:     0

    Point:      100 V
    PASS
    Result:     0.139899 to 0.160101
    Tolerance:  -0.22 to 0.22
    Retake:     ref (knowing it exactly would narrow the result by about 50%)
    Splits:     0

- The lines above the first point are shared by all, and the formula has to be among them.
- A point's own tolerance, measurement or accuracy replaces the shared one, for that point alone.
  Replacing a measurement keeps its accuracy.
- **A line at the foot of the file belongs to the last point alone.** To share an accuracy or a
  tolerance, put it above the first point.
- Each point must have its own tolerance, or its own measurement or accuracy for a name that the
  formula or its tolerance uses. So one that's empty, or has only a misspelt name, is a mistake, and
  the message gives its label and line. An accuracy for a name that only the tolerance uses counts
  as a point's own line, even though it can't change that point's answer.
- Each point needs a tolerance, and every measurement that the formula, its tolerance or one of its
  accuracies names. A mistake anywhere means exit code 2, and no report.
- For ties and "Not used", shared measurements come first, even if replaced, and then the point's own.
- Each point gets the full limits on work, and the report that it would get in a file of its own.
- A point with an unsafe divisor, an unsafe root or too large a value doesn't stop the others. Its
  report is `NO VERDICT` and a `Reason:` line, and nothing goes to standard error.
- The overall title and exit code are the first of these that any point has: FAIL (1), NO VERDICT
  (4), TOO CLOSE TO CALL (3), PASS (0).
- If one of the program's checks on itself fails, there's no report, the message names the point,
  and the exit code is 5.

## How it works
Each typed range is widened to the floats on either side of it. The interval rules then take those
through the formula, with a little C (src/rounding.c) rounding each step down and up.

The rules overestimate when a measurement appears twice, so the program takes the piece of the
ranges that reaches furthest, halves the measurement that widens it most, and repeats. It stops when
each bound is beyond the results that it has seen by at most 0.1% of their spread, and no limit of
the tolerance is in that gap. It also stops after a fixed amount of work, a second or two. Checking
the samples comes on top of that, and can take a minute or more for a formula with hundreds of
enormous powers.

The bounds still hold when the work runs out. If one is further out than that 0.1%, the Splits line
ends with these words:

    , and stopped early: the true range may be narrower

It also does if it's too close to call and a limit is still in such a gap, however small the gap is.
Your readings may be good enough then, so try rewriting the formula before you retake one.

If the bounds are too close to call, it applies the rules again in exact fractions, where the formula
allows that. It passes if those ends are within tolerance, and otherwise the report stays as it was.
"Stopped early" is about splitting alone. When the work in exact fractions runs out, the result
stays too close to call, with no added words.

A divisor or a square root can look unsafe just because a name is repeated, so it's split too. If
the one that's named was neither cleared nor found unsafe before the work ran out, the exit code is
still 4, and the message goes on:

    , but the work ran out before that was settled: try using each name once, as in a^2 for a*a

Your readings may be fine then, so rewrite the formula first. Without those words, it was found
unsafe, or within rounding of it. So `sqrt(x - 0.1)` gets no verdict when x starts at 0.1.

## Which measurement to retake
With every verdict, it names the measurement that narrows the result's whole range most when it's
known exactly, at the middle of its range, while all the others keep their full ranges. The
percentage is the share of the true range's width that goes. A tie goes to the one listed first, and
nothing is named only if no one measurement is found to help.

To find that, it searches for the lowest and highest results, and then again with each measurement
pinned. It follows the formula's slopes, and splits a range only where they could change sign. If
rounding could hide over 0.1% of the width, it then tries the corners without floats, and moves one
measurement at a time from the best values that it has found.

**The work is limited.** The searches in floats share 8 million steps of the formula, a second or
two, and those without floats get about as long. That can run out when the result peaks inside many
of the ranges at once, or when many repeated names nearly cancel. The search without floats can also
settle on a lesser peak, which matters if the ends of a measurement, or of any value in the formula,
agree to about 14 digits. On top of that work, each measurement takes a few passes over the formula,
which comes to about half a minute for 1,600 products.

**So the advice is confirmed,** with the work that the searches left over. This allows for rounding,
and rules out any peak that would put the name or the percentage off by more than a point. If it
can't, the Retake line gives its best estimate, even if that's "nothing", and this follows it:

    Caution:    that advice is a best guess, since its search wasn't complete

The advice may still be right then, and the bounds and the verdict hold as ever. Without that line,
no other measurement would narrow the result by over one percentage point more than the one named,
and the percentage is within one point of what you'd get. The one exception is a true range narrower
than about 5e-324, for which nothing is named, with or without the caution. Bounds that "stopped
early" don't call for the caution by themselves, and nor does a search that ran out of work or went
without floats, if its answer is confirmed. A file of exact measurements never gets the caution.

## What else is proved, and what is only tested
`stet prove` proves the claims in src/, and `stet prove --list-claims` lists them in full.
`stet test --scripts` runs the tests in src/ and the scripts in test/.

These are **proved,** whatever the C code returns:
- The title is PASS exactly when the range that's shown is all within tolerance, and FAIL exactly
  when it's all outside. Once the report is printed, the exit code is the one for that title.
- With points, the overall title is PASS exactly when every point passes, and FAIL exactly when one
  fails. Once the report is printed, the exit code is the first of 1, 4, 3 and 0 that any point has.
- Each point that was read is assessed by its own calibration, unless one of the program's checks on
  itself fails.
- Once a margin's terms are read and added up, its shares are worked out with no rounding. Each
  accuracy that a calibration has moves both ends of its measurement by exactly its margin, and the
  tolerance gets exactly its shares of measurements, or else the file is refused.
- When the bounds are too close to call, the result passes if exact ends are found for it and they're
  within tolerance. An end that's on a limit is then shown as that limit.
- A divisor or a root that's blamed is one of the formula's own. The message says that the work ran
  out exactly when the search reports that it did, which it never does if each name appears once.
  The bounds of such a formula take no splits.
- If a result is too close to call, though every result that the search saw is within tolerance or
  past the same limit and its bounds aren't, the report says that it stopped early. This compares
  floats, with the limits rounded outward.

The program also **checks itself on every run,** and it's proved that there's no verdict unless these
checks pass. Each pair of numbers from the C code has to be in order, with the ordinary float result
between them. And 128 sampled results, worked out to 1,074 decimal places with no floats, have to be
within the bounds in floats. The samples aren't checked against exact ends.

Everything else is **only tested.** These are the parts that matter most:
- The C code rounds correctly, and restores the rounding mode. src/rounding.tests tries the very
  condition that the proofs assume, and test/against_fractions.py checks the whole program against
  Python's fractions.
- Your file is read as you wrote it, a sound file is accepted, and one with a mistake is refused.
  That includes which lines belong to each point. test/points_alone.py checks that a point gets just
  the report that it would in a file of its own.
- A number's digits are written out correctly, and the report lists and counts every point.
- A sound calibration gets a verdict, with bounds as tight as this page says. test/each_name_once.py
  checks that the bounds are the true range if each name appears once, and test/on_the_limit.py that
  exact ends are found wherever they're promised.
- When there's no verdict, the right trouble is named, and the search is right about whether its
  work ran out. A check that fails gets its message and exit code 5.
- Advice with no caution is right to one percentage point, and ordinary files don't get the caution.
  src/advice.tests, test/bench_readings.py and test/hidden_peaks.py compare the advice with the true
  narrowing. Confirming it takes a result that was worked out to 1,074 decimal places as true.
