# Measurement Bounds Calculator

Give it a calibration formula, a range for each measurement and a tolerance. It bounds the result,
says whether the instrument passes, fails or is too close to call, and names the measurement that's
most worth taking again.

Build it with `stet release -o out/bounds`, which needs a C compiler. Keep the out folder together.

    $ cat samples/shunt.txt
    # A 100 ohm standard resistor, checked by Ohm's law. It passes.
    formula: volts / amps
    tolerance: 100 +/- 0.1%

    volts = 9.998 to 10.002
    amps = 0.1 +/- 0.05%

    $ out/bounds samples/shunt.txt
    PASS
    Result:     99.93003 to 100.07004
    Tolerance:  99.9 to 100.1
    Retake:     amps (knowing it exactly would narrow the result by about 71%)
    Splits:     0

    $ out/bounds samples/gain.txt
    bounds: no verdict: the divisor (in_high - in_low) might be zero

With no file, it reads standard input. samples/ has more calibrations to try.

| Exit code | Meaning |
|-|-|
| 0 | Pass: the whole range is within tolerance. |
| 1 | Fail: all of it is outside. |
| 3 | Too close to call. |
| 4 | No verdict: a divisor might be zero, a square root's operand might be negative, or a value might be too large. |
| 5 | No verdict: one of the program's checks on itself failed. |
| 2 | There's a mistake in the file or the command, or it couldn't read or write. |

## Writing a calibration
- Apart from test points, the lines may come in any order. `#` starts a comment.
- A line ends at a line feed, a carriage return or the pair CR LF, and at nothing else. A file may
  mix them. That goes for comments, labels and the line numbers in messages too.
- A measurement or the tolerance is `9.9 to 10.1`, `10 +/- 0.1` (or `10 ± 0.1`), `10 +/- 1%`, or one
  exact number such as `3.9083e-3`.
- A margin, after `+/-` or `±`, may be a sum such as `0.1% + 50 ppm + 0.002`. A share in `%` or `ppm`
  is of the size of the number before the `+/-`. Margins are worked out exactly, or else refused.
- In the tolerance alone, a share may be of a measurement, as in `0 +/- 0.1% of ref + 0.002`. That's
  a share of the size of its middle, and it counts as a use of that measurement.
- If the tolerance's number before the `+/-` is zero, each share needs its own `of NAME`. So
  `0 +/- 0.1% + 50 ppm of ref` is a mistake, since the 0.1% would be a share of zero. A share `of` a
  measurement that's zero is allowed, and so is a share of zero in a measurement or an accuracy.
- `accuracy: ref +/- 50 ppm + 0.0001` widens ref at both ends, on top of whatever was typed. Its
  shares are of the end that's larger in size, so 1% widens `-11 to -9` to `-11.11 to -8.89`. An
  accuracy whose measurement isn't there is a mistake.
- A measurement that neither the formula nor the tolerance uses is allowed, even with an accuracy.
  The report lists it on a "Not used" line, in case it's a slip.
- A name has ASCII letters, digits and `_`, and doesn't start with a digit.
- The formula is one line, with `+ - * /`, parentheses, `sqrt(…)`, `abs(…)`, and `^` with a whole
  number from 1 up. `-x^2` means `-(x^2)`. For π, give a range, as samples/pressure_gauge.txt does.
- A formula in which each name appears once needs no splits, whatever its powers. Its bounds are the
  true range, apart from rounding, and the work never runs out on its divisors or roots. So write
  `(a - b)^2` and not `(a - b) * (a - b)`.

## A result on a limit
The limits belong to the tolerance, so a result passes even if one or both of its ends are on them.

    $ cat samples/meter.txt
    # A meter that may be off by just as much as it's allowed to be. It passes.
    formula: shown - ref
    tolerance: 0 +/- 0.05

    shown = 10.04
    ref = 10 +/- 0.01

    $ out/bounds samples/meter.txt
    PASS
    Result:     0.029999 to 0.05
    Tolerance:  -0.05 to 0.05
    Retake:     ref (knowing it exactly would narrow the result by about 100%)
    Splits:     0

An end that's on a limit is shown as that limit, and the other is rounded outward as usual. If the
bounds in floats pass by themselves, it's those that are shown. A range that starts on a limit and
runs outward is still too close to call.

That goes for ranges, margins, accuracies and test points, provided that:
- The formula has no square root, and no divisor that's within rounding of zero.
- Each measurement that has a range appears once. An exact one may repeat, as `ref` does in
  `100 * (shown - ref) / ref`. One that an accuracy widens has a range.
- Working it out in exact fractions takes no more than a fixed amount of work, about a second. That
  allows for `x^10000` or a sum of 5,000 terms, if the readings have a few digits, but not for
  `x^1000000`.

Any other formula goes by its bounds in floats, which a number such as 0.1 can take just past the
limit. It's too close to call then.

## Test points
`point: LABEL` begins a point, which runs to the next one. The label is the rest of the line before
any comment, and each point needs a different one.

    $ cat samples/voltmeter.txt
    # A voltmeter against a reference, with both accuracies from their data sheets. Two points pass, and
    # one is too close to call.
    formula: shown - ref
    tolerance: 0 +/- 0.1% of ref + 0.002
    accuracy: ref +/- 50 ppm + 0.0001
    accuracy: shown +/- 0.0005

    point: 1 V
    ref = 1
    shown = 1.001

    point: -10 V
    ref = -10
    shown = -10.011 +/- 0.001

    point: 100 V  # The high range has its own tolerance, and a coarser display.
    tolerance: 0 +/- 0.2% of ref + 0.02
    accuracy: shown +/- 0.005
    ref = 100
    shown = 100.15

    $ out/bounds samples/voltmeter.txt
    TOO CLOSE TO CALL
    Points:     2 pass, 0 fail, 1 too close to call, 0 no verdict

    Point:      1 V
    PASS
    Result:     0.0003499 to 0.0016501
    Tolerance:  -0.003 to 0.003
    Retake:     shown (knowing it exactly would narrow the result by about 77%)
    Splits:     0

    Point:      -10 V
    TOO CLOSE TO CALL
    Result:     -0.0131001 to -0.0088999
    Tolerance:  -0.012 to 0.012
    Retake:     shown (knowing it exactly would narrow the result by about 71%)
    Splits:     0

    Point:      100 V
    PASS
    Result:     0.139899 to 0.160101
    Tolerance:  -0.22 to 0.22
    Retake:     ref (knowing it exactly would narrow the result by about 50%)
    Splits:     0

- The lines above the first point are shared by all, and the formula has to be among them.
- A point's own tolerance, measurement or accuracy replaces the shared one, for that point alone.
  Replacing a measurement keeps its accuracy.
- **A line at the foot of the file belongs to the last point alone.** To share an accuracy or a
  tolerance, put it above the first point.
- Each point must have its own tolerance, or its own measurement or accuracy for a name that the
  formula or its tolerance uses. So one that's empty, or has only a misspelt name, is a mistake, and
  the message gives its label and line. An accuracy for a name that only the tolerance uses counts
  as a point's own line, even though it can't change that point's answer.
- Each point needs a tolerance, and every measurement that the formula, its tolerance or one of its
  accuracies names. A mistake anywhere means exit code 2, and no report.
- For ties and "Not used", shared measurements come first, even if replaced, and then the point's own.
- Each point gets the full limits on work, and the report that it would get in a file of its own.
- A point with an unsafe divisor, an unsafe root or too large a value doesn't stop the others. Its
  report is `NO VERDICT` and a `Reason:` line, and nothing goes to standard error.
- The overall title and exit code are the first of these that any point has: FAIL (1), NO VERDICT
  (4), TOO CLOSE TO CALL (3), PASS (0).
- If one of the program's checks on itself fails, there's no report, the message names the point,
  and the exit code is 5.

## How it works
Each typed range is widened to the floats on either side of it. The interval rules then take those
through the formula, with a little C (src/rounding.c) rounding each step down and up.

The rules overestimate when a measurement appears twice, so the program takes the piece of the
ranges that reaches furthest, halves the measurement that widens it most, and repeats. It stops when
each bound is beyond the results that it has seen by at most 0.1% of their spread, and no limit of
the tolerance is in that gap. It also stops after a fixed amount of work, a second or two. Checking
the samples comes on top of that, and can take a minute or more for a formula with hundreds of
enormous powers.

The bounds still hold when the work runs out. If one is further out than that 0.1%, the Splits line
ends with these words:

    , and stopped early: the true range may be narrower

It also does if it's too close to call and a limit is still in such a gap, however small the gap is.
Your readings may be good enough then, so try rewriting the formula before you retake one.

If the bounds are too close to call, it applies the rules again in exact fractions, where the formula
allows that. It passes if those ends are within tolerance, and otherwise the report stays as it was.
"Stopped early" is about splitting alone. When the work in exact fractions runs out, the result
stays too close to call, with no added words.

A divisor or a square root can look unsafe just because a name is repeated, so it's split too. If
the one that's named was neither cleared nor found unsafe before the work ran out, the exit code is
still 4, and the message goes on:

    , but the work ran out before that was settled: try using each name once, as in a^2 for a*a

Your readings may be fine then, so rewrite the formula first. Without those words, it was found
unsafe, or within rounding of it. So `sqrt(x - 0.1)` gets no verdict when x starts at 0.1.

## Which measurement to retake
With every verdict, it names the measurement that narrows the result's whole range most when it's
known exactly, at the middle of its range, while all the others keep their full ranges. The
percentage is the share of the true range's width that goes. A tie goes to the one listed first, and
nothing is named only if no one measurement is found to help.

To find that, it searches for the lowest and highest results, and then again with each measurement
pinned. It follows the formula's slopes, and splits a range only where they could change sign. If
rounding could hide over 0.1% of the width, it then tries the corners without floats, and moves one
measurement at a time from the best point.

**The work is limited.** The searches in floats share 8 million steps of the formula, a second or
two, and those without floats get about as long. That can run out when the result peaks inside many
of the ranges at once, or when many repeated names nearly cancel. The search without floats can also
settle on a lesser peak, which matters if the ends of a measurement, or of any value in the formula,
agree to about 14 digits. On top of that work, each measurement takes a few passes over the formula,
which comes to about half a minute for 1,600 products.

**So the advice is confirmed,** with the work that the searches left over. This allows for rounding,
and rules out any peak that would put the name or the percentage off by more than a point. If it
can't, the Retake line gives its best estimate, even if that's "nothing", and this follows it:

    Caution:    that advice is a best guess, since its search wasn't complete

The advice may still be right then, and the bounds and the verdict hold as ever. Without that line,
no other measurement would narrow the result by over one percentage point more than the one named,
and the percentage is within one point of what you'd get. The one exception is a true range narrower
than about 5e-324, for which nothing is named, with or without the caution. Bounds that "stopped
early" don't call for the caution by themselves, and nor does a search that ran out of work or went
without floats, if its answer is confirmed. A file of exact measurements never gets the caution.

## What's proved, checked and tested
The proofs start from the calibration as it was read, so reading your file is only tested. So is
writing out a number's digits. They say nothing of a run that crashes or never ends.

Below, "the bounds" are the result's range in floats, before it's shortened for the report. The first
two lists go for each test point too, apart from their exit codes and messages.

**Proved, provided that the C code rounds correctly:**
- Wherever the measurements are in their ranges, the *true* answer is in the range that's shown.
  That's the answer in exact fractions, from the decimals of the ranges and of the formula's own
  numbers, with square roots taken to 1,074 decimal places or any number more. So splitting loses no
  value, even one that falls between two floats.
- It never says pass if the true answer could be out of tolerance, or fail if it could be within.
- If a divisor is zero for any values in the ranges, or a square root's operand is negative, there's
  no verdict.

**Proved, whatever the C code returns:**
- The report's title is PASS exactly when all of the range that it shows is within the tolerance,
  and FAIL exactly when all of it is outside. These are exact comparisons of decimals. Once the
  report is printed, the exit code is the one for that title.
- The formula's result *in ordinary floats*, with its own numbers rounded down, is within the bounds.
- When the bounds are too close to call, it passes if the ends that it works out in exact fractions
  are within tolerance, and one that's on a limit is shown as that limit. Those ends always hold the
  true answer. That it finds them, and no wider than they really are, is only tested.
- Any other report shows the bounds, shortened. That never narrows them, or changes the verdict.
- It never divides by a range that includes zero. When it stops because of a divisor, it names one
  of the formula's own divisors, says that it might be zero, and exits with 4.
- The message about a divisor or a root says that the work ran out exactly when the search reports
  that it did.
- If each name appears once, the search for the bounds makes no splits, and never reports that its
  work ran out on a divisor or a root. That those bounds are the true range is only tested, by
  test/each_name_once.py.
- The caution comes directly after the Retake line, exactly when the advice is marked as not
  confirmed.
- If it's too close to call, though the results that it saw are all within tolerance or all past one
  limit, and its bounds aren't, the Splits line says that it stopped early. This compares floats,
  with the limits rounded outward. That the words are left out of other reports is only tested.
- There's no verdict unless 128 samples of this calibration were checked against the bounds, and no
  sample was outside them. They aren't checked against the exact ends.
- There's no verdict if the check on a pair from the C code finds it out of order, whichever stage
  asked for it.

**Proved of points, margins and accuracies:**
- The overall title is PASS exactly when every point's range is all within its tolerance, and FAIL
  exactly when some point's is all outside. Once the report is printed, the exit code is the first
  of 1, 4, 3 and 0 that any point has.
- Every point that was read is assessed by its own calibration, unless one of the program's checks
  on itself fails. That the report then lists them all is only tested.
- Once a margin's terms are read and added up, its shares are worked out with no rounding.
- Each accuracy that a calibration has moves both ends of its measurement by exactly its margin, or
  the file is refused. Likewise, the tolerance gets all of its shares of measurements, exactly. That
  a point has the right accuracies, measurements and tolerance, shared or its own, is only tested.

**Checked on every run:**
- The floats that stand for a typed number or range are at or outside its ends.
- Each pair from the C code is in order, with the ordinary float result between its ends.
- Those 128 sampled results, worked out to 1,074 decimal places with no floats, are within the
  bounds. So is each result that the advice works out in that way.

**Only tested:**
- That the C code rounds correctly, and restores the rounding mode. src/rounding.tests runs the very
  condition that the proofs assume, on floats of every size. test/against_fractions.py checks the
  whole program against Python's fractions.
- Reading the file. That includes its line endings, each divisor's text, adding up a margin's terms,
  putting it around a typed number, and which lines belong to a point.
- That a point gets just the report that it would in a file of its own, and the count of points.
  test/points_alone.py runs drawn files both ways, and works out their margins with fractions.
- That a point is refused unless a line of its own counts. src/calibration.tests draws such files.
- Putting the points' reports together, and printing a point's reason.
- That a sound margin or accuracy is accepted, and that a tolerance with a share of zero isn't.
- Which trouble is named: that it's a divisor that might be zero and not a safe one, and that a
  square root or an overflow beside it or inside it doesn't hide it.
- That the search is right about whether its work ran out on that divisor or root.
- The message when a check fails, and that its exit code is 5.
- Where the samples fall, and their arithmetic.
- That a result on a limit passes for every formula that it's promised for, and how its other end is
  shown. test/on_the_limit.py draws results on and beside a limit, and works out their ends with
  fractions.
- That a sound calibration gets a verdict at all, and how tight its bounds get.
- Which measurement is named, and its percentage. src/advice.tests compares them with the true
  narrowing, on drawn formulas whose ranges can be worked out directly. test/bench_readings.py does
  so for up to eight narrow readings, such as `9.998 +/- 0.003`.
- That advice with no caution is right to one point, and that ordinary files don't get the caution.
  src/advice.tests cuts the work short on drawn formulas, src/confirm.tests draws results that
  mustn't be ruled out, and test/hidden_peaks.py draws peaks that floats hide. Confirming takes a
  result that was worked out to 1,074 decimal places as true.
