# Reviews
The owner has settled all eleven questions below. The answers in 1 to 6 and 9 stay as they are, and
README.md warns of the one in 1. Those in 7, 8, 10 and 11 are fixed, as is the second review's bug.

## 2027-01-07, of 68422b8
**No bug found.**

### What I tried
- About 16,000 drawn formulas of up to three measurements: ordinary ranges, ranges finer than floats
  can tell, and numbers from 1e-1074 to 9e307. None crashed or failed a check. For about 6,300 of
  them I compared the range, and any advice with no caution, with a search of my own, and all agreed.
- 9,000 drawn test points with margins, accuracies and shares, most of them on a limit, against
  Python's fractions. They differed only as questions 3 and 6 describe.
- Odd numbers, names, labels and line endings; an empty file, a doubled one, a link, a folder, a full
  disk, the program piped into itself, and a build without its C code.
- Bridges, standard deviations, odd powers and the longest formulas. An average of 3,200 readings on
  a limit passes in 17 s, and 20,000 points in 4 s.

### For the owner to decide
Each of these is allowed by README.md, NOTES.md or a ticket, but could hurt. A `;` is a line break.

1. **Should an accuracy at the foot of a file go for every point?** It goes for the last point alone,
   with no warning. `formula: shown - ref; tolerance: 0 +/- 0.003; point: 1 V; ref = 1;
   shown = 1.003; point: 2 V; ref = 2; shown = 2.001; accuracy: ref +/- 0.001` passes. If that line
   was meant for both, 1 V is too close to call.
2. **Should percent error pass on a limit when the reference has a range?** `100*(shown-ref)/ref`,
   with `ref = 10 to 10.01; shown = 10.1; tolerance: 0 +/- 1`, ends exactly on 1 and is too close to
   call, since ref repeats. Any accuracy on ref has that effect. `100*(shown/ref-1)` passes, but the
   report doesn't suggest it.
3. **Should exact ends give a fail too?** `f - ref`, with `f = 429228004229873.02;
   ref = 429228004229873; tolerance: 0 +/- 0.01`, is off by twice the tolerance. It's too close to
   call, with a result of 0 to 0.0625 and nothing to retake.
4. **Should a safe root or divisor that's within rounding of zero get a verdict?** With
   `total = 0.3 to 0.4; noise = 0.2 to 0.3`, `sqrt(total^2 - noise^2)` "might be the root of a
   negative number", though it never is. And `1/(a-b)`, with `a = 429228004229873.01;
   b = 429228004229873; tolerance: 0 to 100`, gets no verdict, though it's exactly 100 and meets
   README.md's three conditions for a pass on a limit.
5. **Should a standard deviation get a verdict in its shortcut form?**
   `sqrt((a^2+b^2+c^2)/3 - ((a+b+c)/3)^2)`, for 10.000, 10.002 and 10.004, each `+/- 0.0005`, runs out
   of work. The message says to use each name once, but what works is to square each deviation.
6. **Should a pass in floats show an end on a limit as that limit?** `abs(shown - ref)`, with both
   at 0.1 and `tolerance: 0 to 0.003`, shows `0 to 1.3878e-17`. README.md reads as if it would be
   `0 to 0`, but the last ticket says that a pass keeps its report.
7. **Should a lone carriage return in a comment or a label be refused?** It doesn't end the line, so
   in a file with mixed line endings, `# note<CR>accuracy: a +/- 1` drops the accuracy with no
   warning. `formula: a; tolerance: 0 to 1; a = 1` then passes.

## 2027-01-07, of a133540
A second review, of what the first didn't try. **One small bug.** It never gives a wrong pass or fail.

### Bug: the work runs out before the verdict is settled, and the report doesn't say so
This is the larger of two readings, so its true range is exactly 1 to 2, which is within tolerance:

    formula: (a + b + abs(a - b)) / 2
    tolerance: 0 to 2.0001
    a = 1 to 2
    b = 1 to 2

**What it did:** TOO CLOSE TO CALL, `1 to 2.0005`, retake a, and a bare `Splits:     6018`. That's
all of its work for the upper bound, but it reads as a finished search.

**The right answer:** a pass, or else a Splits line that ends `, and stopped early: the true range
may be narrower`. README.md says that splitting goes on while a limit is in the gap, and that if the
work runs out, "the report says if they may be loose". These bounds are within its 0.1%, but they're
loose enough to decide the verdict, so the user retakes a reading that was good enough.

A true fail does the same, with `tolerance: 2.0001 to 3`. So does the power in a load,
`v^2*r/(r+s)^2`, with `v = 10 +/- 0.05; r = 45 to 55; s = 50; tolerance: 0 to 0.505013`, whose true
top is 0.5050125.

### What I tried
- Which trouble is named, on 3,000 drawn formulas with divisors or roots. About 800 got no verdict.
  My own search found no safe divisor or root that was blamed, and no zero divisor that was hidden.
- Range and advice against my own search, on 1,070 drawn formulas of four to nine measurements, and
  on 1,270 symmetric ones, where a tie has to go to the one listed first. All agreed.
- Odd powers across zero, exponents up to 2^63 - 1, roots of negated ranges, formulas that are really
  constant, chains of 5,000 operations, and measurements named after keywords.
- Odd arguments and file names, UTF-16, closed streams, slow input, a link to the program, and a
  70 s pause in the middle of a run. Killing the C code's process gives no verdict, but a panic and
  exit code 101, which README.md doesn't list.
- 450 enormous powers take 25 s. Forty points that each use up their work take 60 to 80 s, as for a
  standard deviation of five readings, even when every one clearly passes.

### For the owner to decide
These follow on from the seven above.

8. **Should a share of zero in a tolerance be refused?** `shown - ref`, with `ref = 10;
   shown = 10.005; tolerance: 0 +/- 0.1% + 50 ppm of ref`, fails. The `of ref` goes with the last
   term alone, so the 0.1% is of 0, and only the Tolerance line shows it. With `of ref` on both, it
   passes. `0 +/- 0.1%` likewise allows only 0 to 0.
9. **Should a fitted slope get tighter bounds?** For three readings it's
   `(3*(x*p+y*q+z*r)-(x+y+z)*(p+q+r))/(3*(x^2+y^2+z^2)-(x+y+z)^2)`. With x and p at 1, y and q at 2,
   and z and r at 3, each `+/- 0.001`, the true range is about 0.998 to 1.002. It stops early at
   0.9924 to 1.007015, so `1 +/- 0.5%` is too close to call. It says to retake p, but it's still too
   close with `p = 1`.
10. **Should an odd power count as a repeated name?** `1/((a+b+c+d+e+f+g+h)^3+0.52)`, with each at
    `-0.1 to 0.9`, has a divisor of at least 0.008. It runs out of work, and says to use each name
    once, which it does already. It also meets README.md's conditions for a pass on a limit. A
    divisor that really is zero can get those words too: `1/sqrt(a^2+b^2+c^2+d^2+e^2)^3`, with each
    at `0 +/- 0.1`.
11. **Should a point with no lines of its own be refused?** `formula: shown - ref;
    tolerance: 0 +/- 0.01; ref = 0; shown = 0; point: zero; point: 10 V` reports two passes. So where
    readings are shared, a point that was never filled in, or was cut off, passes with no warning.
