# Notes

## Open questions about the spec
- Should the report also say so when it's the work in exact fractions that ran out? With x at
  `0 to 0.5`, `x^1000000000 + 0.1` is too close to call against `0.1 to 1`, with a bare `Splits: 0`.
  I took "the work ran out" to mean splitting, since that's what leaves a gap for a limit to be in.
- Should a point count as filled in if all it has is an accuracy for a name that only the tolerance
  uses? It does, by the rule in README.md. But an accuracy doesn't move that measurement's middle,
  so the point gets the very answer that the shared lines would.

## Rules that must always hold
1. The true answer is never outside the range I'm given, even when I type a decimal that the machine
   can't hold exactly.
2. It only says pass when the whole range is within tolerance, and fail when all of it is outside.
3. If a divisor might be zero, I'm told so, and get no verdict. In a file with points, that goes for
   the point where it might be.
4. Splitting a measurement's range never loses a value that it might have.
5. If a pair from the C code is out of order, or a sampled result lands outside the bounds, I get an
   error and no verdict.
6. The C code leaves the rounding mode as it found it.
7. Unless the report has the caution, no other measurement would narrow the result by over one
   percentage point more than the one that's named, or by over one point if nothing is named. The
   one exception is a true range that's narrower than about 5e-324, the smallest float: nothing is
   named then, with or without a caution.
8. Unless the report has the caution, the percentage is within one point of the narrowing that I'd
   really get, as a share of the true range.
9. A message says that the work ran out exactly when it did, for the divisor or root that it names.
10. The instrument passes only if every point passes, and fails exactly when some point fails.
11. A point's verdict, range and advice are what it would get in a file of its own, whatever the other
    points are.
12. No margin or accuracy is ever rounded or dropped.
13. A result that's within tolerance passes even when it ends exactly on a limit, if the formula has
    no square root, each measurement that has a range appears once, and it isn't too much work. Rule
    3 comes first, even for a divisor that's only within rounding of zero.
14. Working a range out exactly only ever turns "too close to call" into a pass. Any other report is
    the one that the bounds in floats give.
15. No point passes on shared lines alone.
16. A file gets the same answer whichever line endings it has.
17. If the work on splitting ran out with the verdict unsettled, the report says so.
18. A formula in which each name appears once is never split.

## Other rules
- A divisor or a square root's operand that only looks unsafe is split until it's cleared, or until
  the work runs out. One that's within rounding of zero counts as unsafe, so `sqrt(x - 0.1)` gets no
  verdict when x starts at 0.1.
- An operand that's unsafe all over the piece where the work ran out counts as found unsafe, so its
  message doesn't mention the work.
- If several things are wrong with a formula, only one is named. A divisor that reaches zero comes
  first, then one that wasn't cleared in time, and then a square root or an overflow. That goes even
  for one that's inside the divisor, as in `1 / sqrt(a - b)`.
- The range is shown with enough digits to give its width to five, up to 17 in all, and with more
  only if the verdict needs them.
- A result that's exactly on a limit is within tolerance. Where rule 13 doesn't apply, it's "too
  close to call" if a number such as 0.1 takes the bounds just past the limit.
- A result that's inside a limit by less than floats can tell passes by rule 13 too. That end is
  rounded outward from its exact value, so it may be shown as the limit. One that's outside by so
  little is too close to call, and doesn't fail.
- A measurement that appears once isn't split, even if others repeat. The searches for the advice
  aren't counted in the Splits line.
- A limit that's on a bound, or on the furthest result that was seen, counts as being in the gap
  between them. The limits are rounded outward to floats for this.
- A measurement to retake is named with every verdict, unless none would help, even if its
  narrowing rounds to 0%.
- Two narrowings are a tie if they differ by less than a billionth of the width, and a smaller
  narrowing counts as none. That margin grows where rounding could hide more, up to a tenth of a
  percentage point.
- The caution goes by whether the advice was confirmed to one point. A search whose work ran out, or
  that went without floats, gets no caution if its answer is confirmed all the same.
- A measurement that neither the formula nor the tolerance uses is allowed, and is listed in the
  report, even if it has an accuracy.
- An accuracy's shares are of the range as it was typed, with its own margin.
- A shared line has to be sound by itself, even if every point replaces it. But the names after a
  tolerance's `of` are only needed at the points that have that tolerance.
- A point's own line counts even if it repeats the shared one's value. A point that has no such
  line, and also lacks a tolerance or a measurement, is told what it lacks.
- Labels are compared as they're typed, so `1 V` and `1 v` are different points. A byte in one that
  isn't UTF-8 is read as U+FFFD.
- Only the first mistake is named, and all of the file is checked before any point is worked out.
- The same file always gets the same report.
- A number has to be below 1e308 and have at most 1,074 decimal places. One that doesn't is refused,
  and never rounded. So is a margin that needs more places, or takes an end past the largest float.
  Each share with `of` has to fit those places by itself.
- A formula may have 10,000 characters and about 200 levels of nesting, so that it fits the stack.
