# Notes

## Rules that must always hold
1. The true answer is never outside the range I'm given, even when I type a decimal that the machine
   can't hold exactly, and however the measurements' ranges are split.
2. It only says pass when the whole range is within tolerance, and fail when all of it is outside.
   With points, the instrument passes only if every point passes, and fails exactly when one fails.
3. If a divisor might be zero, I'm told so, and get no verdict. In a file with points, that goes for
   the point where it might be.
4. If a pair from the C code is out of order, or a sampled result lands outside the bounds, I get an
   error and no verdict.
5. The C code leaves the rounding mode as it found it.
6. Advice with no caution is right to one percentage point of the true range. The percentage is that
   close to the narrowing that I'd really get, and no other measurement would narrow the result by
   over one point more, or by over one point at all if nothing is named. The one exception is a true
   range that's narrower than about 5e-324, the smallest float, for which nothing is named.
7. If the work on splitting runs out before the verdict is settled, or before the divisor or root
   that's named is, I'm told so. A message about a divisor or a root blames the work only then.
8. A point's verdict, range and advice are what it would get in a file of its own, whatever the other
   points are.
9. No point passes on shared lines alone.
10. No margin or accuracy is ever rounded or dropped.
11. A result that's within tolerance passes even when it ends exactly on a limit, if the formula has
    no square root, each measurement that has a range appears once, and it isn't too much work.
    Working it out exactly only ever turns "too close to call" into a pass, so rule 3 comes first,
    even for a divisor that's only within rounding of zero.
12. A file gets the same answer whichever line endings it has.
13. A measurement that appears once is never split, so nor is a formula that has each name once.

## Other rules
- If several things are wrong with a formula, only one is named. A divisor that reaches zero comes
  first, then one that wasn't cleared in time, and then a square root or an overflow. That goes even
  for one that's inside the divisor, as in `1 / sqrt(a - b)`.
- An operand that's unsafe all over the piece where the work ran out counts as found unsafe, so its
  message doesn't mention the work.
- The range is shown with enough digits to give its width to five, up to 17 in all, and with more
  only if the verdict needs them.
- A result that's inside a limit by less than floats can tell passes by rule 11 too. That end is
  rounded outward from its exact value, so it may be shown as the limit. One that's outside by so
  little is too close to call, and doesn't fail.
- The searches for the advice aren't counted in the Splits line.
- A limit that's on a bound, or on the furthest result that was seen, counts as being in the gap
  between them. The limits are rounded outward to floats for this.
- Two narrowings are a tie if they differ by less than a billionth of the width, and a smaller
  narrowing counts as none. That margin grows where rounding could hide more, up to a tenth of a
  percentage point. Any larger narrowing counts, even if it's shown as 0%.
- An accuracy's shares are of the range as it was typed, with its own margin.
- A shared line has to be sound by itself, even if every point replaces it. But the names after a
  tolerance's `of` are only needed at the points that have that tolerance.
- A point's own line counts even if it repeats the shared one's value. A point that has no such
  line, and also lacks a tolerance or a measurement, is told what it lacks.
- Labels are compared as they're typed, so `1 V` and `1 v` are different points. A byte in one that
  isn't UTF-8 is read as U+FFFD.
- Only the first mistake is named, and all of the file is checked before any point is worked out.
- The same file always gets the same report.
- A number has to be below 1e308 and have at most 1,074 decimal places. One that doesn't is refused,
  and never rounded. So is a margin that needs more places, or takes an end past the largest float.
  Each share with `of` has to fit those places by itself.
- A formula may have 10,000 characters and about 200 levels of nesting, so that it fits the stack.
