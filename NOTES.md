# Notes

## Open questions about the spec
- **Is a result that is exactly on a limit within tolerance?** Taken as yes. But if that limit is a
  decimal that the machine can't hold, such as 0.1, the bounds reach just past it, and the verdict
  is "too close to call". It errs that way so that it can't pass an instrument wrongly.
- **What does "most worth taking again" mean?** Taken as the measurement that would narrow the
  result most if it were known exactly, and came out at the middle of its range.

## Rules that must always hold
1. The true answer is never outside the range I'm given, even when I type a decimal that the machine
   can't hold exactly.
2. It only says pass when the whole range is within tolerance, and fail when all of it is outside.
3. If a divisor might be zero, I'm told so, and get no verdict.
4. Splitting a measurement's range never loses a value that it might have.
5. If a pair from the C code is out of order, or a sampled result lands outside the bounds, I get an
   error and no verdict.
6. The C code leaves the rounding mode as it found it.
