# Notes

## Open questions about the spec
- **Is a result that is exactly on a limit within tolerance?** Taken as yes. But if reaching it
  takes a number that the machine can't hold, such as 0.1, the bounds go just past it, and the
  verdict is "too close to call". It errs that way so that it can't pass an instrument wrongly.
- **What does "most worth taking again" mean?** Taken as the measurement that would narrow the
  result most if it were known exactly, and came out at the middle of its range.
- **Should a measurement that the formula reads only once be split?** Taken as no, since that can't
  tighten the bounds. So a formula with no repeated name or odd power reports 0 splits.

## Rules that must always hold
1. The true answer is never outside the range I'm given, even when I type a decimal that the machine
   can't hold exactly.
2. It only says pass when the whole range is within tolerance, and fail when all of it is outside.
3. If a divisor might be zero, I'm told so, and get no verdict.
4. Splitting a measurement's range never loses a value that it might have.
5. If a pair from the C code is out of order, or a sampled result lands outside the bounds, I get an
   error and no verdict.
6. The C code leaves the rounding mode as it found it.

## Other rules
- A divisor or a square root's operand that only looks unsafe is split until it's cleared, or until
  the work runs out. One that's within rounding of zero counts as unsafe, so `sqrt(x - 0.1)` gets no
  verdict when x starts at 0.1.
- If a formula has several unsafe operands, only the first that's found is named.
- The range is shown with enough digits to give its width to five, up to 17 in all, and with more
  only if the verdict needs them.
- A measurement to retake is named with every verdict, unless none would help. A tie goes to the one
  that's listed first.
- A measurement that the formula doesn't use is allowed, and is listed in the report.
- The same file always gets the same report.
- A number has to be below 1e308 and have at most 1,074 decimal places. One that doesn't is refused,
  and never rounded.
- A formula may have 10,000 characters and about 200 levels of nesting, so that it fits the stack.
