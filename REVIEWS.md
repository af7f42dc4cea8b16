# Reviews

## 2027-01-07, of 68422b8
**No bug found.**

### What I tried
- About 16,000 drawn formulas of up to three measurements: ordinary ranges, ranges finer than floats
  can tell, and numbers from 1e-1074 to 9e307. None crashed or failed a check. For about 6,300 of
  them I compared the range, and any advice with no caution, with a search of my own, and all agreed.
- 9,000 drawn test points with margins, accuracies and shares, most of them on a limit, against
  Python's fractions. They differed only as questions 3 and 6 describe.
- Odd numbers, names, labels and line endings; an empty file, a doubled one, a link, a folder, a full
  disk, the program piped into itself, and a build without its C code.
- Bridges, standard deviations, odd powers and the longest formulas. An average of 3,200 readings on
  a limit passes in 17 s, and 20,000 points in 4 s.

### For the owner to decide
Each of these is allowed by README.md, NOTES.md or a ticket, but could hurt. A `;` is a line break.

1. **Should an accuracy at the foot of a file go for every point?** It goes for the last point alone,
   with no warning. `formula: shown - ref; tolerance: 0 +/- 0.003; point: 1 V; ref = 1;
   shown = 1.003; point: 2 V; ref = 2; shown = 2.001; accuracy: ref +/- 0.001` passes. If that line
   was meant for both, 1 V is too close to call.
2. **Should percent error pass on a limit when the reference has a range?** `100*(shown-ref)/ref`,
   with `ref = 10 to 10.01; shown = 10.1; tolerance: 0 +/- 1`, ends exactly on 1 and is too close to
   call, since ref repeats. Any accuracy on ref has that effect. `100*(shown/ref-1)` passes, but the
   report doesn't suggest it.
3. **Should exact ends give a fail too?** `f - ref`, with `f = 429228004229873.02;
   ref = 429228004229873; tolerance: 0 +/- 0.01`, is off by twice the tolerance. It's too close to
   call, with a result of 0 to 0.0625 and nothing to retake.
4. **Should a safe root or divisor that's within rounding of zero get a verdict?** With
   `total = 0.3 to 0.4; noise = 0.2 to 0.3`, `sqrt(total^2 - noise^2)` "might be the root of a
   negative number", though it never is. And `1/(a-b)`, with `a = 429228004229873.01;
   b = 429228004229873; tolerance: 0 to 100`, gets no verdict, though it's exactly 100 and meets
   README.md's three conditions for a pass on a limit.
5. **Should a standard deviation get a verdict in its shortcut form?**
   `sqrt((a^2+b^2+c^2)/3 - ((a+b+c)/3)^2)`, for 10.000, 10.002 and 10.004, each `+/- 0.0005`, runs out
   of work. The message says to use each name once, but what works is to square each deviation.
6. **Should a pass in floats show an end on a limit as that limit?** `abs(shown - ref)`, with both
   at 0.1 and `tolerance: 0 to 0.003`, shows `0 to 1.3878e-17`. README.md reads as if it would be
   `0 to 0`, but the last ticket says that a pass keeps its report.
7. **Should a lone carriage return in a comment or a label be refused?** It doesn't end the line, so
   in a file with mixed line endings, `# note<CR>accuracy: a +/- 1` drops the accuracy with no
   warning. `formula: a; tolerance: 0 to 1; a = 1` then passes.
