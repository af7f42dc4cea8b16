# The ratio of a 10:1 voltage divider. It passes, but only once the bounds are tightened, since
# bottom is in the formula twice.
formula: bottom / (top + bottom)
tolerance: 0.1 +/- 0.00019

top = 9000 +/- 0.1%
bottom = 1000 +/- 0.1%
