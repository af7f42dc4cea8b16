# An amplifier's gain from two readings. The two inputs overlap, so the divisor might be zero.
formula: (out_high - out_low) / (in_high - in_low)
tolerance: 100 +/- 1%

out_high = 0.150 +/- 0.001
out_low = 0.100 +/- 0.001
in_high = 0.0015 +/- 0.0003
in_low = 0.0010 +/- 0.0003
