# A voltmeter against a reference, with both accuracies from their data sheets. Two points pass, and
# one is too close to call.
formula: shown - ref
tolerance: 0 +/- 0.1% of ref + 0.002
accuracy: ref +/- 50 ppm + 0.0001
accuracy: shown +/- 0.0005

point: 1 V
ref = 1
shown = 1.001

point: -10 V
ref = -10
shown = -10.011 +/- 0.001

point: 100 V  # The high range has its own tolerance, and a coarser display.
tolerance: 0 +/- 0.2% of ref + 0.02
accuracy: shown +/- 0.005
ref = 100
shown = 100.15
