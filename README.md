# Measurement Bounds Calculator

Pushes measured ranges through a calibration formula, and says whether an instrument passes, fails
or is too close to call.
