# The error of a thermometer in degrees C, against a platinum reference whose temperature comes
# from the Callendar-Van Dusen equation. It's too close to call.
formula: shown - (sqrt(a^2 - 4 * b * (1 - ohms / ohms_at_zero)) - a) / (2 * b)
tolerance: 0 +/- 0.1

shown = 100.05 to 100.07
ohms = 138.500 to 138.520
ohms_at_zero = 100 +/- 0.005
a = 3.9083e-3
b = -5.775e-7
