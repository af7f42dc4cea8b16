# The error of a pressure gauge in percent, against a weight on a piston. It fails.
formula: 100 * (shown * pi * diameter^2 / (4 * mass * gravity * (1 - air / steel)) - 1)
tolerance: -0.25 to 0.25

shown = 1256000 +/- 500  # Pa
mass = 10 +/- 0.0001  # kg
diameter = 0.01 +/- 1e-6  # m
gravity = 9.8065 to 9.8068
air = 1.15 to 1.25  # densities, in kg/m^3
steel = 7900 to 8000
pi = 3.14159265 to 3.14159266
