# A 100 ohm standard resistor, checked by Ohm's law. It passes.
formula: volts / amps
tolerance: 100 +/- 0.1%

volts = 9.998 to 10.002
amps = 0.1 +/- 0.05%
