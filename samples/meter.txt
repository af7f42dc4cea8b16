# A meter that may be off by just as much as it's allowed to be. It passes.
formula: shown - ref
tolerance: 0 +/- 0.05

shown = 10.04
ref = 10 +/- 0.01
