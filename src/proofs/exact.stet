part of exact

// Comparing or negating floats is the same as doing so to their exact values.
pub proof fn floats_keep_their_order(a: F64, b: F64) {
  require a.is_finite(), b.is_finite()
  claim (a <= b) == (float_units(a) <= float_units(b))

  // Apart from their signs, floats are in the order of their bits, and only zero has none set.
  (x, y) = (Int(a.abs().bits()), Int(b.abs().bits()))
  if x < y { more_bits_are_larger(x, y) }
  if y < x { more_bits_are_larger(y, x) }
  if x > 0 { more_bits_are_larger(0, x) }
  if y > 0 { more_bits_are_larger(0, y) }
}

pub proof fn negating_is_exact(float: F64) {
  require float.is_finite()
  claim float_units(-float) == -float_units(float)
}

proof fn more_bits_are_larger(fewer: Int, more: Int) {
  require 0 <= fewer < more
  claim multiple_for(fewer) * units_in_smallest_float.value()
    < multiple_for(more) * units_in_smallest_float.value()

  prove units_in_smallest_float.value() > 0

  (low, high) = (fewer / mantissa_limit, more / mantissa_limit)
  if low < high { big.power_of_two_is_monotonic(low, high - 1) }
}

pub proof fn units_keep_their_order(a: Int, b: Int) {
  claim (a <= b) == of_units(a).is_at_most(of_units(b))
}

pub proof fn fractions_keep_order(a: F64, b: F64) {
  require a.is_finite(), b.is_finite()
  claim (a <= b) == float_fraction(a).is_at_most(float_fraction(b))

  floats_keep_their_order(a, b)
}

pub proof fn sign_is_kept(float: F64) {
  require float.is_finite()
  claim (float > 0.0) == (float_units(float) > 0), (float < 0.0) == (float_units(float) < 0)

  // A float is positive if it's above its own negation, and negative if it's below.
  negating_is_exact(float)
  floats_keep_their_order(float, -float)
  floats_keep_their_order(-float, float)
}
