fn reread(text: Str) -> Text { "{Exact.parse(text)}" }

test reread {
  "0"           => "0"
  "000.000e999" => "0"
  "0.1"         => "0.1"
  ".50"         => "0.5"
  "12."         => "12"
  "001200"      => "1200"
  "100.0025"    => "100.0025"
  "3.9083E-3"   => "0.0039083"
  "1.5e+3"      => "1500"
  "25e-13"      => "2.5e-12"
  "1e20"        => "1e20"
  "9.9e307"     => "9.9e307"
  "1e-1074"     => "1e-1074"
}

test "what isn't a decimal is refused" {
  expect Exact.parse(
    each("", ".", "e5", "1e", "1e+", "1.2.3", "1e2.5", "-1", "1,5", "0x10", "inf")
  ) fails :malformed
}

test "a number that can't be held is refused, and not rounded" {
  expect Exact.parse(each("1e308", "10e307", "1e9223372036854775807")) fails :too_large
  expect Exact.parse(each("1e-1075", "1.5e-1074", "1e-9223372036854775808")) fails :too_fine
  expect Exact.parse("1." + "3".repeat(6000)) fails :too_fine
  expect reread("1." + "0".repeat(6000)) == "1"
}

test "what's shown reads back as the same number" (digits: u64, exponent: i8) {
  number = Exact.parse("{digits}e{exponent}")
  expect Exact.parse("{number}") == number
  if digits > 0 { expect "{number.negate()}" == "-{number}" }
}

test "a float's exact value has all of its digits" {
  expect "{Exact.of_float(0.1)}" == "0.1000000000000000055511151231257827021181583404541015625"
  expect "{Exact.of_float(-2.5)}" == "-2.5"
  expect "{Exact.of_float(-0.0)}" == "0"
  expect "{Exact.of_float(1e23)}" == "9.9999999999999991611392e22"
  expect Exact.of_float(F64.from_bits(1)).units == Integer.from_int(5).pow(1074)
}

test "a float's exact value is its fraction times its power of two" (bits: u64) {
  float = F64.from_bits(bits)
  if not float.is_finite() { return }
  (fraction, exponent) = float.frexp()
  mantissa = fraction.ldexp(53).to_int() else panic("a float has 53 bits")

  // Both sides are multiplied by 2^1200, so that no shift drops a bit.
  expect Exact.of_float(float).units.shl(1200)
    == Integer.from_int(10).pow(1074).mul_int(mantissa).shl(exponent - 53 + 1200)
}

test "a decimal that the machine can't hold lies between two neighboring floats" {
  tenth = Exact.parse("0.1")
  expect tenth.float_below() == 0.09999999999999999 and tenth.float_above() == 0.1
  expect tenth.negate().float_below() == -0.1

  just_over_one = Exact.parse("1.00000000000000000000000000001")
  expect just_over_one.float_below() == 1.0 and just_over_one.float_above() == 1.0000000000000002

  tiny = Exact.parse("1e-400")
  expect tiny.float_below() == 0.0 and tiny.float_above() == F64.from_bits(1)
}

test "a float is its own bound on both sides" (bits: u64) {
  float = F64.from_bits(bits)
  if not float.is_finite() { return }
  expect Exact.of_float(float).float_below() == float
  expect Exact.of_float(float).float_above() == float
}

test "no float is above a number that's past the largest" {
  largest = Exact.of_float(F64.max_value())
  expect Exact { units: largest.units.add_int(1) }.float_above() is none
}
