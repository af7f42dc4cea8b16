// Numbers with no rounding error. Each is a whole number of units of 10^-1074, which is fine enough
// to hold every F64 as well as the decimals that people type, so the two can be compared exactly.
part proofs/exact

import big { Integer, power }
import ./fraction { Fraction }
import ./ratio { Ratio }

pub const decimal_places = 1074

// Every number with this many digits before its point is below the largest F64.
const max_whole_digits = 308

const units_in_one = power_of_ten(decimal_places)

// The smallest float is 2^-1074, which is 5^1074 units. Every float is a multiple of it.
const units_in_smallest_float = Integer.from_int(5).pow(decimal_places)

// A float's low 52 bits are its mantissa, and the next 11 are its exponent.
const mantissa_limit = 1 << 52

pub type Exact { units: Integer }

pub table NumberError | message: Str {
  malformed           | "expected a number, such as 12.5 or 3e-6"
  too_large           | "a number has to be smaller than 1e308"
  too_fine            | "a number can't have more than 1074 decimal places"
}

fn power_of_ten(exponent: Size) -> Integer { Integer.from_int(10).pow(exponent) }

// The number of units, for claims.
pub spec fn Exact.value(self) -> Int { @units.value() }

// The value of the number 1.
pub spec fn one() -> Int { units_in_one.value() }

pub spec fn Exact.fraction(self) -> Fraction { of_units(@value()) }

pub spec fn of_units(units: Int) -> Fraction {
  Fraction { top: units, bottom: units_in_one.value() }
}

// Even a divisor that comes within 1e-1074 of zero counts, since no fraction makes x * x - 2 zero.
pub spec fn is_near_zero(number: Fraction) -> Bool { not of_units(1).is_at_most(number.abs()) }

pub fn Exact.zero() -> Exact { Exact { units: Integer.from_int(0) } }

pub fn Exact.is_at_most(self, other: Exact) -> Bool {
  claim result == (@value() <= other.value())

  @units.compare(other.units) <= 0
}

pub fn Exact.negate(self) -> Exact {
  claim result.value() == -@value()

  Exact { units: @units.neg() }
}

pub fn Exact.abs(self) -> Exact { Exact { units: @units.abs() } }

pub fn Exact.add(self, other: Exact) -> Exact { Exact { units: @units.add(other.units) } }

pub fn Exact.subtract(self, other: Exact) -> Exact { Exact { units: @units.sub(other.units) } }

pub fn Exact.times(self, factor: Int) -> Exact { Exact { units: @units.mul_int(factor) } }

// This and the next two are rounded down to a whole unit.
pub fn Exact.multiply(self, other: Exact) -> Exact {
  division =
    @units.mul(other.units).div_rem_floor(units_in_one) else panic("the divisor is a power of ten")

  Exact { units: division.quotient }
}

// Returns none if the divisor is zero.
pub fn Exact.divide(self, divisor: Exact) -> Exact? {
  Exact { units: (try @units.mul(units_in_one).div_rem_floor(divisor.units)).quotient }
}

// Returns none if the number is negative.
pub fn Exact.square_root(self) -> Exact? {
  if @units.negative { return none }
  Exact { units: @units.mul(units_in_one).magnitude.sqrt().to_integer() }
}

// The nearest float to the quotient. Returns none if that's too large, or if `whole` is zero.
pub fn Exact.share_of(self, whole: Exact) -> F64? { @units.divide_to_float(whole.units) }

// Cuts `whole` into equal parts and returns this many, or none if that has too many decimal places.
pub fn Exact.parts_of(self, whole: Exact, parts_in_whole: Int) -> Exact? {
  require parts_in_whole > 0
  claim if result is some(share) {
    share.value() * one() * parts_in_whole == @value() * whole.value()
  }

  division = @units.mul(whole.units).div_rem_floor(units_in_one.mul_int(parts_in_whole))
    else panic("the divisor is above zero")

  // Only the remainder could be lost.
  spec divisor = one() * parts_in_whole
  prove division.quotient.value() * divisor + division.remainder.value() == @value() * whole.value()
  if division.remainder.is_zero() { Exact { units: division.quotient } } else { none }
}

pub fn Exact.to_ratio(self) -> Ratio {
  claim result.fraction().is_within(@fraction(), @fraction())

  Ratio { top: @units, bottom: units_in_one }.reduced()
}

// Rounds down to a whole unit.
pub fn Exact.below(ratio: Ratio) -> Exact {
  claim result.fraction().is_at_most(ratio.fraction())

  division =
    ratio.top.mul(units_in_one).div_rem_floor(ratio.bottom) else panic("a bottom is above zero")

  Exact { units: division.quotient }
}

pub fn Exact.above(ratio: Ratio) -> Exact {
  claim ratio.fraction().is_at_most(result.fraction())

  Exact.below(ratio.negate()).negate()
}

// Counts the digits from the first that isn't 0 to the last decimal place.
pub fn Exact.digit_count(self) -> Size { @units.magnitude.decimal().size }

// Rounds down until this many of the last digits are 0.
pub fn Exact.rounded_down(self, dropped_digits: Size) -> Exact {
  claim result.value() <= @value()

  division =
    @units.div_rem_floor(power_of_ten(dropped_digits)) else panic("the divisor is a power of ten")

  Exact { units: @units.sub(division.remainder) }
}

pub fn Exact.rounded_up(self, dropped_digits: Size) -> Exact {
  claim result.value() >= @value()

  @negate().rounded_down(dropped_digits).negate()
}

// Reads a decimal with no sign, such as 12, 0.5, .5 or 3e-6.
pub fn Exact.parse(text: Str) -> Exact {
  lowered = text.lower_ascii()
  (mantissa, exponent_text) = lowered.cut('e')
  (whole, after_point) = mantissa.cut('.')
  fraction = after_point else ""
  digits = whole + fraction
  if digits.is_empty() or not digits.bytes.all(byte => byte.is_digit()) {
    fail NumberError.malformed
  }

  exponent = (exponent_text else "0").to_int() else fail NumberError.malformed
  first = digits.bytes.find_where(byte => byte != '0') else return Exact.zero()
  significant = digits.trim_chars("0")

  // The limits are tested first, since 1e999999999 would take minutes to build.
  whole_digits = i128(exponent) + whole.size - first
  if whole_digits > max_whole_digits { fail NumberError.too_large }
  trailing_zeros = whole_digits - significant.size + decimal_places
  if trailing_zeros < 0 { fail NumberError.too_fine }

  number = Integer.parse_decimal(significant) else panic("there are too few digits to be refused")
  Exact { units: number.mul(power_of_ten(Int(trailing_zeros))) }
}

// Shows every digit, with an exponent only if the number is very large or very small.
pub Exact is Shown {
  fn text(self) -> Text {
    if @units.is_zero() { return "0" }
    sign = if @units.negative { "-" } else { "" }
    all_digits = @units.magnitude.decimal()
    sign + with_point(all_digits.trim_chars("0"), all_digits.size - decimal_places)
  }
}

// Writes the number 0.DIGITS times 10^whole_digits.
fn with_point(digits: Str, whole_digits: Int) -> Text {
  if not (-8 <= whole_digits <= 20) { return "{with_point(digits, 1)}e{whole_digits - 1}" }
  if whole_digits <= 0 { return "0." + "0".repeat(-whole_digits) + digits }
  if whole_digits >= digits.size { return digits.pad_end(whole_digits, '0') }
  "{digits[..whole_digits]}.{digits[whole_digits..]}"
}

// How many times the smallest float goes into the one that has these bits, as IEEE 754 defines it.
spec fn multiple_for(bits: Int) -> Int {
  (exponent, mantissa) = (bits / mantissa_limit, bits % mantissa_limit)
  if exponent == 0 { mantissa } else { (mantissa_limit + mantissa) * power(2, exponent - 1) }
}

// A finite float's value in units, for claims.
pub spec fn float_units(float: F64) -> Int {
  opaque

  size = multiple_for(float.abs().bits()) * units_in_smallest_float.value()
  if float < 0.0 { -size } else { size }
}

pub spec fn float_fraction(float: F64) -> Fraction { of_units(float_units(float)) }

pub fn Exact.of_float(float: F64) -> Exact {
  require float.is_finite()
  claim result.value() == float_units(float)

  bits = Int(float.abs().bits())
  exponent = bits / mantissa_limit
  mantissa = bits % mantissa_limit + if exponent == 0 { 0 } else { mantissa_limit }
  signed = if float < 0.0 { -mantissa } else { mantissa }
  Exact { units: units_in_smallest_float.mul_int(signed).shl(max(exponent - 1, 0)) }
}

// Returns the largest float that isn't above this number, or none if the number is too large.
pub fn Exact.float_below(self) -> F64? {
  claim if result is some(float) {
    float.is_finite() and Exact.of_float(float).value() <= @value()
  }

  // The nearest float is at most one step too high.
  var float = try @units.divide_to_float(units_in_one)
  while float.is_finite() {
    if Exact.of_float(float).is_at_most(self) { return float }
    float = float.nextafter(-F64.infinity())
  }

  none
}

// Returns the smallest float that isn't below this number, or none if the number is too large.
pub fn Exact.float_above(self) -> F64? {
  claim if result is some(float) {
    float.is_finite() and @value() <= Exact.of_float(float).value()
  }

  var float = try @units.divide_to_float(units_in_one)
  while float.is_finite() {
    if @is_at_most(Exact.of_float(float)) { return float }
    float = float.nextafter(F64.infinity())
  }

  none
}
