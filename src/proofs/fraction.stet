// The laws of order that the interval rules rest on.
part of fraction

pub proof fn order_is_transitive(a: Fraction, b: Fraction, c: Fraction) {
  claim if a.is_at_most(b) and b.is_at_most(c) { a.is_at_most(c) }
}

proof fn adding_keeps_order(a: Fraction, b: Fraction, c: Fraction, d: Fraction) {
  require a.is_at_most(b), c.is_at_most(d)
  claim a.add(c).is_at_most(b.add(d))
}

proof fn multiplying_keeps_order(a: Fraction, b: Fraction, factor: Fraction) {
  require a.is_at_most(b)
  claim if factor.top >= 0 { a.multiply(factor).is_at_most(b.multiply(factor)) }
  claim if factor.top <= 0 { b.multiply(factor).is_at_most(a.multiply(factor)) }

  size = max(factor.top, -factor.top) * factor.bottom
  mul_monotonic(a.top * b.bottom, b.top * a.bottom, size)
}

// Whatever holds the multiples of two ends also holds that of anything in between.
proof fn multiple_is_held(x: Fraction, xs: Ends, factor: Fraction, bounds: Ends) {
  require xs.holds(x), bounds.holds(xs.low.multiply(factor)), bounds.holds(xs.high.multiply(factor))
  claim bounds.holds(x.multiply(factor)), bounds.holds(factor.multiply(x))

  // The multiple of x is between those of the ends, which a negative factor swaps.
  multiplying_keeps_order(xs.low, x, factor)
  multiplying_keeps_order(x, xs.high, factor)
  (least, most) = if factor.top >= 0 { (xs.low, xs.high) } else { (xs.high, xs.low) }
  order_is_transitive(bounds.low, least.multiply(factor), x.multiply(factor))
  order_is_transitive(x.multiply(factor), most.multiply(factor), bounds.high)
}

// Whatever holds the four corners holds every product.
pub proof fn product_is_held(x: Fraction, xs: Ends, y: Fraction, ys: Ends, bounds: Ends) {
  require xs.holds(x), ys.holds(y)
  require bounds.holds(xs.low.multiply(ys.low)), bounds.holds(xs.low.multiply(ys.high))
  require bounds.holds(xs.high.multiply(ys.low)), bounds.holds(xs.high.multiply(ys.high))
  claim bounds.holds(x.multiply(y))

  // Move x in from its ends, with y at each of its own, and then move y in.
  multiple_is_held(x, xs, ys.low, bounds)
  multiple_is_held(x, xs, ys.high, bounds)
  multiple_is_held(y, ys, x, bounds)
}

pub proof fn quotient_is_held(x: Fraction, xs: Ends, y: Fraction, ys: Ends, bounds: Ends) {
  require xs.holds(x), ys.holds(y), ys.low.top > 0 or ys.high.top < 0
  require ys.low.top != 0, ys.high.top != 0
  require bounds.holds(xs.low.divide(ys.low)), bounds.holds(xs.low.divide(ys.high))
  require bounds.holds(xs.high.divide(ys.low)), bounds.holds(xs.high.divide(ys.high))
  claim y.top != 0 and bounds.holds(x.divide(y))

  reciprocals = Ends { low: ys.high.reciprocal(), high: ys.low.reciprocal() }
  product_is_held(x, xs, y.reciprocal(), reciprocals, bounds)
}

pub proof fn sum_is_held(x: Fraction, xs: Ends, y: Fraction, ys: Ends, bounds: Ends) {
  require xs.holds(x), ys.holds(y)
  require bounds.low.is_at_most(xs.low.add(ys.low)), xs.high.add(ys.high).is_at_most(bounds.high)
  claim bounds.holds(x.add(y))

  // The sum is between that of the low ends and that of the high ends.
  adding_keeps_order(xs.low, x, ys.low, y)
  adding_keeps_order(x, xs.high, y, ys.high)
  order_is_transitive(bounds.low, xs.low.add(ys.low), x.add(y))
  order_is_transitive(x.add(y), xs.high.add(ys.high), bounds.high)
}

pub proof fn difference_is_held(x: Fraction, xs: Ends, y: Fraction, ys: Ends, bounds: Ends) {
  require xs.holds(x), ys.holds(y)
  require bounds.low.is_at_most(xs.low.subtract(ys.high))
  require xs.high.subtract(ys.low).is_at_most(bounds.high)
  claim bounds.holds(x.subtract(y))

  sum_is_held(x, xs, y.negate(), Ends { low: ys.high.negate(), high: ys.low.negate() }, bounds)
}

pub proof fn size_is_held(x: Fraction, xs: Ends, bounds: Ends) {
  require xs.holds(x), xs.low.negate().is_at_most(bounds.high), xs.high.is_at_most(bounds.high)
  require bounds.low.top <= 0
    or bounds.low.is_at_most(xs.low)
    or bounds.low.is_at_most(xs.high.negate())
  claim bounds.holds(x.abs())

  // Neither x nor its negation is above the bounds, and the larger of them isn't below.
  order_is_transitive(x, xs.high, bounds.high)
  order_is_transitive(x.negate(), xs.low.negate(), bounds.high)
  order_is_transitive(bounds.low, xs.low, x)
  order_is_transitive(bounds.low, xs.high.negate(), x.negate())
  order_is_transitive(bounds.low, x, x.abs())
  order_is_transitive(bounds.low, x.negate(), x.abs())
}

pub proof fn wider_ends_hold(x: Fraction, narrow: Ends, wide: Ends) {
  require wide.low.is_at_most(narrow.low), narrow.high.is_at_most(wide.high)
  claim if narrow.holds(x) { wide.holds(x) }
}

// Rounding a root down can't take it below a fraction that has a factor of its bottom.
pub proof fn root_is_within(x: Fraction, low: Fraction, high: Fraction, fineness: Int) {
  require low.top >= 0, high.top >= 0, fineness > 0
  require x.is_within(low.multiply(low), high.multiply(high))
  claim x.top >= 0 and x.square_root(low.bottom * fineness).is_within(low, high)

  prove x.top >= 0

  bottom = low.bottom * fineness
  square = x.top * bottom * bottom / x.bottom
  root = whole_root(square)
  least = low.top * fineness
  mul_monotonic(
    low.top * low.top * x.bottom,
    x.top * (low.bottom * low.bottom),
    fineness * fineness,
  )
  prove least * least <= square
  roots_keep_order(root + 1, least)
  mul_monotonic(least, root, low.bottom)

  rounded = Fraction { top: root, bottom }
  prove rounded.multiply(rounded).is_at_most(x)
  order_is_transitive(rounded.multiply(rounded), x, high.multiply(high))
  roots_keep_order(root * high.bottom, high.top * bottom)
}

proof fn roots_keep_order(a: Int, b: Int) {
  require a >= 0, b >= 0
  claim (a <= b) == (a * a <= b * b)
}

pub proof fn square_has_no_sign(x: Fraction) { claim x.abs().multiply(x.abs()) == x.multiply(x) }

pub proof fn even_power_has_no_sign(x: Fraction, exponent: Int) {
  require exponent >= 2, exponent % 2 == 0
  claim x.abs().power(exponent) == x.power(exponent)

  negated_power(x, exponent)
}

proof fn negated_power(x: Fraction, exponent: Int) {
  require exponent >= 1
  claim x.negate().power(exponent)
    == if exponent % 2 == 0 { x.power(exponent) } else { x.power(exponent).negate() }

  if exponent > 1 { negated_power(x, exponent / 2) }
}

pub proof fn power_is_held(x: Fraction, xs: Ends, exponent: Int) {
  require xs.holds(x), exponent >= 1, exponent % 2 == 1 or xs.low.top >= 0
  claim x.power(exponent).is_within(xs.low.power(exponent), xs.high.power(exponent))

  // The power of x is neither below that of the low end, nor above that of the high one.
  powers_keep_order(xs.low, x, exponent)
  powers_keep_order(x, xs.high, exponent)
}

proof fn powers_keep_order(a: Fraction, b: Fraction, exponent: Int) {
  require a.is_at_most(b), exponent >= 1, exponent % 2 == 1 or a.top >= 0
  claim a.power(exponent).is_at_most(b.power(exponent))

  // An odd power of a negative number mirrors that of its size, so it's below any of a positive
  // one.
  negated_power(a, exponent)
  negated_power(b, exponent)
  if a.top >= 0 {
    powers_of_sizes_keep_order(a, b, exponent)
  } else if b.top <= 0 {
    powers_of_sizes_keep_order(b.negate(), a.negate(), exponent)
  } else {
    powers_of_sizes_keep_order(a.negate(), a.negate(), exponent)
    powers_of_sizes_keep_order(b, b, exponent)
  }
}

proof fn powers_of_sizes_keep_order(a: Fraction, b: Fraction, exponent: Int) {
  require a.top >= 0, a.is_at_most(b)
  claim a.power(exponent).top >= 0, a.power(exponent).is_at_most(b.power(exponent))

  // The halves are in order, so their squares are, and so are those times the bases.
  if exponent > 1 {
    (x, y) = (a.power(exponent / 2), b.power(exponent / 2))
    powers_of_sizes_keep_order(a, b, exponent / 2)
    products_of_sizes_keep_order(x, y, x, y)
    products_of_sizes_keep_order(x.multiply(x), y.multiply(y), a, b)
  }
}

proof fn products_of_sizes_keep_order(a: Fraction, b: Fraction, c: Fraction, d: Fraction) {
  require a.top >= 0, a.is_at_most(b), c.top >= 0, c.is_at_most(d)
  claim a.multiply(c).top >= 0, a.multiply(c).is_at_most(b.multiply(d))
}
