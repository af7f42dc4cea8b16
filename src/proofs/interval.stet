part of interval

pub proof fn wider_interval_holds(x: Fraction, narrow: Interval, wide: Interval) {
  require wide.low <= narrow.low, narrow.high <= wide.high
  claim if narrow.holds(x) { wide.holds(x) }

  // Each end that's further out as a float is further out as a fraction.
  exact.fractions_keep_order(wide.low, narrow.low)
  exact.fractions_keep_order(narrow.high, wide.high)
  fraction.wider_ends_hold(x, narrow.ends(), wide.ends())
}

proof fn pair_is_held(x: Fraction, pair: Pair, wide: Interval) {
  require pair.is_finite(), wide.low <= pair.down, pair.up <= wide.high
  claim if pair.holds(x) { wide.holds(x) }

  // As above, with the pair for the narrower interval.
  exact.fractions_keep_order(wide.low, pair.down)
  exact.fractions_keep_order(pair.up, wide.high)
  ends = Ends { low: float_fraction(pair.down), high: float_fraction(pair.up) }
  fraction.wider_ends_hold(x, ends, wide.ends())
}

proof fn size_is_held(x: Fraction, xs: Interval, sizes: Interval) {
  require xs.holds(x), sizes.low <= max(0.0, max(xs.low, -xs.high))
  require -xs.low <= sizes.high, xs.high <= sizes.high
  claim sizes.holds(x.abs())

  // Restate each comparison of floats in fractions.
  exact.negating_is_exact(xs.low)
  exact.negating_is_exact(xs.high)
  exact.sign_is_kept(sizes.low)
  exact.fractions_keep_order(sizes.low, xs.low)
  exact.fractions_keep_order(sizes.low, -xs.high)
  exact.fractions_keep_order(-xs.low, sizes.high)
  exact.fractions_keep_order(xs.high, sizes.high)
  fraction.size_is_held(x, xs.ends(), sizes.ends())
}

proof fn root_is_held(x: Fraction, places: Places, xs: Interval, roots: Interval) {
  spec low = roots.ends().low
  spec high = roots.ends().high

  require xs.holds(x), roots.low >= 0.0
  require low.multiply(low).is_at_most(xs.ends().low),
    xs.ends().high.is_at_most(high.multiply(high))

  claim x.top >= 0 and roots.holds(places.root_of(x))

  // Neither root is negative, and x is between their squares.
  exact.sign_is_kept(roots.low)
  exact.sign_is_kept(roots.high)
  squares = Ends { low: low.multiply(low), high: high.multiply(high) }
  fraction.wider_ends_hold(x, xs.ends(), squares)
  fraction.root_is_within(x, low, high, big.power(10, places.extra))
}

proof fn stays_off_zero(x: Fraction, xs: Interval) {
  require xs.holds(x), not xs.includes(0.0)
  claim not is_near_zero(x)

  // The end that's nearer to zero is at least one unit from it, on one side or the other.
  exact.sign_is_kept(xs.low)
  exact.sign_is_kept(xs.high)
  exact.units_keep_their_order(1, float_units(xs.low))
  exact.units_keep_their_order(1, -float_units(xs.high))
  fraction.order_is_transitive(of_units(1), xs.ends().low, x)
  fraction.order_is_transitive(of_units(1), xs.ends().high.negate(), x.negate())
}

pub proof fn range_is_held(x: Fraction, low: Exact, high: Exact, floats: Interval) {
  require floats.encloses(low, high)
  claim if x.is_within(low.fraction(), high.fraction()) { floats.holds(x) }

  // Each end that's further out in units is further out as a fraction.
  exact.units_keep_their_order(float_units(floats.low), low.value())
  exact.units_keep_their_order(high.value(), float_units(floats.high))
  fraction.wider_ends_hold(x, Ends { low: low.fraction(), high: high.fraction() }, floats.ends())
}

pub proof fn shown_range_holds(x: Fraction, floats: Interval, shown: Range) {
  require shown.low.value() <= float_units(floats.low),
    float_units(floats.high) <= shown.high.value()
  claim if floats.holds(x) { shown.holds(x) }
}
