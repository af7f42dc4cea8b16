part of interval

pub proof fn wider_interval_holds(x: Fraction, narrow: Interval, wide: Interval) {
  require wide.low <= narrow.low, narrow.high <= wide.high
  claim if narrow.holds(x) { wide.holds(x) }

  exact.fractions_keep_order(wide.low, narrow.low)
  exact.fractions_keep_order(narrow.high, wide.high)
  fraction.wider_ends_hold(x, narrow.ends(), wide.ends())
}

proof fn pair_is_held(x: Fraction, pair: Pair, wide: Interval) {
  require pair.is_finite(), wide.low <= pair.down, pair.up <= wide.high
  claim if pair.holds(x) { wide.holds(x) }

  exact.fractions_keep_order(wide.low, pair.down)
  exact.fractions_keep_order(pair.up, wide.high)
  ends = Ends { low: float_fraction(pair.down), high: float_fraction(pair.up) }
  fraction.wider_ends_hold(x, ends, wide.ends())
}

proof fn size_is_held(x: Fraction, xs: Interval, sizes: Interval) {
  require xs.holds(x), sizes.low <= max(0.0, max(xs.low, -xs.high))
  require -xs.low <= sizes.high, xs.high <= sizes.high
  claim sizes.holds(x.abs())

  exact.negating_is_exact(xs.low)
  exact.negating_is_exact(xs.high)
  exact.sign_is_kept(sizes.low)
  exact.fractions_keep_order(sizes.low, xs.low)
  exact.fractions_keep_order(sizes.low, -xs.high)
  exact.fractions_keep_order(-xs.low, sizes.high)
  exact.fractions_keep_order(xs.high, sizes.high)
  fraction.size_is_held(x, xs.ends(), sizes.ends())
}

proof fn root_is_held(x: Fraction, places: Places, xs: Interval, roots: Interval) {
  spec low = roots.ends().low
  spec high = roots.ends().high

  require xs.holds(x), roots.low >= 0.0
  require low.multiply(low).is_at_most(xs.ends().low),
    xs.ends().high.is_at_most(high.multiply(high))

  claim x.top >= 0 and roots.holds(places.root_of(x))

  exact.sign_is_kept(roots.low)
  exact.sign_is_kept(roots.high)
  squares = Ends { low: low.multiply(low), high: high.multiply(high) }
  fraction.wider_ends_hold(x, xs.ends(), squares)
  fraction.root_is_within(x, low, high, big.power(10, places.extra))
}
