part of verdict

proof fn verdict_covers_fractions(x: Fraction, range: Range, tolerance: Range) {
  require range.holds(x)
  claim if range.is_all_within(tolerance) { tolerance.holds(x) }
  claim if range.is_all_outside(tolerance) { not tolerance.holds(x) }

  // x is between the range's ends, so it's on the same side of a limit as they both are.
  exact.units_keep_their_order(tolerance.low.value(), range.low.value())
  exact.units_keep_their_order(range.high.value(), tolerance.high.value())
  exact.units_keep_their_order(tolerance.low.value(), range.high.value())
  exact.units_keep_their_order(range.low.value(), tolerance.high.value())
  fraction.order_is_transitive(tolerance.low.fraction(), range.low.fraction(), x)
  fraction.order_is_transitive(x, range.high.fraction(), tolerance.high.fraction())
  fraction.order_is_transitive(tolerance.low.fraction(), x, range.high.fraction())
  fraction.order_is_transitive(range.low.fraction(), x, tolerance.high.fraction())
}
