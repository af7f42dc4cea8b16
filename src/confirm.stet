// Confirms that a formula never goes past a limit. The searches for the advice can miss a peak, but
// this allows for rounding and looks at every part of the ranges, so it only errs by giving up.
import ./calibration { Given }
import ./exact { Exact }
import ./extremes { Side }
import ./formula { Formula }
import ./inputs { Inputs, halved, next_in_turn }
import ./interval { Interval }
import ./peak { Values }
import ./range { Range }
import ./rules { Rules }
import ./samples { checked_sample, exact_step_cost }
import ./slopes { has_root_near_zero, safe_range, safe_slopes }
import ./span { Span }
import ./what_if { WhatIf }

// Returns true only if no result is beyond the limit on this side. It always takes one look at the
// whole of the ranges, and takes no more once it has spent `work` steps of the formula.
pub fn never_goes_beyond(
  what_if: WhatIf,
  bounds: Range,
  side: Side,
  limit: Exact,
  work: Size,
) -> Bool {
  claim if succeeds { checked_sample never failed }

  // The lower side is turned over, so that the limit is a ceiling on either.
  calibration = what_if.calibration
  formula: Formula = if side == :upper { calibration.formula } else { :negate(calibration.formula) }
  ceiling = outward(side, limit)

  // A limit that's too large for a float is beyond the bounds.
  float_ceiling = ceiling.float_below() else return true
  ranges = what_if.ranges().map(range => EndFloats.of(range))
  steps = formula.census().steps + ranges.size

  whole = what_if.inputs()
  var waiting: List<Inputs> = [whole], spent = 0
  while waiting.pop() is some(next) {
    if spent > work { return false }

    // The searches count the steps once for each split, which looks at two parts.
    spent += steps.ceil_div(2)

    summit = Summit.of(formula, next, whole, ranges)
    if safe_range(formula, summit.inputs).high <= float_ceiling { continue }
    around_values = summit.inputs.map(input => input.pinned())
    top = Rules.safe.add(safe_range(formula, around_values), Span.at(summit.rise))
    if top.high <= float_ceiling { continue }

    // If only rounding is in the way, a sample can settle it, unless a root near zero could magnify
    // even the sample's rounding.
    if summit.rise.is_finite()
        and top.low <= float_ceiling
        and not has_root_near_zero(formula, around_values) {
      spent += steps * exact_step_cost
      sample = checked_sample(calibration, what_if.as_typed(summit.values), bounds)
      if outward(side, sample).add(Exact.of_float(summit.rise)).is_at_most(ceiling) { continue }
    }

    // Narrower inputs have narrower slopes, which may save a split.
    if summit.inputs != next {
      waiting.push(summit.inputs)
      continue
    }

    index = summit.next_split else return false
    (lower, upper) = halved(next, index)
    waiting.push(lower)
    waiting.push(upper)
  }

  true
}

fn outward(side: Side, take number: Exact) -> Exact {
  if side == :upper { number } else { number.negate() }
}

// The floats around each end of a typed range.
type EndFloats { low: Interval, high: Interval, can_narrow: Bool }

fn EndFloats.of(given: Given) -> EndFloats {
  (low, high) = (given.exact.low, given.exact.high)
  EndFloats {
    low: Interval.around(Range { low, high: low }) else panic("it's within the floats"),
    high: Interval.around(Range { low: high, high }) else panic("it's within the floats"),
    can_narrow: given.can_narrow(),
  }
}

// The part of some inputs where the formula is highest. No result there is more than `rise` above
// the one at `values`, even once those are moved inside the typed ranges.
type Summit { inputs: Inputs, values: Values, rise: F64, next_split: Size? }

fn Summit.of(
  formula: Formula,
  take inputs: Inputs,
  whole: [Interval],
  ranges: [EndFloats],
) -> Summit {
  var values = inputs.map(input => input.pinned().low), rises = Map<Size, Span>()
  for index, slope in safe_slopes(formula, inputs) {
    Interval { low, high } = inputs[index]
    if slope.low >= 0.0 {
      values[index] = high
      inputs[index] = Interval { low: min(high, ranges[index].high.low), high }
    } else if slope.high <= 0.0 {
      values[index] = low
      inputs[index] = Interval { low, high: max(low, ranges[index].low.high) }
    } else if ranges[index].can_narrow {
      move = Rules.safe.subtract(Span { low, high }, Span.at(values[index]))
      rises[index] = Rules.safe.multiply(slope, move)
    }
  }

  var rise = Span.at(0.0)
  for _, part in rises { rise = Rules.safe.add(rise, part) }

  open = rises.keys().filter(index => inputs[index].halves() is not none)
  next_split = if rise.high.is_finite() {
    open.max_by(index => rises[index].high)
  } else {
    next_in_turn(open, inputs, whole)
  }

  Summit { inputs, values, rise: rise.high, next_split }
}
