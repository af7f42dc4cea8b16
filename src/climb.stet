// Looks for a formula's lowest or highest result without floats. That's slow, so the advice only
// does it when floats are too coarse to tell the results apart, as in (1 + tiny) - 1.
import ./exact { Exact }
import ./extremes { Side }
import ./range { Range }
import ./samples { checked_sample, exact_step_cost }
import ./what_if { WhatIf }

// Enough to come within 0.1% of the foot of a square root, which is the steepest that there is.
const halvings = 24

// Returns the furthest result on one side that it finds in `work` steps. It takes the best of
// `start` and the corners, and then moves one measurement at a time, by shorter and shorter
// strides.
pub fn furthest_result(
  what_if: WhatIf,
  bounds: Range,
  side: Side,
  start: [Exact],
  work: Size,
) -> Exact {
  claim if succeeds { checked_sample never failed }

  calibration = what_if.calibration
  census = calibration.formula.census()
  ranges = what_if.ranges().map(range => range.exact)
  movable = census.uses.keys().filter(index => ranges[index].low != ranges[index].high)
  tries = work / exact_step_cost / (census.steps + ranges.size)
  reached = checked_sample(calibration, start, bounds)
  var climb = Climb { what_if, bounds, side, best: start, reached }

  // If there are too many corners to try them all, the work is better spent on moves.
  corners = if Int(2).checked_pow(movable.size) is some(count) and count <= tries / 2 {
    count
  } else {
    0
  }

  for corner in 0..corners {
    var values = copy start, choices = corner
    for index in movable {
      values[index] = if choices % 2 == 0 { ranges[index].low } else { ranges[index].high }
      choices /= 2
    }

    climb.visit(values)
  }

  for turn in 0..min(halvings * movable.size, (tries - corners) / 2) {
    index = movable[turn % movable.size]
    climb.try_both_ways(index, share: F64(0.5).powi(turn / movable.size))
  }

  climb.reached
}

// `best` has the values with the furthest result so far, and `reached` is that result.
type Climb {
  what_if: read WhatIf,
  bounds: read Range,
  side: Side,
  best: List<Exact>,
  reached: Exact,
}

// Moves a measurement down and up by a share of its range, but not past its ends.
fn Climb.try_both_ways(edit self, index: Size, share: F64) {
  range = @what_if.range(index).exact
  stride = range.high.subtract(range.low).multiply(Exact.of_float(share))
  for moved in [@best[index].subtract(stride), @best[index].add(stride)] {
    var values = copy @best
    values[index] = range.nearest(moved)
    @visit(values)
  }
}

fn Climb.visit(edit self, take values: List<Exact>) {
  value = checked_sample(@what_if.calibration, values, @bounds)
  is_further = match @side {
    :lower => not @reached.is_at_most(value)
    :upper => not value.is_at_most(@reached)
  }

  if is_further {
    @best = values
    @reached = value
  }
}
