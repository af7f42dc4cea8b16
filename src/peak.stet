// Looks for the values of the measurements at which a formula is highest. This is only for the
// advice, so it works in plain floats, and has no part in the bounds.
import ./formula { Formula }
import ./inputs { Inputs, halved, next_in_turn, with_input }
import ./interval { Interval }
import ./slopes { rough_range, swings }

// A value for each measurement.
pub type Values = List<F64>

// How far short of the peak a search may stop, as a share of the result's radius. It first tries to
// get close enough to tell a tie. That's slow along a ridge, so it then settles for less.
const fine_share = 1e-10
const fine_splits = 2000
const coarse_share = 0.001

// The most splits for a search along one measurement, and the most turns that each one gets.
const line_splits = 50
const line_turns = 4

// `spare_work` is what the search had left when it stopped.
pub data Peak { values: Values, spare_work: Size }

// Returns the highest peak that it finds in `work` steps of the formula. `radius` is roughly half
// the width of the result's range.
pub fn highest_peak(formula: Formula, inputs: [Interval], radius: F64, work: Size) -> Peak {
  steps = formula.census().steps + inputs.size
  max_splits = work / steps
  var search = Search { formula, inputs, radius, best: inputs.map(input => input.low) }
  search.explore(inputs, max_splits / 2)

  // A search that stopped short can often still be bettered by moving one measurement at a time.
  for turn in 0..min(line_turns * inputs.size, max_splits / 2 / line_splits) {
    index = turn % inputs.size
    search.explore(with_input(search.best.map(Interval.at), index, inputs[index]), line_splits)
  }

  Peak { values: search.best, spare_work: work - search.splits * steps }
}

// How much the result changes within a few floats of these values. No search can get any closer.
pub fn blur_at(formula: Formula, inputs: [Interval], values: Values) -> F64 {
  nearby = List.filled_by(values.size, i => {
    step = 4.0 * F64.epsilon() * values[i].abs()
    Interval {
      low: max(values[i] - step, inputs[i].low),
      high: min(values[i] + step, inputs[i].high),
    }
  })

  range = rough_range(formula, nearby)
  range.high - range.low
}

// Some of the measurements' values, with the result at their middle and a bound on how high it
// gets.
type Region { inputs: Inputs, middle: F64, bound: F64, next_split: Size? }

fn is_more_promising(a: Region, b: Region) -> Bool { (a.bound, a.middle) > (b.bound, b.middle) }

// `best` has the values with the highest result so far, and `height` is that result.
type Search {
  formula: read Formula,
  inputs: [Interval],
  radius: F64,
  best: Values,
  height: F64 = -F64.infinity(),
  splits: Int = 0,
}

// Splits these inputs until no part of them could be much higher than the best so far.
fn Search.explore(edit self, inputs: [Interval], max_splits: Int) {
  var region = @examine(inputs), queue = Heap<Region>()
  for splits in 0..max_splits {
    enough = @height + @radius * (if splits < fine_splits { fine_share } else { coarse_share })
    if region.bound <= enough { region = queue.pop(is_more_promising) else return }
    if region.bound <= enough { return }

    // It follows the higher half all the way down, so it has a good answer long before it's sure.
    index = region.next_split else panic("what can't be split is no higher than the best")
    (lower, upper) = halved(region.inputs, index)
    var other = @examine(lower)
    region = @examine(upper)
    if other.middle > region.middle { swap(edit region, edit other) }
    if other.bound > enough { queue.push(other, is_more_promising) }
    @splits += 1
  }
}

fn Search.examine(edit self, take inputs: Inputs) -> Region {
  moves = swings(@formula, inputs)
  uphill = List.filled_by(inputs.size, i => {
    Interval.at(if moves[i].high >= -moves[i].low { inputs[i].high } else { inputs[i].low })
  })

  // If the result only rises or only falls with a measurement, the peak is at its uphill end.
  var open = List<Size>()
  for index, swing in moves {
    if swing.low < 0.0 < swing.high and inputs[index].halves() is not none {
      open.push(index)
    } else {
      inputs[index] = uphill[index]
    }
  }

  _ = @visit(uphill)
  middle = @visit(inputs.map(input => input.pinned()))
  rise = open.sum(index => moves[index].magnitude())
  bound = min(middle + rise, rough_range(@formula, inputs).high)

  next_split = if rise.is_finite() {
    open.max_by(index => moves[index].magnitude())
  } else {
    next_in_turn(open, inputs, whole: @inputs)
  }

  Region { inputs, middle, bound, next_split }
}

// Returns the result at these values, and keeps them if it's the highest so far.
fn Search.visit(edit self, pinned: [Interval]) -> F64 {
  height = rough_range(@formula, pinned).low
  if height > @height {
    @height = height
    @best = pinned.map(input => input.low)
  }

  height
}
