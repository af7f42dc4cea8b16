// The lowest and highest results that have really been seen, which show how much tighter the bounds
// could get. They only steer the search, so a mistake here can't make the bounds wrong.
//
// A *probe* is a piece whose repeated measurements are each pinned to one value. Apart from
// rounding, the interval rules give its range exactly.
import ./formula { Formula, Undefined }
import ./inputs { with_input }
import ./interval { Interval }
import ./pieces { Piece }
import ./rounding { BadPair, has_refused_a_pair }

pub type Side = lower | upper

// How far a range goes on this side. On either side, a larger number is further out.
pub fn Side.reach(self, range: Interval) -> F64 {
  match self {
    :lower => -range.low
    :upper => range.high
  }
}

pub type Extremes { lowest: Piece, highest: Piece }

// Starts from the middle, and tries each repeated measurement at its ends in turn. That finds the
// true extremes of a formula that only rises or only falls with each measurement, unless it would
// take more than `work` steps.
pub fn Extremes.find(formula: Formula, inputs: [Interval], work: Size) -> Extremes {
  claim if fails Undefined { risk, operand, .. } { formula.runs_risk(risk, operand) }
  claim never fails Undefined { ran_out_of_work: true, .. }
  claim if has_refused_a_pair() { fails BadPair }

  middle = probe_middle(formula, inputs)
  var extremes = Extremes { lowest: middle, highest: middle }

  // Each measurement takes four probes.
  census = formula.census()
  repeated = census.repeated()
  for index in repeated.first_items(work / (4 * census.steps)) {
    for side in Side.all {
      for end in [inputs[index].low, inputs[index].high] {
        moved = with_input(extremes.on(side).inputs, index, Interval.at(end))
        extremes.keep_if_further(Piece.new(formula, moved))
      }
    }
  }

  extremes
}

pub fn probe_middle(formula: Formula, inputs: [Interval]) -> Piece {
  var pinned = copy inputs
  for index in formula.census().repeated() { pinned[index] = inputs[index].pinned() }
  Piece.new(formula, pinned)
}

pub fn Extremes.keep_if_further(edit self, probe: Piece) {
  if probe.range.low < @lowest.range.low { @lowest = probe }
  if probe.range.high > @highest.range.high { @highest = probe }
}

fn Extremes.on(self, side: Side) -> read Piece {
  match side {
    :lower => @lowest
    :upper => @highest
  }
}

// From the lowest result that has been seen to the highest.
pub fn Extremes.range(self) -> Interval {
  Interval { low: @lowest.range.low, high: @highest.range.high }
}
