// The measurements' intervals, and the steps that every search takes to split them.
import ./formula { Truth, is_inside }
import ./interval { Interval }

// An interval for each measurement.
pub type Inputs = List<Interval>

pub fn with_input(inputs: [Interval], index: Size, input: Interval) -> Inputs {
  var changed = copy inputs
  changed[index] = input
  changed
}

// Halves one input, which has to have a float between its ends.
pub fn halved(inputs: [Interval], index: Size) -> (Inputs, Inputs) {
  claim every values: List<F64> {
    if is_inside(values, inputs) { is_inside(values, result.0) or is_inside(values, result.1) }
  }

  claim every truth: Truth {
    if truth.is_in(inputs) { truth.is_in(result.0) or truth.is_in(result.1) }
  }

  (lower, upper) = inputs[index].halves() else panic("this input was chosen to be split")
  (with_input(inputs, index, lower), with_input(inputs, index, upper))
}

// The candidate that has the largest share left of its `whole` interval. A search would rather
// split the input that matters most, but an infinite range or slope may stay so however often it's
// split. Choosing by this instead makes the measurements take turns.
pub fn next_in_turn(candidates: [Size], inputs: [Interval], whole: [Interval]) -> Size? {
  claim if candidates.is_empty() { result is none }

  candidates.max_by(index => inputs[index].radius() / whole[index].radius())
}
