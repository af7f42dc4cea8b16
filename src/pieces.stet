// Splits the measurements' ranges into pieces that together hold every combination of values.
import ./formula { Formula, Risk, Truth, Undefined, is_inside }
import ./inputs { Inputs, halved, with_input }
import ./interval { Interval }
import ./rounding { BadPair, Overflow, has_refused_a_pair, has_rounded_outward }

// Some of the measurements' values, and the formula's range over them.
pub data Piece { inputs: Inputs, range: Interval }

// Whether the values are among the piece's, and their result is in the piece's range.
pub spec fn Piece.covers(self, formula: Formula, values: [F64]) -> Bool {
  is_inside(values, @inputs) and @range.includes(formula.float_value(values))
}

pub spec fn is_covered(pieces: [Piece], formula: Formula, values: [F64]) -> Bool {
  any piece in pieces { piece.covers(formula, values) }
}

// The same two, for the true values and the true answer.
pub spec fn Piece.holds(self, formula: Formula, truth: Truth) -> Bool {
  truth.is_in(@inputs) and formula.has_answer_in(@range, truth)
}

pub spec fn is_held(pieces: [Piece], formula: Formula, truth: Truth) -> Bool {
  any piece in pieces { piece.holds(formula, truth) }
}

pub fn Piece.new(formula: Formula, inputs: [Interval]) -> Piece {
  claim if succeeds {
    every values: List<F64> {
      if is_inside(values, inputs) { result.covers(formula, values) }
    }
  }

  claim if succeeds and has_rounded_outward() {
    every truth: Truth {
      if truth.is_in(inputs) { result.holds(formula, truth) }
    }
  }

  Piece { inputs, range: formula.range_over(inputs) }
}

// The inputs whose halves might give the formula a narrower range.
pub fn splittable(formula: Formula, inputs: [Interval]) -> List<Size> {
  claim if formula.has_each_name_once() { result.is_empty() }

  formula.census().repeated().filter(index => inputs[index].halves() is not none)
}

// Finds the input that widens the range most, which is the one that leaves least when it's pinned.
fn widest_input(formula: Formula, inputs: [Interval]) -> Size? {
  claim never fails Undefined { ran_out_of_work: true, .. }
  claim if fails Undefined { risk, operand, .. } { formula.runs_risk(risk, operand) }
  claim if has_refused_a_pair() { fails BadPair }

  candidates = splittable(formula, inputs)
  remaining = candidates.map(index => {
    formula.range_over(with_input(inputs, index, inputs[index].pinned())).radius()
  })

  candidates[try remaining.find_min_by(radius => radius)]
}

// Halves the input that widens the formula's range most. Returns none if no split can narrow it.
fn split(formula: Formula, inputs: [Interval]) -> (Inputs, Inputs)? {
  claim if succeeds and result is some((first, second)) {
    every values: List<F64> {
      if is_inside(values, inputs) { is_inside(values, first) or is_inside(values, second) }
    }
  }

  // Nor is a value lost that falls between two floats.
  claim if succeeds and result is some((first, second)) {
    every truth: Truth {
      if truth.is_in(inputs) { truth.is_in(first) or truth.is_in(second) }
    }
  }

  claim if succeeds and formula.has_each_name_once() { result is none }

  halved(inputs, try widest_input(formula, inputs))
}

// Returns none if no split can narrow the piece's range.
pub fn Piece.halves(self, formula: Formula) -> (Piece, Piece)? {
  claim if succeeds and result is some((first, second)) {
    every values: List<F64> {
      if @covers(formula, values) {
        first.covers(formula, values) or second.covers(formula, values)
      }
    }
  }

  claim if succeeds and has_rounded_outward() and result is some((first, second)) {
    every truth: Truth {
      if @holds(formula, truth) { first.holds(formula, truth) or second.holds(formula, truth) }
    }
  }

  claim if succeeds and formula.has_each_name_once() { result is none }
  claim never fails Undefined { ran_out_of_work: true, .. }
  claim if fails Undefined { risk, operand, .. } { formula.runs_risk(risk, operand) }
  claim if has_refused_a_pair() { fails BadPair }

  (lower, upper) = try split(formula, @inputs)
  (Piece.new(formula, lower), Piece.new(formula, upper))
}

// What came of trying to bound one piece.
type Attempt = bounded(Piece) | undefined(Undefined) | overflowed

fn attempt(formula: Formula, inputs: [Interval]) -> Attempt {
  piece = Piece.new(formula, inputs) catch e {
    match e {
      Undefined(undefined) => return :undefined(undefined)
      Overflow(_) => return :overflowed
      BadPair(bad) => fail bad
    }
  }

  :bounded(piece)
}

// Whether an operand with this range is unsafe throughout, so that no more work could clear it.
fn is_all_unsafe(risk: Risk, range: Interval) -> Bool {
  match risk {
    :zero_divisor => range.low == 0.0 and range.high == 0.0
    :negative_root => range.high < 0.0
  }
}

// Splits until no divisor might be zero and no square root's operand might be negative, since the
// interval rules can make one look so when it isn't. Fails if that takes more than `max_splits`.
pub fn defined_pieces(formula: Formula, inputs: [Interval], max_splits: Int) -> List<Piece> {
  claim if succeeds {
    every values: List<F64> {
      if is_inside(values, inputs) { is_covered(result, formula, values) }
    }
  }

  claim if succeeds and has_rounded_outward() {
    every truth: Truth {
      if truth.is_in(inputs) { is_held(result, formula, truth) }
    }
  }

  claim if succeeds and formula.has_each_name_once() { result.size == 1 }
  claim if fails Undefined { ran_out_of_work: true, .. } { not formula.has_each_name_once() }
  claim if fails Undefined { risk, operand, .. } { formula.runs_risk(risk, operand) }
  claim if has_refused_a_pair() { fails BadPair }

  var waiting: List<Inputs> = [inputs], pieces = List<Piece>(), splits = 0, has_overflowed = false
  while waiting.pop() is some(next) {
    invariant has_overflowed or every values: List<F64> {
      if is_inside(values, inputs) {
        is_covered(pieces, formula, values) or any part in waiting { is_inside(values, part) }
      }
    }

    invariant if has_rounded_outward() and not has_overflowed {
      every truth: Truth {
        if truth.is_in(inputs) {
          is_held(pieces, formula, truth) or any part in waiting { truth.is_in(part) }
        }
      }
    }

    invariant if formula.has_each_name_once() and not has_overflowed {
      pieces.size + waiting.size == 1
    }

    match attempt(formula, next) {
      :bounded(piece) => pieces.push(piece)
      :undefined(undefined) => {
        proof formula.risks_include_those_of(undefined.risk, undefined.operand)
        proof formula.has_the_names_of(undefined.risk, undefined.operand)
        if splits >= max_splits and not splittable(undefined.operand.formula, next).is_empty() {
          range = undefined.operand.formula.range_over(next)
          fail Undefined { ..undefined, ran_out_of_work: not is_all_unsafe(undefined.risk, range) }
        }

        (lower, upper) = split(undefined.operand.formula, next) else fail undefined
        waiting.push(lower)
        waiting.push(upper)
        splits += 1
      }

      // A quotient overflows when its divisor nears zero, and then the divisor is what to report.
      :overflowed => has_overflowed = true
    }
  }

  if has_overflowed { fail Overflow {} }
  pieces
}

// Returns the narrowest interval that holds every piece's range.
pub fn hull(pieces: [Piece]) -> Interval {
  require not pieces.is_empty()
  claim every piece in pieces {
    result.low <= piece.range.low and piece.range.high <= result.high
  }

  claim every formula: Formula, truth: Truth {
    if is_held(pieces, formula, truth) { formula.has_answer_in(result, truth) }
  } by {
    piece = pieces.first_where(each => each.holds(formula, truth)) else pieces[0]
    if formula.true_value(truth) is some(answer) {
      interval.wider_interval_holds(answer, piece.range, result)
    }
  }

  var hull = pieces[0].range
  for piece in pieces {
    hull = Interval { low: min(hull.low, piece.range.low), high: max(hull.high, piece.range.high) }
  }

  hull
}
