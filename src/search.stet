// Tightens the bounds on a formula, by splitting whichever piece reaches furthest on each side.
import ./divisors { safe_pieces }
import ./extremes { Extremes, Side, probe_middle }
import ./formula { Formula, Truth, Undefined, is_inside }
import ./interval { Interval }
import ./pieces { Piece, hull, is_covered, is_held }
import ./rounding { BadPair, has_refused_a_pair, has_rounded_outward }

// A bound is tight when it's beyond the results that were seen by at most this share of their
// width.
const tight_share = 0.001

// How many steps of the formula each stage may spend on splits. This limits work and not time, so
// that a file gets the same answer on every machine.
const default_work = 300_000

// There's a gap between each bound and the furthest result that was seen, which more splitting
// might close. Settled bounds are always tight, but tight ones may still hide a pass or a fail. The
// search only leaves a bound unsettled when its work runs out.
pub data Bounds {
  range: Interval,
  seen: Extremes,
  splits: Int,
  is_tight: Bool,    // both gaps are small, by `tight_share`
  is_settled: Bool,  // they're small, and neither has a limit of the tolerance in it
}

// Whether the results that were seen are all within the limits, or all past one of them, though the
// bounds aren't. More splitting might then have given a pass or a fail.
pub spec fn Bounds.may_hide_a_verdict(self, limits: Interval) -> Bool {
  seen = @seen.range()
  if seen.high < limits.low { return @range.high >= limits.low }
  if seen.low > limits.high { return @range.low <= limits.high }
  limits.includes(seen.low)
    and limits.includes(seen.high)
    and (@range.low < limits.low or @range.high > limits.high)
}

pub fn tighten(
  formula: Formula,
  inputs: [Interval],
  tolerance: Interval,
  work: Size = default_work,
) -> Bounds {
  claim if succeeds {
    every values: List<F64> {
      if is_inside(values, inputs) { result.range.includes(formula.float_value(values)) }
    }
  }

  claim if succeeds and has_rounded_outward() {
    every truth: Truth {
      if truth.is_in(inputs) { formula.has_answer_in(result.range, truth) }
    }
  }

  // A formula in which each name appears once is never split, so its work can't run out.
  claim if succeeds and formula.has_each_name_once() { result.splits == 0 }
  claim if fails Undefined { ran_out_of_work: true, .. } { not formula.has_each_name_once() }

  claim if succeeds and result.is_settled { not result.may_hide_a_verdict(tolerance) }
  claim if fails Undefined { risk, operand, .. } { formula.runs_risk(risk, operand) }
  claim if has_refused_a_pair() { fails BadPair }

  // A split tries each repeated measurement, and then bounds a probe and the two halves.
  census = formula.census()
  max_splits = work / (census.steps * (census.repeated().size + 3))

  var pieces = safe_pieces(formula, inputs, max_splits)
  var seen = Extremes.find(formula, inputs, work)
  for side in Side.all {
    invariant every values: List<F64> {
      if is_inside(values, inputs) { is_covered(pieces, formula, values) }
    }

    invariant if has_rounded_outward() {
      every truth: Truth {
        if truth.is_in(inputs) { is_held(pieces, formula, truth) }
      }
    }

    pieces = refined(formula, pieces, side, tolerance, max_splits, edit seen)
  }

  range = hull(pieces)
  is_tight = Side.all.all(side => is_tight_on(side, range, seen.range()))
  is_settled = Side.all.all(side => is_settled_on(side, range, seen.range(), tolerance))
  Bounds { range, seen, splits: pieces.size - 1, is_tight, is_settled }
}

// Splits the piece that reaches furthest on one side, until that side's bound is settled.
fn refined(
  formula: Formula,
  take pieces: List<Piece>,
  side: Side,
  tolerance: Interval,
  max_splits: Int,
  edit seen: Extremes,
) -> List<Piece> {
  claim if succeeds {
    every values: List<F64> {
      if is_covered(old pieces, formula, values) { is_covered(result, formula, values) }
    }
  }

  claim if succeeds and has_rounded_outward() {
    every truth: Truth {
      if is_held(old pieces, formula, truth) { is_held(result, formula, truth) }
    }
  }

  claim if succeeds and formula.has_each_name_once() { result.size == (old pieces).size }
  claim never fails Undefined { ran_out_of_work: true, .. }
  claim if fails Undefined { risk, operand, .. } { formula.runs_risk(risk, operand) }
  claim if has_refused_a_pair() { fails BadPair }

  var queue = Heap.of(pieces, (a, b) => reaches_further(side, a, b))
  for _ in 0..max_splits {
    invariant every values: List<F64> {
      if is_covered(old pieces, formula, values) { is_covered(queue.items(), formula, values) }
    }

    invariant if has_rounded_outward() {
      every truth: Truth {
        if is_held(old pieces, formula, truth) { is_held(queue.items(), formula, truth) }
      }
    }

    furthest = queue.peek() else panic("there's always a piece")
    seen.keep_if_further(probe_middle(formula, furthest.inputs))
    if is_settled_on(side, furthest.range, seen.range(), tolerance) { break }

    (first, second) = furthest.halves(formula) else break
    replace_furthest(edit queue, side, first, second)
  }

  queue.into_list()
}

fn replace_furthest(edit queue: Heap<Piece>, side: Side, first: Piece, second: Piece) {
  claim every formula: Formula, values: List<F64> {
    if is_covered((old queue).items(), formula, values)
        and (old queue).peek() is some(furthest)
        and (if furthest.covers(formula, values) {
          first.covers(formula, values) or second.covers(formula, values)
        }) {
      is_covered(queue.items(), formula, values)
    }
  }

  claim every formula: Formula, truth: Truth {
    if is_held((old queue).items(), formula, truth)
        and (old queue).peek() is some(furthest)
        and (if furthest.holds(formula, truth) {
          first.holds(formula, truth) or second.holds(formula, truth)
        }) {
      is_held(queue.items(), formula, truth)
    }
  }

  queue.pop((a, b) => reaches_further(side, a, b))
  queue.push(first, (a, b) => reaches_further(side, a, b))
  queue.push(second, (a, b) => reaches_further(side, a, b))
}

fn reaches_further(side: Side, a: Piece, b: Piece) -> Bool {
  side.reach(a.range) > side.reach(b.range)
}

fn is_tight_on(side: Side, bounds: Interval, seen: Interval) -> Bool {
  side.reach(bounds) - side.reach(seen) <= 2.0 * tight_share * seen.radius()
}

// Even a tight bound isn't settled while it could still move past a limit of the tolerance, since
// that might change the verdict.
fn is_settled_on(side: Side, bounds: Interval, seen: Interval, tolerance: Interval) -> Bool {
  if side.reach(bounds) <= side.reach(seen) { return true }
  could_cross = [tolerance.low, tolerance.high].any(limit => match side {
    :lower => bounds.low <= limit <= seen.low
    :upper => seen.high <= limit <= bounds.high
  })

  is_tight_on(side, bounds, seen) and not could_cross
}
