// Sees that a divisor that might be zero is what the user is told of, whatever else is wrong.
import ./exact { Exact }
import ./formula { Formula, Number, Operand, Undefined }
import ./interval { Interval }
import ./pieces { Piece, defined_pieces }
import ./rounding { BadPair, Overflow, has_refused_a_pair }
import ./zeros { look_for_zero }

// Like `defined_pieces`, which stops at the first trouble that it meets. That can hide a divisor,
// so before this passes on anything else, it looks at each divisor by itself.
pub fn safe_pieces(formula: Formula, inputs: [Interval], max_splits: Int) -> List<Piece> {
  claim if fails Undefined { risk, operand, .. } { formula.runs_risk(risk, operand) }
  claim if fails Undefined { ran_out_of_work: true, .. } { not formula.has_each_name_once() }
  claim if has_refused_a_pair() { fails BadPair }

  defined_pieces(formula, inputs, max_splits) catch e {
    match e {
      Undefined(undefined) => {
        if not reaches_zero(undefined) { check_divisors(formula, inputs, max_splits) }
        fail undefined
      }
      Overflow(overflow) => {
        check_divisors(formula, inputs, max_splits)
        fail overflow
      }
      BadPair(bad) => fail bad
    }
  }
}

fn reaches_zero(undefined: Undefined) -> Bool {
  undefined.risk == :zero_divisor and not undefined.ran_out_of_work
}

// Fails with a divisor that reaches zero, or else with the first that isn't cleared in time.
fn check_divisors(formula: Formula, inputs: [Interval], max_splits: Int) {
  claim if fails Undefined { risk, operand, .. } { formula.runs_risk(risk, operand) }
  claim if fails Undefined { ran_out_of_work: true, .. } { not formula.has_each_name_once() }
  claim if has_refused_a_pair() { fails BadPair }

  divisors = divisors_in(formula)

  // Divisors that are inside each other share the work, so that it's no more than the formula's.
  steps = formula.census().steps
  splits_each = max_splits * steps / max(steps, divisors.sum(each => each.formula.census().steps))

  var doubtful: Undefined? = none
  for divisor in divisors {
    // The one that's kept for later meets the claims, just as one that fails at once does.
    invariant if doubtful is some(kept) {
      formula.runs_risk(kept.risk, kept.operand) and not formula.has_each_name_once()
    }

    proof formula.risks_include_those_of(:zero_divisor, divisor)
    proof formula.has_the_names_of(:zero_divisor, divisor)

    undefined = trouble_with(divisor, inputs, splits_each) else continue
    if reaches_zero(undefined) { fail undefined }
    if doubtful is none { doubtful = undefined }
  }

  if doubtful is some(undefined) { fail undefined }
}

// Returns none if the divisor is never zero.
fn trouble_with(divisor: Operand, inputs: [Interval], max_splits: Int) -> Undefined? {
  claim if succeeds and result is some(undefined) {
    undefined.risk == :zero_divisor
      and (identical(undefined.operand, divisor)
        or divisor.formula.runs_risk(:zero_divisor, undefined.operand))
      and (if undefined.ran_out_of_work { not divisor.formula.has_each_name_once() })
  }

  // Dividing zero by it can't overflow.
  zero = Number.new(Exact.zero()) else panic("zero is a float")
  _ = defined_pieces(:divide(:number(zero), divisor), inputs, max_splits) catch e {
    match e {
      Undefined(undefined) => if undefined.risk == :zero_divisor { return undefined }
      Overflow(_) => {}
      BadPair(bad) => fail bad
    }

    // There's other trouble inside the divisor, which may be zero all the same.
    finding = look_for_zero(divisor.formula, inputs, max_splits)
    if finding == :cleared { return none }
    ran_out_of_work = finding == :ran_out_of_work
    return Undefined { risk: :zero_divisor, operand: divisor, ran_out_of_work }
  }

  none
}

// From left to right, with those inside a divisor before it.
fn divisors_in(formula: Formula) -> List<Operand> {
  claim every divisor in result { formula.runs_risk(:zero_divisor, divisor) }

  match formula {
    :number(_) | :measurement(_) => []
    :negate(inner) | :abs(inner) | :power(inner, _) => divisors_in(inner)
    :square_root(operand) => divisors_in(operand.formula)
    :add(left, right) | :subtract(left, right) | :multiply(left, right) =>
      divisors_in(left) + divisors_in(right)
    :divide(left, divisor) => divisors_in(left) + divisors_in(divisor.formula) + [divisor]
  }
}
