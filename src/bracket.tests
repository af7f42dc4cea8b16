import big { Integer }

type End = Int where -6 <= it <= 6

fn thirds(count: Int) -> Ratio {
  Ratio { top: Integer.from_int(count), bottom: Integer.from_int(3) }
}

fn between(a: End, b: End) -> Bracket {
  Bracket { low: thirds(min(a, b)), high: thirds(max(a, b)) }
}

// Each third from one end to the other, which includes zero if that's between them.
fn steps(a: End, b: End) -> List<Ratio> {
  List.filled_by((a - b).abs() + 1, step => thirds(min(a, b) + step))
}

fn expect_just_holds(bracket: Bracket, results: [Ratio]) {
  expect results.all(each => bracket.low.is_at_most(each) and each.is_at_most(bracket.high))
  expect results.any(each => each.is_at_most(bracket.low))
  expect results.any(each => bracket.high.is_at_most(each))
}

test "a rule on one operand gives the lowest and the highest result" (a: End, b: End) {
  (bracket, xs) = (between(a, b), steps(a, b))
  expect_just_holds(bracket.negate(), xs.map(x => x.negate()))
  expect_just_holds(bracket.abs(), xs.map(x => if x.sign() < 0 { x.negate() } else { x }))
  for exponent in 1..=7 {
    expect_just_holds(bracket.power(exponent), xs.map(x => x.power(exponent)))
  }

  expect (bracket.reciprocal() is none) == xs.any(x => x.sign() == 0)
  if bracket.reciprocal() is some(flipped) {
    expect_just_holds(flipped, xs.map(x => x.reciprocal()))
  }
}

test "a sum or a product gives the lowest and the highest result" (a: End, b: End, c: End, d: End) {
  (left, right, xs, ys) = (between(a, b), between(c, d), steps(a, b), steps(c, d))
  expect_just_holds(left.add(right), xs.flat_map(x => ys.map(y => x.add(y))))
  expect_just_holds(left.multiply(right), xs.flat_map(x => ys.map(y => x.multiply(y))))
}
