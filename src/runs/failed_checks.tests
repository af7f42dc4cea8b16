// The program's checks on itself, with the C code made to go wrong.
import server/scenarios { run_command }
import /src/main { stopped, with_tool }
import /src/rounding { Pair, Rounding }

// What the C code would be if the rounding mode had no effect.
shared type AlwaysNearest {}

AlwaysNearest is Rounding {
  forward calculate

  fn square_root(self, operand: F64) -> Pair { Pair { down: operand.sqrt(), up: operand.sqrt() } }
}

test "a pair that's out of order gets no verdict" with scenarios {
  with_tool(() => {
    Rounding.calculate.answer_next(Pair { down: 4.0, up: 2.0 })
    expect run_command("", input: "formula: 1 + 2\ntolerance: 0 to 9")
      == stopped(5, "no verdict: the C code rounded 3 down to 4 and up to 2")
  })
}

test "bounds that miss a sample get no verdict" with scenarios, Rounding = AlwaysNearest {} {
  with_tool(() => {
    expect run_command("", input: "formula: sqrt(x)\ntolerance: 0 to 9\nx = 2")
      == stopped(5, "no verdict: the bounds miss a sampled result, at [x = 2]")
  })
}

// The first point fails, and its result doesn't depend on any rounding.
const two_roots = "formula: sqrt(x)\ntolerance: 1 to 2\npoint: first\nx = 9\npoint: second\nx = 2"

test "a pair that's out of order at any point leaves no report" with scenarios {
  with_tool(() => {
    Rounding.square_root.answer_next(Pair { down: 4.0, up: 2.0 })
    expect run_command("", input: two_roots)
      == stopped(5, `no verdict: at the point "first", the C code rounded 3 down to 4 and up to 2`)
  })
}

test "a sample that strays at any point leaves no report"
    with scenarios, Rounding = AlwaysNearest {} {
  with_tool(() => {
    expect run_command("", input: two_roots) == stopped(
      5,
      `no verdict: at the point "second", the bounds miss a sampled result, at [x = 2]`,
    )
  })
}
