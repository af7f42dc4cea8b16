import ./helpers { formula_in, interval }

// What the user is told, with x from 1 to 2 and y from 0 to 2.
fn trouble(formula: Str) -> Text {
  read = formula_in(formula)
  _ = safe_pieces(read, [interval(1.0, 2.0), interval(0.0, 2.0)], 300) catch e {
    return match e {
      Undefined(undefined) => "{undefined.risk} {undefined.operand.text}"
      Overflow(_) => "overflow"
      BadPair(_) => "bad pair"
    }
  }

  "none"
}

test trouble {
  "x^2000 + 1 / (x - 1.5)"                         => "zero_divisor (x - 1.5)"
  "sqrt(x - 1.5) + 1 / (y - 1)"                    => "zero_divisor (y - 1)"
  "1 / (x*x - 2*x*y + y*y + 0.01) + 1 / (y - 0.3)" => "zero_divisor (y - 0.3)"
  "1 / (y - 0.3) + 1 / (x - 1.5)"                  => "zero_divisor (y - 0.3)"
  "1 / (x^2000 + 1 / y)"                           => "zero_divisor y"
  "1 / (1 + sqrt(x - 1.5))"                        => "negative_root x - 1.5"
  "1 / (sqrt(x - 1.5) + (y - 0.5)^3 + 0.2)"        => "negative_root x - 1.5"
  "1 / sqrt(x - 1.5)"                              => "zero_divisor sqrt(x - 1.5)"
  "1 / (sqrt(y - 1) - 0.5)"                        => "zero_divisor (sqrt(y - 1) - 0.5)"
  "1 / y^2000"                                     => "zero_divisor y^2000"
  "1 / x^2000"                                     => "overflow"
}

// Each of these is a term of a sum, and says what's wrong with it.
table Term  | text: Str               | trouble: Str {
  crossing  | "1 / (x * x - 2)"       | "zero_divisor (x * x - 2)"
  touching  | "-abs(x / (y - 0.3)^2)" | "zero_divisor (y - 0.3)^2"
  at_an_end | "sqrt(x / y)^3"         | "zero_divisor y"
  doubtful  | "1 / (x - x + 1e-9)"    | "zero_divisor (x - x + 1e-9)"
  negative  | "sqrt(x - 1.5)"         | "negative_root x - 1.5"
  huge      | "(x + 1)^2000"          | "overflow"
  cleared   | "1 / (y * y - y + 1)"   | "none"
  plain     | "y / x"                 | "none"
}

test "a divisor that reaches zero is named, whatever is beside it" {
  zero = each(Term.crossing, Term.touching, Term.at_an_end)
  other = each(Term.doubtful, Term.negative, Term.huge, Term.cleared, Term.plain)
  expect trouble("{zero.text} + {other.text}") == zero.trouble
  expect trouble("{other.text} - {zero.text}") == zero.trouble
}

test "a divisor that isn't cleared in time is named before other trouble" {
  other = each(Term.negative, Term.huge, Term.cleared, Term.plain)
  expect trouble("{other.text} + {Term.doubtful.text}") == Term.doubtful.trouble
}

test "a divisor that's safe is never blamed" {
  safe = each(Term.cleared, Term.plain)
  other = each(Term.all)
  expect trouble("{safe.text} + {other.text}") == other.trouble
  expect trouble("{other.text} + {safe.text}") == other.trouble
}

// Each of these wraps a formula, which goes in place of the @.
table Layer | text: Str {
  root      | "sqrt(@)"
  huge      | "(@)^2000"
  lowered   | "@ - 0.5"
  mirrored  | "x - (@)"
  scaled    | "(@) * y"
  shared    | "abs(@) / x"
}

// The depth is bounded to keep the test quick.
type Layers = List<Layer> where it.size <= 4
type Tenths = Int where 0 <= it <= 10

fn layered(layers: [Layer]) -> Text {
  var text = "y - 1"
  for layer in layers { text = layer.text.replace("@", text) }
  text
}

test "a divisor that's zero somewhere is named, whatever is inside it" (
  layers: Layers,
  x: Tenths,
  y: Tenths,
) {
  set_time_limit(120s)
  inner = layered(layers)
  at_one_point = inner.replace("x", "{10 + x}e-1").replace("y", "{2 * y}e-1")

  // With no value at that point, the difference needn't be zero anywhere.
  if trouble(at_one_point) != "none" { return }
  divisor = "({inner} - ({at_one_point}))"
  expect trouble("1 / {divisor}") == "zero_divisor {divisor}"
}

test "a divisor that's safe isn't blamed for what's inside it" (layers: Layers) {
  inner = layered(layers)
  expect trouble("1 / (1 + abs({inner}))") == trouble(inner)
}

type Splits = Int where 0 <= it <= 40

// Whether the trouble is put down to the work. Returns none if there's no trouble.
fn blames_the_work(formula: Str, max_splits: Splits) -> Bool? {
  _ = safe_pieces(
    formula_in(formula),
    [interval(1.0, 2.0), interval(0.0, 2.0)],
    max_splits,
  ) catch Undefined(undefined) {
    return undefined.ran_out_of_work
  }

  none
}

test "a safe formula is only ever refused because the work ran out" (max_splits: Splits) {
  positive = each("x - x + 0.1", "y * y - y + 1", "(x - y) * (x - y) + 1e-9")
  shape = each("sqrt(@)", "1 / (@)", "1 / sqrt(@)", "sqrt(1 / (@))", "sqrt(@) / (1 + sqrt(@))")
  expect blames_the_work(shape.replace("@", positive), max_splits) != false
}

test "trouble that needs no splitting to see is never put down to the work" (max_splits: Splits) {
  unsafe = each("1 / (x - y)", "1 / sqrt(y - 1)", "sqrt(x - y)", "sqrt(x * x + y * y - 9)")
  beside = each("0", "sqrt(x - x + 1e-9)")
  expect blames_the_work("{unsafe} + {beside}", max_splits) == false
}
