import ./helpers { formula_in, interval }

fn value(text: Str) -> Text {
  range = formula_in(text).range_over([interval(2.0, 2.0), interval(3.0, 3.0), interval(8.0, 8.0)])
  expect range.low == range.high
  "{range.low}"
}

test value {
  "x + y * z"                => "26"
  "(x + y) * z"              => "40"
  "z - y - x"                => "3"
  "z / x / x"                => "2"
  "z / x * y"                => "12"
  "z / x^2"                  => "2"
  "-y^2"                     => "-9"
  "(-y)^3"                   => "-27"
  "x * -y - -1 + +1"         => "-4"
  "sqrt(x * z) + abs(x - z)" => "10"
  "25e-2+1E+1-.5"            => "9.75"
}

fn complaint(text: Str) -> Text {
  _ = formula_in(text) catch e { return "{e.column}: {e.message}" }
  "accepted"
}

test complaint {
  ""          => "1: expected a number, a name or ("
  "x + * y"   => "5: expected a number, a name or ("
  "2 x"       => "3: expected an operator"
  "x^2^3"     => "4: expected an operator"
  "(x + y"    => "7: expected an operator or )"
  "x + w"     => "5: no measurement is named w"
  "sin(x)"    => "1: the only functions are sqrt and abs"
  "x^0.5"     => "3: expected a whole number, 1 or more, after ^"
  "x^-1"      => "3: expected a whole number, 1 or more, after ^"
  "x + 1.2.3" => "5: expected a number, such as 12.5 or 3e-6"
  "1e400"     => "1: a number has to be smaller than 1e308"
}

test "a formula that would overflow the stack is refused" {
  expect complaint("(".repeat(100) + "x" + ")".repeat(100)) == "accepted"
  expect complaint(each("(", "-").repeat(5000) + "x") == "1: the formula is nested too deeply"
  expect complaint("x" + "+x".repeat(5000)) == "1: a formula can't be longer than 10000 characters"
}

// The proofs start from the formula that was read, so the rest checks that it's the one that was
// written. It builds a formula and its text side by side, with only the parentheses that it needs.
type Binding = sum | product | signed | term
data Written { formula: Formula, text: Text, binding: Binding }

fn written(take formula: Formula, text: Str, binding: Binding) -> Written {
  Written { formula, text, binding }
}

// The text for a place that needs it to bind at least this tightly.
fn Written.at(self, binding: Binding) -> Text {
  if Int(@binding) >= Int(binding) { @text } else { "({@text})" }
}

type Operator = add | subtract | multiply | divide | negate | cube | abs | root

fn apply(operator: Operator, a: Written, b: Written) -> Written {
  (left, right) = (a.formula, b.formula)
  match operator {
    :add => written(:add(left, right), "{a.text} + {b.at(:product)}", :sum)
    :subtract => written(:subtract(left, right), "{a.text}-{b.at(:product)}", :sum)
    :multiply => written(:multiply(left, right), "{a.at(:product)}*{b.at(:signed)}", :product)
    :divide => {
      divisor = Operand { formula: right, text: b.at(:signed) }
      written(:divide(left, divisor), "{a.at(:product)} / {divisor.text}", :product)
    }
    :negate => written(:negate(left), "-{a.at(:signed)}", :signed)
    :cube => written(:power(left, 3), "{a.at(:term)}^3", :signed)
    :abs => written(:abs(left), "abs({a.text})", :term)
    :root => written(:square_root(Operand { formula: left, text: a.text }), "sqrt({a.text})", :term)
  }
}

// Applies an operator to two of the latest four parts.
type Back = Int where 1 <= it <= 4
data Step { operator: Operator, left: Back, right: Back }

// Each step can double the text, and this keeps it within the limit on a formula's size.
type Steps = List<Step> where it.size <= 9

test "a formula is read as it was written, with each divisor's own text" (steps: Steps) {
  number = Number.new(Exact.parse("0.025")) else panic("it's within the floats")
  var parts: List<Written> = [written(:number(number), "2.5e-2", :term)]
  for index, name in ["x", "y", "z"] { parts.push(written(:measurement(index), name, :term)) }

  for step in steps {
    made = apply(step.operator, parts[parts.size - step.left], parts[parts.size - step.right])
    expect formula_in(made.text) == made.formula
    parts.push(made)
  }
}
