import ./helpers { parse, span }

fn value(text: Str) -> Text {
  range = parse(text).range_over([span(2.0, 2.0), span(3.0, 3.0), span(8.0, 8.0)])
  expect range.low == range.high
  "{range.low}"
}

test value {
  "x + y * z"                => "26"
  "(x + y) * z"              => "40"
  "z - y - x"                => "3"
  "z / x / x"                => "2"
  "z / x * y"                => "12"
  "z / x^2"                  => "2"
  "-y^2"                     => "-9"
  "(-y)^3"                   => "-27"
  "x * -y - -1 + +1"         => "-4"
  "sqrt(x * z) + abs(x - z)" => "10"
  "25e-2+1E+1-.5"            => "9.75"
}

fn complaint(text: Str) -> Text {
  _ = parse(text) catch e { return "{e.column}: {e.message}" }
  "accepted"
}

test complaint {
  ""          => "1: expected a number, a name or ("
  "x + * y"   => "5: expected a number, a name or ("
  "2 x"       => "3: expected an operator"
  "x^2^3"     => "4: expected an operator"
  "(x + y"    => "7: expected an operator or )"
  "x + w"     => "5: no measurement is named w"
  "sin(x)"    => "1: the only functions are sqrt and abs"
  "x^0.5"     => "3: expected a whole number, 1 or more, after ^"
  "x^-1"      => "3: expected a whole number, 1 or more, after ^"
  "x + 1.2.3" => "5: expected a number, such as 12.5 or 3e-6"
  "1e400"     => "1: a number has to be smaller than 1e308"
}

test "a formula that would overflow the stack is refused" {
  expect complaint("(".repeat(100) + "x" + ")".repeat(100)) == "accepted"
  expect complaint(each("(", "-").repeat(5000) + "x") == "1: the formula is nested too deeply"
  expect complaint("x" + "+x".repeat(5000)) == "1: a formula can't be longer than 10000 characters"
}
