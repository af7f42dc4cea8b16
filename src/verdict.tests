fn against_one_to_two(low: Str, high: Str) -> Verdict {
  tolerance = Range { low: Exact.parse("1"), high: Exact.parse("2") }
  judge(Range { low: Exact.parse(low), high: Exact.parse(high) }, tolerance)
}

test against_one_to_two {
  "1.2", "1.8"                       => :pass
  "1", "2"                           => :pass
  "2", "2"                           => :pass
  "0.5", "0.9"                       => :failed
  "2.00000000000000000000001", "3"   => :failed
  "0.99999999999999999999999", "1.5" => :too_close
  "1.5", "2.00000000000000000000001" => :too_close
  "0", "1"                           => :too_close
  "2", "3"                           => :too_close
  "0", "3"                           => :too_close
}

fn shown(low: Str, high: Str) -> Text {
  tolerance = Range { low: Exact.parse("1"), high: Exact.parse("2") }
  "{shortened(Range { low: Exact.parse(low), high: Exact.parse(high) }, tolerance)}"
}

test shown {
  "1.23456789", "1.76543211"               => "1.23456 to 1.76544"
  "1.25", "1.5"                            => "1.25 to 1.5"
  "0", "0"                                 => "0 to 0"
  "1000.000123456789", "1000.000345678912" => "1000.00012345 to 1000.00034568"
  "1.23456789012345678901", "1.23456789012345678901" => "1.2345678901234567 to 1.2345678901234568"
  "2.00000000123", "3.123456"              => "2.000000001 to 3.123456"
}

test "a negative range is rounded outward too" {
  range = Range { low: Exact.parse("1.234561").negate(), high: Exact.parse("0.123459").negate() }
  expect "{shortened(range, Range { low: Exact.zero(), high: Exact.zero() })}"
    == "-1.2346 to -0.1234"
}
