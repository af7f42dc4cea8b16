fn against_one_to_two(low: Str, high: Str) -> Verdict {
  tolerance = Range { low: Exact.parse("1"), high: Exact.parse("2") }
  judge(Range { low: Exact.parse(low), high: Exact.parse(high) }, tolerance)
}

test against_one_to_two {
  "1.2", "1.8"                       => :pass
  "1", "2"                           => :pass
  "2", "2"                           => :pass
  "0.5", "0.9"                       => :failed
  "2.00000000000000000000001", "3"   => :failed
  "0.99999999999999999999999", "1.5" => :too_close
  "1.5", "2.00000000000000000000001" => :too_close
  "0", "1"                           => :too_close
  "2", "3"                           => :too_close
  "0", "3"                           => :too_close
}
