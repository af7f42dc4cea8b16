import ./helpers { interval }

test "halving one input leaves the others whole" {
  (x, y) = (interval(0.0, 4.0), interval(1.0, 3.0))
  expect halved([x, y], 1) == ([x, interval(1.0, 2.0)], [x, interval(2.0, 3.0)])
}

test "the measurements take turns, however wide each was to begin with" {
  whole = [interval(0.0, 1000.0), interval(0.0, 1.0)]
  var inputs: Inputs = whole, turns = List<Size>()
  for _ in 0..4 {
    index = next_in_turn([0, 1], inputs, whole) else panic("there are candidates")
    inputs = halved(inputs, index).0
    turns.push(index)
  }

  expect turns == [0, 1, 0, 1]
}
