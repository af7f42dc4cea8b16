// Files that are refused, with exit code 2 and no report.
import server/scenarios
import /src/main { expect_mistake, voltmeter }

test "a name that isn't given is a mistake" with scenarios {
  expect_mistake("formula: x", "line 1, column 10: no measurement is named x")
}

test "a misspelt accuracy isn't ignored" with scenarios {
  input = """
    formula: shown - ref
    tolerance: 0 +/- 0.01
    accuracy: reff +/- 1%
    ref = 10
    shown = 10.006
    """

  expect_mistake(input, "line 3: no measurement is named reff")
}

test "a share of zero in a tolerance is a mistake" with scenarios {
  margin = each("0.1% + 50 ppm of ref", "0.1% + 0.002")
  expect_mistake(
    "formula: shown - ref\nref = 10\nshown = 10.005\ntolerance: 0 +/- {margin}\n",
    "line 4, column 18: this is a share of zero, so it adds nothing: give it its own \"of NAME\", "
      + "as in 0.1% of ref",
  )
}

test "a point that lacks a measurement is named, and there's no report" with scenarios {
  input = """
    {voltmeter}
    point: first
    ref = 1
    shown = 1.001
    point: second
    shown = 10.006
    """

  expect_mistake(
    input,
    `line 1, column 18: no measurement is named ref (for the point "second" on line 8)`,
  )
}

const not_filled_in = "needs its own tolerance, or its own measurement or accuracy for a name that "
  + "the formula or the tolerance uses"

test "a point that was never filled in is a mistake" with scenarios {
  input = """
    formula: shown - ref
    tolerance: 0 +/- 0.01
    ref = 0
    shown = 0
    point: zero
    shown = 0.001
    point: 10V
    # to do

    """

  expect_mistake(input, "line 7: the point \"10V\" {not_filled_in}")
}

test "a point whose only line is misspelt is a mistake" with scenarios {
  input = """
    formula: shown - ref
    tolerance: 0 +/- 0.01
    ref = 10
    shown = 10
    point: warm
    shwon = 10.5
    point: cold
    shown = 10.002

    """

  expect_mistake(input, "line 5: the point \"warm\" {not_filled_in}")
}

test "a comment doesn't make a label different" with scenarios {
  input = """
    formula: shown - ref
    tolerance: 0 +/- 0.01
    ref = 1
    point: 1 V
    shown = 1.001
    point: 1 V  # again
    shown = 1.002
    """

  expect_mistake(input, `line 6, column 1: there's already a point "1 V"`)
}
