import ./fixtures { compare, formula_at }

// Returns the designs that nothing beats, safest first.
fn unbeaten(sensors: Str) -> List<Text> {
  compared = compare("1", sensors)
  var found = List<Text>()
  for at, rated in compared.ranked {
    if not compared.is_beaten[at] { found.push("{formula_at(at, compared)} {rated.cost}") }
  }

  found
}

test "a sensor that's worse both ways is beaten, however cheap" {
  expect unbeaten("sensor a cost=90 stuck=0.01 trip=0.01\nsensor b cost=1.50 stuck=0.1 trip=0.1")
    == ["any(a, b) 91.50", "a 90.00", "all(a, b) 91.50"]
}

test "a design that ties on one of the odds and loses on the other is beaten" {
  expect unbeaten("sensor a cost=2 stuck=0.1 trip=0\nsensor b cost=1 stuck=0.2 trip=0")
    == ["any(a, b) 3.00"]
  expect unbeaten("sensor a cost=2 stuck=0 trip=0.1\nsensor b cost=1 stuck=0 trip=0.2")
    == ["all(a, b) 3.00"]
}

test "designs with the same odds are all unbeaten, the cheapest and simplest first" {
  expect unbeaten("sensor a cost=0 stuck=0 trip=0\nsensor b cost=2 stuck=0 trip=0\n")
    == ["a 0.00", "b 2.00", "any(a, b) 2.00", "all(a, b) 2.00"]
}

test "a difference in the fortieth place decides" {
  almost = "0.1{"0".repeat(38)}1"
  expect unbeaten("sensor a cost=1 stuck={almost} trip=0.1\nsensor b cost=1 stuck=0.1 trip=0.1")
    == ["any(a, b) 2.00", "b 1.00", "all(a, b) 2.00"]
}
