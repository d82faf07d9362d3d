import ./fixtures { compare, formula_at, good_and_cheap }

// Returns the recommended design that trips least, and then the one that costs least.
fn advice_for(limit: Str, sensors: Str) -> Text? {
  compared = compare(limit, sensors)
  advice = try compared.advice
  "{formula_at(advice.quietest, compared)}; {formula_at(advice.cheapest, compared)}"
}

test "a tighter limit rules out quieter and cheaper designs" {
  expect advice_for("1", good_and_cheap) == "all(good, cheap); cheap"
  expect advice_for("0.1", good_and_cheap) == "good; cheap"
  expect advice_for("0.01", good_and_cheap) == "good; good"
  expect advice_for("0.001", good_and_cheap) == "any(good, cheap); any(good, cheap)"
  expect advice_for("0", good_and_cheap) is none
}

test "a design that's a hair above the limit is refused, whatever it saves" {
  expect advice_for("0.0{"9".repeat(60)}", good_and_cheap) == "good; good"
  expect advice_for("0.000{"9".repeat(60)}", good_and_cheap) is none
}

test "a design that's exactly at the limit is allowed, though floats would put it above" {
  sensors = "sensor a cost=1 stuck=0.1 trip=0\nsensor b cost=1 stuck=0.1 trip=0"
  expect advice_for("0.01", sensors) == "any(a, b); any(a, b)"
}

test "a limit of 0 allows a design that never misses" {
  expect advice_for("0", "sensor a cost=1 stuck=0 trip=0.5") == "a; a"
}

test "no redundancy gets under a fault that sticks every sensor" {
  shared = "shared power sensors=good,cheap stuck=0.005 trip=0"
  expect advice_for("0.005", "{good_and_cheap}\n{shared}") is none
}

test "a tie goes to the design that misses least" {
  sensors = "sensor a cost=1 stuck=0.2 trip=0\nsensor b cost=1 stuck=0.1 trip=0"
  expect advice_for("1", sensors) == "any(a, b); b"
}

test "after the odds, a tie goes to the cheaper design and then to fewer sensors" {
  expect advice_for("1", "sensor a cost=2 stuck=0 trip=0\nsensor b cost=1 stuck=0 trip=0") == "b; b"

  // Everything is free, and any(a, c) never fails, but neither does c by itself.
  sensors = """
    sensor a cost=0 stuck=0.1 trip=0
    sensor b cost=0 stuck=0.1 trip=0
    sensor c cost=0 stuck=0 trip=0
    """
  expect advice_for("1", sensors) == "c; c"
}
