import ./fixtures { compare, formula_at, good_and_cheap }

// Returns each step's extra cost and formula.
fn steps_for(limit: Str, sensors: Str, installed: Str = "") -> List<Text> {
  wiring: Text = if installed.is_empty() { "" } else { "installed {installed}" }
  compared = compare(limit, "{sensors}\n{wiring}")
  find(compared).map(at => "{extra_cost(at, compared)} {formula_at(at, compared)}")
}

test "each step costs more and trips less than the one before, and may be a beaten design" {
  expect steps_for("1", good_and_cheap)
    == ["1.50 cheap", "1200.00 good", "1201.50 all(good, cheap)"]
  expect steps_for("0.1", good_and_cheap) == ["1.50 cheap", "1200.00 good"]
  expect steps_for("0.001", good_and_cheap) == ["1201.50 any(good, cheap)"]
  expect steps_for("0", good_and_cheap).is_empty()
}

test "installed sensors cost nothing more, and dropping one refunds nothing" {
  expect steps_for("1", good_and_cheap, "good") == ["0.00 good", "1.50 all(good, cheap)"]
  expect steps_for("0.1", good_and_cheap, "cheap") == ["0.00 cheap", "1200.00 good"]
  expect steps_for("0.1", good_and_cheap, "any(good, cheap)") == ["0.00 good"]
}

test "today's wiring isn't a step if it's a hair above the limit" {
  expect steps_for("0.0{"9".repeat(60)}", good_and_cheap, "cheap") == ["1200.00 good"]
}

test "a dearer design that only misses less isn't a step" {
  sensors = "sensor a cost=1 stuck=0.2 trip=0\nsensor b cost=2 stuck=0.1 trip=0"
  expect steps_for("1", sensors) == ["1.00 a"]
}

test "a tie goes to the design that misses least, even over today's wiring" {
  sensors = "sensor a cost=1 stuck=0.2 trip=0\nsensor b cost=1 stuck=0.1 trip=0"
  expect steps_for("1", sensors) == ["1.00 b"]
  expect steps_for("1", sensors, "all(a, b)") == ["0.00 any(a, b)"]
}

test "after the odds, a tie goes to today's wiring and then to the design that's listed first" {
  sensors = "sensor a cost=2 stuck=0 trip=0\nsensor b cost=1 stuck=0 trip=0"
  expect steps_for("1", sensors, "all(a, b)") == ["0.00 all(a, b)"]

  // Today's wiring misses, and --all lists b before a since its full cost is lower.
  expect steps_for("1", "{sensors}\nsensor c cost=1 stuck=0.1 trip=0", "all(a, b, c)") == ["0.00 b"]
}
