import ./fixtures { fault, known }

// Returns the odds of a miss and of a needless trip, for a formula on the sensors a, b and c.
fn odds_of(formula: Str, faults: [Fault]) -> Text {
  candidates = designs.enumerate(3)
  design = candidates.first_where(design => design.describe(["a", "b", "c"]) == formula)
    else panic("that's a design")
  readings = Readings.of(faults)
  odds = readings.odds(design)
  [odds.miss, odds.trip]
    .map(units => Chance { units, places: readings.places }.exact_text())
    .join(" ")
}

test "odds that were worked out by hand" {
  faults = [fault(0b001, "0.1", "0.02"), fault(0b010, "0.1", "0.02"), fault(0b100, "0.1", "0.02")]
  expect odds_of("a", faults) == "0.1 0.02"
  expect odds_of("any(a, b)", faults) == "0.01 0.0396"
  expect odds_of("all(a, b)", faults) == "0.19 0.0004"
  expect odds_of("majority(a, b, c)", faults) == "0.028 0.001184"
}

test "a shared fault defeats redundancy" {
  faults = [fault(0b01, "0.1", "0"), fault(0b10, "0.1", "0"), fault(0b11, "0.05", "0.03")]

  // A miss is 0.05 + 0.95 * 0.01, and a trip needs a sensor that isn't stuck: 0.03 * 0.99.
  expect odds_of("any(a, b)", faults) == "0.0595 0.0297"
}

test "a sensor that one fault sticks and another trips is stuck, in either order" {
  expect odds_of("a", [fault(1, "1", "0"), fault(1, "0", "1")]) == "1 0"
  expect odds_of("a", [fault(1, "0", "1"), fault(1, "1", "0")]) == "1 0"
}

test "a fault's chances can add up to 1, but no more" {
  expect Fault.of("f", 1, known("0.7"), known("30%")) is not none
  expect Fault.of("f", 1, known("0.7"), known("0.30000000000000000000001")) is none
}

test "odds that are too small for a float aren't lost" {
  faults = [fault(0b01, "0.{"0".repeat(399)}1", "0"), fault(0b10, "3e-99", "0")]
  expect odds_of("any(a, b)", faults) == "0.{"0".repeat(498)}3 0"
}

type Percent = Int where 0 <= it <= 100
type FourSensors = Int where 0 <= it < 16
type Cause { sensors: FourSensors, stuck: Percent, trip: Percent } where stuck + trip <= 100
type Causes = List<Cause> where it.size <= 6

// Lists every combination of what the causes do. Returns the odds in units of 100^-causes.size.
fn model_odds(design: Design, causes: [Cause]) -> (Int, Int) {
  var miss = 0, trip = 0
  for world in 0..3.pow(causes.size) {
    var weight = 1, stuck = 0, pushed = 0
    for at, cause in causes {
      match world / 3.pow(at) % 3 {
        0 => {
          weight *= cause.stuck
          stuck |= cause.sensors
        }
        1 => {
          weight *= cause.trip
          pushed |= cause.sensors
        }
        else => weight *= 100 - cause.stuck - cause.trip
      }
    }

    if not design.shuts_off(0b1111 & ~stuck) { miss += weight }
    if design.shuts_off(pushed & ~stuck) { trip += weight }
  }

  (miss, trip)
}

test "the odds match a list of every combination of faults" (causes: Causes, pick: u8) {
  candidates = designs.enumerate(4)
  design = candidates[Int(pick) % candidates.size]
  readings = Readings.of(causes.map(c => fault(c.sensors, "{c.stuck}%", "{c.trip}%")))
  odds = readings.odds(design)
  (miss, trip) = model_odds(design, causes)
  expect readings.places == 2 * causes.size
  expect "{odds.miss} {odds.trip}" == "{miss} {trip}"
}

test "listing one more fault, wherever it goes, never lowers the odds of a miss" (
  causes: Causes,
  extra: Cause,
  position: u8,
) {
  var faults = causes.map(c => fault(c.sensors, "{c.stuck}%", "{c.trip}%"))
  without = Readings.of(faults)
  at = Int(position) % (faults.size + 1)
  faults.insert(at, fault(extra.sensors, "{extra.stuck}%", "{extra.trip}%"))
  with_extra = Readings.of(faults)
  for design in designs.enumerate(4) {
    before = Chance { units: without.odds(design).miss, places: without.places }
    expect with_extra.odds(design).miss.compare(before.units_at(with_extra.places)) >= 0
  }
}

fn defeated_by(fault: Fault) -> List<Text> {
  designs.enumerate(2).filter(design => fault.defeats(design)).map(d => d.describe(["a", "b"]))
}

test "a fault defeats the designs that can't do without its sensors, if it can stick at all" {
  expect defeated_by(fault(0b01, "1e-99", "0")) == ["a", "all(a, b)"]
  expect defeated_by(fault(0b11, "1", "0")) == ["a", "b", "any(a, b)", "all(a, b)"]
  expect defeated_by(fault(0b100, "0.5", "0")).is_empty()
  expect defeated_by(fault(0b11, "0.000", "0.5")).is_empty()
}
